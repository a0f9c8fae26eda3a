{
  "shares_outstanding": 8000000,
  "shares_offered": 2000000,
  "price": 2,
  "investors": [
    {"name": "Sam",
     "role": {"existing": {"shares": 0, "right": "pro_rata"}},
     "request": {"amount": 400000}},
    {"name": "Harbor Ventures",
     "role": {"lead": {"minimum_stake": 20}},
     "request": {"amount": 3600000}}
  ],
  "convertibles": [
    {"name": "Sam", "amount": 500000, "cap": {"post_money": 5000000}},
    {"name": "Harbor Ventures", "amount": 600000, "discount": 20, "cap": {"pre_money": 6400000}},
    {"name": "Uma", "amount": 400000, "discount": 20}
  ]
}
