{
  "shares_outstanding": 4000,
  "shares_offered": 1000,
  "price": 2,
  "investors": [
    {"name": "Ada",
     "role": {"existing": {"shares": 800, "right": "pro_rata"}},
     "request": {"amount": 600}},
    {"name": "Lee",
     "role": {"lead": {"minimum_stake": 10}},
     "request": {"amount": 1000}},
    {"name": "Nia",
     "role": {"newcomer": {"minimum_check": 400}},
     "request": {"amount": 600}},
    {"name": "Ned",
     "role": {"newcomer": {"minimum_check": 500}},
     "request": {"amount": 500}}
  ]
}
