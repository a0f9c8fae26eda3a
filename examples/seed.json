{
  "shares_outstanding": 8000000,
  "shares_offered": 2000000,
  "price": 1.25,
  "investors": [
    {"name": "First Fund",
     "role": {"existing": {"shares": 1200000, "right": "over_allotment"}},
     "request": {"amount": 600000}},
    {"name": "Bo",
     "role": {"existing": {"shares": 400000, "right": "pro_rata"}},
     "request": {"amount": 50000}},
    {"name": "Harbor Ventures",
     "role": {"lead": {"minimum_stake": 12}},
     "request": {"amount": 1750000}},
    {"name": "Founders Circle",
     "role": {"newcomer": {"minimum_check": 200000}},
     "request": {"members": [{"name": "Ana", "commitment": 200000},
                             {"name": "Raj", "commitment": 100000}]}},
    {"name": "Late Capital",
     "role": {"newcomer": {"minimum_check": 400000}},
     "request": {"amount": 500000}}
  ]
}
