{
  "guest_reductions": [
    {"date": "2027-03-20", "fewer": 8},
    {"date": "2027-04-10", "fewer": 6},
    {"date": "2027-05-30", "fewer": 11}
  ],
  "attended": 92,
  "nights": {
    "2027-06-11": {"used": 7, "resold": 1},
    "2027-06-12": {"reductions": [{"date": "2027-05-01", "fewer": 6}], "used": 13, "resold": 3}
  },
  "upgrades": ["hundred-candle cake"],
  "extras": 212.40,
  "payments": [
    {"date": "2027-01-15", "amount": 2000},
    {"date": "2027-05-20", "amount": 3000}
  ]
}
