{
  "hall": 1500,
  "meals": {
    "booked": 120,
    "price": 65,
    "deadlines": [
      {"date": "2027-04-12", "free": {"percent": 15}},
      {"date": "2027-06-05", "free": {"count": 5}}
    ]
  },
  "nights": {
    "2027-06-11": {"booked": 10, "price": 129},
    "2027-06-12": {"booked": 20, "price": 149}
  },
  "room_deadlines": [{"date": "2027-05-12", "free": {"percent": 20}}],
  "minimum": {"amount": 13000},
  "upgrades": {
    "champagne toast": {"per_meal": 7.50},
    "prime rib": {"per_meal": 14},
    "hundred-candle cake": {"flat": 350},
    "late coffee bar": {"flat": 280}
  },
  "surcharges": {
    "hall": {"tax": 8.875},
    "food": {"service": 22, "tax": 8.875},
    "rooms": {"tax": 14.75},
    "service_is_taxed": true,
    "on_spending_shortfall": false
  }
}
