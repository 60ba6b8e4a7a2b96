{
  "hall": 1500.00,
  "meals": {
    "booked": 120,
    "price": 65.00,
    "periods": [
      {
        "deadline": "2027-04-12",
        "allowance": 18,
        "reported": 14,
        "released": 14
      },
      {
        "deadline": "2027-06-05",
        "allowance": 5,
        "reported": 25,
        "released": 19
      }
    ],
    "late": 0,
    "released": 19,
    "guaranteed": 101,
    "used": 92,
    "resold": 0,
    "short": 9,
    "used_charge": 5980.00,
    "shortfall_charge": 585.00,
    "complimentary": 0,
    "complimentary_credit": 0.00,
    "complimentary_from_shortfall": 0
  },
  "upgrades": [
    {
      "name": "hundred-candle cake",
      "cost": 350.00
    }
  ],
  "extras": 212.40,
  "nights": [
    {
      "date": "2027-06-11",
      "rooms": {
        "booked": 10,
        "price": 129.00,
        "periods": [
          {
            "deadline": "2027-05-12",
            "allowance": 2,
            "reported": 0,
            "released": 0
          }
        ],
        "late": 0,
        "released": 0,
        "guaranteed": 10,
        "used": 7,
        "resold": 1,
        "short": 2,
        "used_charge": 903.00,
        "shortfall_charge": 258.00,
        "complimentary": 0,
        "complimentary_credit": 0.00,
        "complimentary_from_shortfall": 0
      }
    },
    {
      "date": "2027-06-12",
      "rooms": {
        "booked": 20,
        "price": 149.00,
        "periods": [
          {
            "deadline": "2027-05-12",
            "allowance": 4,
            "reported": 6,
            "released": 4
          }
        ],
        "late": 0,
        "released": 4,
        "guaranteed": 16,
        "used": 13,
        "resold": 3,
        "short": 0,
        "used_charge": 1937.00,
        "shortfall_charge": 0.00,
        "complimentary": 0,
        "complimentary_credit": 0.00,
        "complimentary_from_shortfall": 0
      }
    }
  ],
  "spending": {
    "minimum": 13000.00,
    "counted": 12301.40,
    "resale_credit": 576.00,
    "shortfall": 698.60
  },
  "subtotal": 12424.00,
  "surcharges": {
    "hall": {
      "rates": {
        "service": 0.000,
        "tax": 0.000
      },
      "sum": 1500.00,
      "service": 0.00,
      "taxed": 1500.00,
      "tax": 0.00
    },
    "food": {
      "rates": {
        "service": 0.000,
        "tax": 0.000
      },
      "sum": 7127.40,
      "service": 0.00,
      "taxed": 7127.40,
      "tax": 0.00
    },
    "rooms": {
      "rates": {
        "service": 0.000,
        "tax": 0.000
      },
      "sum": 3098.00,
      "service": 0.00,
      "taxed": 3098.00,
      "tax": 0.00
    }
  },
  "total": 12424.00,
  "payments": [],
  "paid": 0.00,
  "due": 12424.00,
  "refund": 0.00,
  "offers": [
    {
      "name": "champagne toast",
      "cost": 757.50,
      "extra": 58.90
    },
    {
      "name": "prime rib",
      "cost": 1414.00,
      "extra": 715.40
    },
    {
      "name": "late coffee bar",
      "cost": 280.00,
      "extra": 0.00
    }
  ],
  "free_offers_extra": 0.00
}
