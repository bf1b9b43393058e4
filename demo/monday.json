{
  "date": "2027-03-08",
  "min_load_kg": 1500,
  "catch_up_percent": 25,
  "zones": ["Cangas F", "Bueu B"],
  "closures": [{"zone": "Cangas F", "from": "2027-03-08", "through": "2027-03-08"}],
  "owners": {
    "Ana": {"boat_kg": 6000},
    "Brais": {"boat_kg": 5000, "daily_kg": 10000},
    "Carme": {"boat_kg": 4000}
  },
  "rafts": {
    "Rosa I": {"owner": "Ana", "zone": "Cangas F", "grade": "large", "stock_kg": 15000},
    "Rosa II": {"owner": "Ana", "zone": "Cangas F", "grade": "medium", "stock_kg": 20000},
    "Ons": {"owner": "Brais", "zone": "Bueu B", "grade": "large", "stock_kg": 18000},
    "Udra": {"owner": "Carme", "zone": "Bueu B", "grade": "medium", "stock_kg": 16000}
  },
  "orders": {
    "101": {"buyer": "Cannery", "grade": "medium", "kg": 9000},
    "102": {"buyer": "Market", "grade": "large", "kg": 3000}
  }
}
