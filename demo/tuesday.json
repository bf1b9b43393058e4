{
  "date": "2027-03-09",
  "min_load_kg": 1500,
  "catch_up_percent": 25,
  "zones": ["Cangas F", "Bueu B"],
  "closures": [{"zone": "Cangas F", "from": "2027-03-08", "through": "2027-03-08"}],
  "owners": {
    "Ana": {"boat_kg": 6000},
    "Brais": {"boat_kg": 5000, "daily_kg": 10000},
    "Carme": {"boat_kg": 4000}
  },
  "rafts": {
    "Rosa I": {"owner": "Ana", "zone": "Cangas F", "grade": "large", "stock_kg": 15000},
    "Rosa II": {"owner": "Ana", "zone": "Cangas F", "grade": "medium", "stock_kg": 20000},
    "Ons": {"owner": "Brais", "zone": "Bueu B", "grade": "large", "stock_kg": 10000},
    "Udra": {"owner": "Carme", "zone": "Bueu B", "grade": "medium", "stock_kg": 12000}
  },
  "orders": {
    "103": {"buyer": "Cannery", "grade": "medium", "kg": 20000},
    "104": {"buyer": "Export", "grade": "extra", "kg": 2000}
  },
  "declines": [{"owner": "Carme"}]
}
