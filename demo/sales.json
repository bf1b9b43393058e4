[
  {"owner": "Ana", "kg": 30000},
  {"owner": "Brais", "kg": 18000},
  {"owner": "Carme", "kg": 20000}
]
