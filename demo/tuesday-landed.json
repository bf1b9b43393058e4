[
  {"order": "103", "raft": "Rosa II", "kg": 11200},
  {"order": "103", "raft": "Rosa II", "kg": 0, "why": "closure"},
  {"order": "103", "raft": "Ons", "kg": 2400}
]
