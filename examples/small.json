{"lists": [{
  "name": "Hillside",
  "bands": [
    {"name": "Urgent", "waiting": 1, "arrivals": {"0": 75, "1": 25}},
    {"name": "General", "waiting": 40}
  ],
  "band": "General",
  "position": 3,
  "vacancies": {"0": 20, "1": 50, "2": 30},
  "withdrawal_percent": 2,
  "decline_percent": 20
}]}
