{"lists": [{
  "name": "City", "band": "C", "position": 5001,
  "bands": [
    {"name": "A", "waiting": 1000, "arrivals": {"5": 50, "10": 50}},
    {"name": "B", "waiting": 4000, "arrivals": {"10": 30, "20": 40, "30": 30}},
    {"name": "C", "waiting": 20000}
  ],
  "vacancies": {"120": 30, "150": 40, "200": 30},
  "withdrawal_percent": 1.5, "decline_percent": 20,
  "promotions": [{"after_months": 24, "to": "B", "passes": "nobody"}]
}]}
