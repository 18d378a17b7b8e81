{
  "lists": [
    {
      "name": "Riverside",
      "bands": [
        {"name": "A", "waiting": 2, "arrivals": {"0": 70, "1": 25, "2": 5}},
        {"name": "B", "waiting": 6, "arrivals": {"0": 40, "1": 40, "2": 20}},
        {"name": "C", "waiting": 85}
      ],
      "band": "C",
      "position": 12,
      "vacancies": {"0": 20, "1": 40, "2": 30, "3": 10},
      "withdrawal_percent": 1.5,
      "decline_percent": 20,
      "promotions": [{"after_months": 12, "to": "B", "passes": "lower_bands"}],
      "changes": [
        {"name": "Freeze", "from": 1, "until": 6, "vacancies": {"0": 100}},
        {"name": "Mill Lane", "from": "2027-11", "until": "2027-11", "extra_homes": {"8": 50, "12": 50}},
        {"name": "Clearance", "from": 13, "arrivals": {"A": {"1": 60, "2": 40}}},
        {"name": "Roof works", "from": "2026-06", "until": "2026-10", "decline_percent": 50}
      ]
    }
  ]
}
