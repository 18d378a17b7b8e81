{
  "lists": [
    {
      "name": "Riverside",
      "bands": [
        {"name": "A", "waiting": 2, "arrivals": {"0": 70, "1": 25, "2": 5}},
        {"name": "B", "waiting": 6, "arrivals": {"0": 40, "1": 40, "2": 20}},
        {"name": "C", "waiting": 85}
      ],
      "band": "C",
      "position": 12,
      "vacancies": {"0": 20, "1": 40, "2": 30, "3": 10},
      "withdrawal_percent": 1.5,
      "decline_percent": 20,
      "promotions": [{"after_months": 12, "to": "B", "passes": "lower_bands"}]
    },
    {
      "name": "Old Town",
      "bands": [
        {"name": "Urgent", "waiting": 1, "arrivals": {"0": 60, "1": 35, "2": 5}},
        {"name": "General", "waiting": 30}
      ],
      "band": "General",
      "position": 3,
      "vacancies": {"0": 55, "1": 40, "2": 5},
      "withdrawal_percent": 1,
      "decline_percent": 10
    }
  ]
}
