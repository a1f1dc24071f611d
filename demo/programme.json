{
  "qualification": "Registered Nurse",
  "required": ["JLPT N3", "Nursing"],
  "exams": [
    {
      "name": "JLPT N5",
      "sittings": ["2024-12-01", "2026-12-06", "2027-07-04"]
    },
    {
      "name": "JLPT N3",
      "prerequisites": ["JLPT N5"],
      "valid_months": 24,
      "wait_days": 180,
      "sittings": ["2025-07-06", "2026-07-05", "2026-12-06", "2027-07-04", "2027-12-05", "2028-07-02"]
    },
    {
      "name": "Nursing",
      "prerequisites": ["JLPT N3"],
      "attempt_limit": 3,
      "near_miss": {"within_points": 10, "months": 12, "extends_stay": true, "extends_passes": ["JLPT N3"]},
      "sittings": ["2026-02-15", "2027-02-14", "2028-02-13", "2029-02-18"]
    }
  ]
}
