// Programmes that the cases of several subjects share.

pub const two_stages = """
  \{"qualification": "Registered Nurse", "required": ["N3", "Nursing"], "exams": [
    \{"name": "N3", "valid_months": 24, "sittings": ["2026-12-06", "2027-07-04", "2027-12-05"]},
    \{"name": "Nursing", "prerequisites": ["N3"], "attempt_limit": 2,
      "near_miss": \{"within_points": 10, "months": 12, "extends_stay": true},
      "sittings": ["2027-01-17", "2028-01-16", "2029-01-14"]}]}
  """

// Rosa's programme: no one pass in N3 lasts from Skills until Nursing.
pub const n3_needed_twice = """
  \{"qualification": "Registered Nurse", "required": ["N3", "Nursing"], "exams": [
    \{"name": "N3", "valid_months": 12, "sittings": ["2027-07-04", "2028-12-03"]},
    \{"name": "Skills", "prerequisites": ["N3"], "sittings": ["2027-10-03"]},
    \{"name": "Nursing", "prerequisites": ["Skills"], "sittings": ["2029-02-18"]}]}
  """
