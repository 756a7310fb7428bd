{
  "as_of": "2026-11-01T09:00",
  "rules": {"notice_days": 10, "mailing_days": 2, "reinstatement_days": 30, "no_gap_days": 5, "returned_checks": "never_paid"},
  "orders": [
    {"name": "EO 1", "state": "FL", "areas": [{"county": "12071"}], "from": "2026-09-23", "through": "2026-11-22", "grace_through": "2026-09-23"},
    {"name": "EO 2", "state": "FL", "areas": [{"county": "12071"}], "from": "2026-09-23", "through": "2026-11-22", "grace_through": "2026-09-22"}
  ],
  "policies": [
    {"number": "HO-1", "address": {"state": "FL", "county": "12071", "zip": "33901"},
     "term": {"from": "2026-03-01T00:01", "until": "2027-03-01T00:01"},
     "installments": [{"due": "2026-09-01", "amount": 100}], "payments": [],
     "notices": [], "losses": []}
  ]
}
