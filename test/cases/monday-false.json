{
  "as_of": "2026-09-20T18:00",
  "rules": {"notice_days": 10, "mailing_days": 0, "reinstatement_days": 30, "no_gap_days": 5, "returned_checks": "never_paid", "waits_for_monday": false},
  "orders": [],
  "policies": [
    {"number": "saturday", "address": {"state": "FL", "county": "12071", "zip": "33901"},
     "term": {"from": "2026-03-01T00:01", "until": "2027-03-01T00:01"},
     "installments": [{"due": "2026-09-01", "amount": 100}], "payments": [{"received": "2026-09-10T10:00", "amount": 40}],
     "notices": [{"mailed": "2026-09-05", "cancels": "2026-09-19T00:01"}], "losses": [{"id": "L1", "at": "2026-09-19T15:10"}]}
  ]
}
