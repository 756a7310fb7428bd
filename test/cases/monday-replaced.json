{
  "as_of": "2026-09-22T09:00",
  "rules": {"notice_days": 10, "mailing_days": 0, "reinstatement_days": 30, "no_gap_days": 5, "returned_checks": "never_paid", "waits_for_monday": true},
  "orders": [],
  "policies": [
    {"number": "replaced-sunday", "address": {"state": "FL", "county": "12071", "zip": "33901"},
     "term": {"from": "2026-03-01T00:01", "until": "2027-03-01T00:01"},
     "installments": [{"due": "2026-09-01", "amount": 100}], "payments": [],
     "notices": [{"mailed": "2026-09-05", "cancels": "2026-09-19T00:01"}, {"mailed": "2026-09-20", "cancels": "2026-10-01T00:01"}], "losses": []},
    {"number": "mailed-monday", "address": {"state": "FL", "county": "12071", "zip": "33901"},
     "term": {"from": "2026-03-01T00:01", "until": "2027-03-01T00:01"},
     "installments": [{"due": "2026-09-01", "amount": 100}], "payments": [],
     "notices": [{"mailed": "2026-09-05", "cancels": "2026-09-19T00:01"}, {"mailed": "2026-09-21", "cancels": "2026-10-01T00:01"}], "losses": []}
  ]
}
