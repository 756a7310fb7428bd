{
  "as_of": "2026-09-22T09:00",
  "rules": {"notice_days": 10, "mailing_days": 0, "reinstatement_days": 30, "no_gap_days": 5, "returned_checks": "never_paid", "waits_for_monday": true},
  "orders": [],
  "policies": [
    {"number": "ends-sunday", "address": {"state": "FL", "county": "12071", "zip": "33901"},
     "term": {"from": "2025-09-20T00:01", "until": "2026-09-20T00:01"},
     "installments": [{"due": "2026-09-01", "amount": 100}], "payments": [],
     "notices": [{"mailed": "2026-09-05", "cancels": "2026-09-19T00:01"}], "losses": [{"id": "L1", "at": "2026-09-19T20:00"}, {"id": "L2", "at": "2026-09-20T00:01"}]},
    {"number": "ends-at-noon", "address": {"state": "FL", "county": "12071", "zip": "33901"},
     "term": {"from": "2025-09-21T12:00", "until": "2026-09-21T12:00"},
     "installments": [{"due": "2026-09-01", "amount": 100}], "payments": [],
     "notices": [{"mailed": "2026-09-05", "cancels": "2026-09-19T00:01"}], "losses": []},
    {"number": "begins-saturday", "address": {"state": "FL", "county": "12071", "zip": "33901"},
     "term": {"from": "2026-09-19T00:01", "until": "2027-09-19T00:01"},
     "installments": [{"due": "2026-09-01", "amount": 100}], "payments": [],
     "notices": [{"mailed": "2026-09-05", "cancels": "2026-09-16T00:01"}], "losses": [{"id": "L1", "at": "2026-09-20T20:00"}]}
  ]
}
