{
  "as_of": "2026-10-20T09:00",
  "rules": {"notice_days": 10, "mailing_days": 2, "reinstatement_days": 30, "no_gap_days": 5, "returned_checks": "never_paid"},
  "orders": [
    {"name": "EO 1", "state": "FL", "areas": [{"county": "12071"}], "from": "2026-09-23", "through": "2026-09-30", "grace_through": "2026-11-30"}
  ],
  "policies": [
    {"number": "all in grace", "address": {"state": "FL", "county": "12071", "zip": "33901"},
     "term": {"from": "2026-03-01T00:01", "until": "2027-03-01T00:01"},
     "installments": [{"due": "2026-10-23", "amount": 100}, {"due": "2026-09-23", "amount": 100}, {"due": "2026-11-30", "amount": 100}, {"due": "2026-12-01", "amount": 100}], "payments": [],
     "notices": [{"mailed": "2026-09-26", "cancels": "2026-10-08T00:01"}], "losses": [{"id": "L1", "at": "2026-10-10T12:00"}]},
    {"number": "older arrears", "address": {"state": "FL", "county": "12071", "zip": "33901"},
     "term": {"from": "2026-03-01T00:01", "until": "2027-03-01T00:01"},
     "installments": [{"due": "2026-09-22", "amount": 100}, {"due": "2026-10-01", "amount": 100}], "payments": [],
     "notices": [{"mailed": "2026-10-09", "cancels": "2026-10-21T00:01"}], "losses": []},
    {"number": "another county", "address": {"state": "FL", "county": "12115", "zip": "34285"},
     "term": {"from": "2026-03-01T00:01", "until": "2027-03-01T00:01"},
     "installments": [{"due": "2026-09-23", "amount": 100}], "payments": [],
     "notices": [], "losses": []}
  ]
}
