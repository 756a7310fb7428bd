{
  "as_of": "2026-12-02T09:00",
  "rules": {"notice_days": 10, "mailing_days": 2, "reinstatement_days": 30, "no_gap_days": 5, "returned_checks": "never_paid"},
  "orders": [
    {"name": "EO 2", "state": "FL", "areas": [{"county": "12071"}], "from": "2026-11-01", "through": "2026-11-10", "grace_through": "2026-11-30"},
    {"name": "EO 1", "state": "FL", "areas": [{"county": "12071"}], "from": "2026-09-23", "through": "2026-11-22", "grace_through": "2026-10-31"},
    {"name": "EO 3", "state": "FL", "areas": [{"county": "12071"}], "from": "2026-12-02", "through": "2026-12-05", "grace_through": "2026-12-31"}
  ],
  "policies": [
    {"number": "on the last day of grace", "address": {"state": "FL", "county": "12071", "zip": "33901"},
     "term": {"from": "2026-03-01T00:01", "until": "2027-03-01T00:01"},
     "installments": [{"due": "2026-10-01", "amount": 100}, {"due": "2026-10-01", "amount": 25.5}, {"due": "2026-12-15", "amount": 100}], "payments": [{"received": "2026-11-30T23:59", "amount": 125.5}],
     "notices": [{"mailed": "2026-11-30", "cancels": "2026-12-12T00:01"}], "losses": []},
    {"number": "a day late", "address": {"state": "FL", "county": "12071", "zip": "33901"},
     "term": {"from": "2026-03-01T00:01", "until": "2027-03-01T00:01"},
     "installments": [{"due": "2026-10-01", "amount": 100}, {"due": "2026-12-15", "amount": 100}], "payments": [],
     "notices": [{"mailed": "2026-12-01", "cancels": "2026-12-13T00:01"}], "losses": []}
  ]
}
