{
  "as_of": "2026-10-06T09:00",
  "rules": {"notice_days": 10, "mailing_days": 2, "reinstatement_days": 30, "no_gap_days": 5, "returned_checks": "never_paid"},
  "orders": [],
  "policies": [
    {"number": "H1", "address": {"state": "FL", "county": "12071", "zip": "33901"},
     "term": {"from": "2026-03-01T00:01", "until": "2027-03-01T00:01"},
     "installments": [{"due": "2026-09-01", "amount": 100}, {"due": "2026-10-01", "amount": 100}],
     "payments": [],
     "notices": [{"mailed": "2026-10-02", "cancels": "2026-10-15T00:01", "amount": 0}],
     "losses": []}
  ]
}
