{
  "as_of": "2026-10-17T09:00",
  "rules": {"notice_days": 10, "mailing_days": 2, "reinstatement_days": 30, "no_gap_days": 5, "returned_checks": "never_paid"},
  "orders": [],
  "policies": [
    {"number": "a void reminder prints less", "address": {"state": "FL", "county": "12071", "zip": "33901"},
     "term": {"from": "2026-03-01T00:01", "until": "2027-03-01T00:01"},
     "installments": [{"due": "2026-09-01", "amount": 100}, {"due": "2026-10-01", "amount": 100}],
     "payments": [{"received": "2026-10-12T10:00", "amount": 100}],
     "notices": [{"mailed": "2026-10-02", "cancels": "2026-10-15T00:01", "amount": 200}, {"mailed": "2026-10-10", "cancels": "2026-10-15T00:01", "amount": 100}],
     "losses": [{"id": "L1", "at": "2026-10-16T14:00"}]},
    {"number": "a later notice prints more", "address": {"state": "FL", "county": "12071", "zip": "33901"},
     "term": {"from": "2026-03-01T00:01", "until": "2027-03-01T00:01"},
     "installments": [{"due": "2026-09-01", "amount": 100}, {"due": "2026-10-01", "amount": 100}],
     "payments": [{"received": "2026-10-05T10:00", "amount": 100}],
     "notices": [{"mailed": "2026-09-25", "cancels": "2026-10-07T00:01", "amount": 100}, {"mailed": "2026-10-02", "cancels": "2026-10-15T00:01", "amount": 200}],
     "losses": [{"id": "L1", "at": "2026-10-10T14:00"}, {"id": "L2", "at": "2026-10-16T14:00"}]}
  ]
}
