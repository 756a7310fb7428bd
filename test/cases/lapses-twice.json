{
  "as_of": "2026-11-02T09:00",
  "rules": {"notice_days": 10, "mailing_days": 2, "reinstatement_days": 30, "no_gap_days": 5, "returned_checks": "never_paid"},
  "orders": [],
  "policies": [
    {"number": "lapses twice", "address": {"state": "FL", "county": "12071", "zip": "33901"},
     "term": {"from": "2026-03-01T00:01", "until": "2027-03-01T00:01"},
     "installments": [{"due": "2026-09-01", "amount": 100}, {"due": "2026-10-01", "amount": 100}],
     "payments": [{"received": "2026-09-18T10:00", "amount": 100}, {"received": "2026-10-28T09:00", "amount": 100}],
     "notices": [{"mailed": "2026-09-03", "cancels": "2026-09-15T00:01"}, {"mailed": "2026-10-03", "cancels": "2026-10-15T00:01"}],
     "losses": [{"id": "L1", "at": "2026-09-16T14:00"}, {"id": "L2", "at": "2026-10-28T08:59"}, {"id": "L3", "at": "2026-10-28T09:00"}]}
  ]
}
