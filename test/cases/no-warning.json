{
  "as_of": "2026-12-11T09:00",
  "rules": {"notice_days": 10, "mailing_days": 2, "reinstatement_days": 30, "no_gap_days": 5, "returned_checks": "never_paid"},
  "orders": [],
  "policies": [
    {"number": "an installment entered twice", "address": {"state": "FL", "county": "12071", "zip": "33901"},
     "term": {"from": "2026-03-01T00:01", "until": "2027-03-01T00:01"},
     "installments": [{"due": "2026-09-01", "amount": 100}, {"due": "2026-09-01", "amount": 100}],
     "payments": [{"received": "2026-09-01T10:00", "amount": 100}],
     "notices": [{"mailed": "2026-09-03", "cancels": "2026-09-15T00:01"}],
     "losses": [{"id": "L1", "at": "2026-09-28T14:00"}]},
    {"number": "last term's notice", "address": {"state": "FL", "county": "12071", "zip": "33901"},
     "term": {"from": "2026-03-01T00:01", "until": "2027-03-01T00:01"},
     "installments": [{"due": "2025-09-01", "amount": 100}],
     "notices": [{"mailed": "2025-09-03", "cancels": "2025-09-15T00:01"}],
     "losses": [{"id": "L1", "at": "2026-03-01T00:01"}]},
    {"number": "money kept", "address": {"state": "FL", "county": "12071", "zip": "33901"},
     "term": {"from": "2026-03-01T00:01", "until": "2027-03-01T00:01"},
     "installments": [{"due": "2026-09-01", "amount": 100}, {"due": "2026-11-01", "amount": 100}, {"due": "2026-12-01", "amount": 100}],
     "payments": [{"received": "2026-10-20T10:00", "amount": 100}, {"received": "2026-11-01T10:00", "amount": 100}, {"received": "2026-12-01T10:00", "amount": 100}],
     "notices": [{"mailed": "2026-09-03", "cancels": "2026-09-15T00:01"}],
     "losses": [{"id": "L1", "at": "2026-12-10T14:00"}]}
  ]
}
