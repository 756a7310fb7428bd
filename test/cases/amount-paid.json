{
  "as_of": "2026-10-21T09:00",
  "rules": {"notice_days": 10, "mailing_days": 2, "reinstatement_days": 30, "no_gap_days": 5, "returned_checks": "never_paid"},
  "orders": [],
  "policies": [
    {"number": "pays what is printed", "address": {"state": "FL", "county": "12071", "zip": "33901"},
     "term": {"from": "2026-03-01T00:01", "until": "2027-03-01T00:01"},
     "installments": [{"due": "2026-09-01", "amount": 100}, {"due": "2026-10-01", "amount": 100}],
     "payments": [{"received": "2026-10-10T10:00", "amount": 100}],
     "notices": [{"mailed": "2026-10-02", "cancels": "2026-10-15T00:01", "amount": 100}],
     "losses": [{"id": "L1", "at": "2026-10-20T14:00"}]},
    {"number": "a cent short", "address": {"state": "FL", "county": "12071", "zip": "33901"},
     "term": {"from": "2026-03-01T00:01", "until": "2027-03-01T00:01"},
     "installments": [{"due": "2026-09-01", "amount": 100}, {"due": "2026-10-01", "amount": 100}],
     "payments": [{"received": "2026-10-10T10:00", "amount": 99.99}],
     "notices": [{"mailed": "2026-10-02", "cancels": "2026-10-15T00:01", "amount": 100}],
     "losses": [{"id": "L1", "at": "2026-10-20T14:00"}]},
    {"number": "printed for too much", "address": {"state": "FL", "county": "12071", "zip": "33901"},
     "term": {"from": "2026-03-01T00:01", "until": "2027-03-01T00:01"},
     "installments": [{"due": "2026-09-01", "amount": 100}, {"due": "2026-10-01", "amount": 100}],
     "payments": [{"received": "2026-10-10T10:00", "amount": 200}],
     "notices": [{"mailed": "2026-10-02", "cancels": "2026-10-15T00:01", "amount": 250}],
     "losses": [{"id": "L1", "at": "2026-10-20T14:00"}]},
    {"number": "paid as the mailing day begins", "address": {"state": "FL", "county": "12071", "zip": "33901"},
     "term": {"from": "2026-03-01T00:01", "until": "2027-03-01T00:01"},
     "installments": [{"due": "2026-09-01", "amount": 100}, {"due": "2026-10-01", "amount": 100}],
     "payments": [{"received": "2026-10-02T00:00", "amount": 100}],
     "notices": [{"mailed": "2026-10-02", "cancels": "2026-10-15T00:01", "amount": 100}],
     "losses": [{"id": "L1", "at": "2026-10-20T14:00"}]},
    {"number": "no amount", "address": {"state": "FL", "county": "12071", "zip": "33901"},
     "term": {"from": "2026-03-01T00:01", "until": "2027-03-01T00:01"},
     "installments": [{"due": "2026-09-01", "amount": 100}, {"due": "2026-10-01", "amount": 100}],
     "payments": [{"received": "2026-10-10T10:00", "amount": 100}],
     "notices": [{"mailed": "2026-10-02", "cancels": "2026-10-15T00:01"}],
     "losses": [{"id": "L1", "at": "2026-10-20T14:00"}]}
  ]
}
