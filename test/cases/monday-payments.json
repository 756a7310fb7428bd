{
  "as_of": "2026-10-25T09:00",
  "rules": {"notice_days": 10, "mailing_days": 0, "reinstatement_days": 30, "no_gap_days": 5, "returned_checks": "never_paid", "waits_for_monday": true},
  "orders": [],
  "policies": [
    {"number": "at-noon", "address": {"state": "FL", "county": "12071", "zip": "33901"},
     "term": {"from": "2026-03-01T00:01", "until": "2027-03-01T00:01"},
     "installments": [{"due": "2026-09-01", "amount": 100}], "payments": [{"received": "2026-09-21T12:00", "amount": 100}],
     "notices": [{"mailed": "2026-09-05", "cancels": "2026-09-19T00:01"}], "losses": [{"id": "L1", "at": "2026-09-20T08:00"}, {"id": "L2", "at": "2026-09-21T12:00"}]},
    {"number": "no-gap", "address": {"state": "FL", "county": "12071", "zip": "33901"},
     "term": {"from": "2026-03-01T00:01", "until": "2027-03-01T00:01"},
     "installments": [{"due": "2026-09-01", "amount": 100}], "payments": [{"received": "2026-09-26T12:00", "amount": 100}],
     "notices": [{"mailed": "2026-09-05", "cancels": "2026-09-19T00:01"}], "losses": [{"id": "L1", "at": "2026-09-20T08:00"}, {"id": "L2", "at": "2026-09-21T12:00"}]},
    {"number": "gap", "address": {"state": "FL", "county": "12071", "zip": "33901"},
     "term": {"from": "2026-03-01T00:01", "until": "2027-03-01T00:01"},
     "installments": [{"due": "2026-09-01", "amount": 100}], "payments": [{"received": "2026-09-26T12:01", "amount": 100}],
     "notices": [{"mailed": "2026-09-05", "cancels": "2026-09-19T00:01"}], "losses": [{"id": "L1", "at": "2026-09-20T08:00"}, {"id": "L2", "at": "2026-09-21T12:00"}]},
    {"number": "last-chance", "address": {"state": "FL", "county": "12071", "zip": "33901"},
     "term": {"from": "2026-03-01T00:01", "until": "2027-03-01T00:01"},
     "installments": [{"due": "2026-09-01", "amount": 100}], "payments": [{"received": "2026-10-21T12:00", "amount": 100}],
     "notices": [{"mailed": "2026-09-05", "cancels": "2026-09-19T00:01"}], "losses": [{"id": "L1", "at": "2026-09-20T08:00"}, {"id": "L2", "at": "2026-09-21T12:00"}]},
    {"number": "too-late", "address": {"state": "FL", "county": "12071", "zip": "33901"},
     "term": {"from": "2026-03-01T00:01", "until": "2027-03-01T00:01"},
     "installments": [{"due": "2026-09-01", "amount": 100}], "payments": [{"received": "2026-10-21T12:01", "amount": 100}],
     "notices": [{"mailed": "2026-09-05", "cancels": "2026-09-19T00:01"}], "losses": [{"id": "L1", "at": "2026-09-20T08:00"}, {"id": "L2", "at": "2026-09-21T12:00"}]}
  ]
}
