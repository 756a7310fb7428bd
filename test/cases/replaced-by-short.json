{
  "as_of": "2026-10-05T09:00",
  "rules": {"notice_days": 10, "mailing_days": 2, "reinstatement_days": 30, "no_gap_days": 5, "returned_checks": "never_paid"},
  "orders": [],
  "policies": [
    {"number": "short and paid", "address": {"state": "FL", "county": "12071", "zip": "33901"},
     "term": {"from": "2026-03-01T00:01", "until": "2027-03-01T00:01"},
     "installments": [{"due": "2026-09-01", "amount": 100}],
     "payments": [{"received": "2026-09-24T10:00", "amount": 100}],
     "notices": [{"mailed": "2026-09-03", "cancels": "2026-09-15T00:01"}, {"mailed": "2026-09-14", "cancels": "2026-09-25T00:01"}],
     "losses": [{"id": "L1", "at": "2026-09-22T14:00"}, {"id": "L2", "at": "2026-09-28T14:00"}]},
    {"number": "short and unpaid", "address": {"state": "FL", "county": "12071", "zip": "33901"},
     "term": {"from": "2026-03-01T00:01", "until": "2027-03-01T00:01"},
     "installments": [{"due": "2026-09-01", "amount": 100}],
     "payments": [],
     "notices": [{"mailed": "2026-09-03", "cancels": "2026-09-15T00:01"}, {"mailed": "2026-09-14", "cancels": "2026-09-25T00:01"}],
     "losses": [{"id": "L1", "at": "2026-09-22T14:00"}, {"id": "L2", "at": "2026-09-28T14:00"}]},
    {"number": "a reminder", "address": {"state": "FL", "county": "12071", "zip": "33901"},
     "term": {"from": "2026-03-01T00:01", "until": "2027-03-01T00:01"},
     "installments": [{"due": "2026-09-01", "amount": 100}],
     "payments": [],
     "notices": [{"mailed": "2026-09-03", "cancels": "2026-09-15T00:01"}, {"mailed": "2026-09-10", "cancels": "2026-09-15T00:01"}],
     "losses": [{"id": "L1", "at": "2026-09-22T14:00"}, {"id": "L2", "at": "2026-09-28T14:00"}]},
    {"number": "mailed too late", "address": {"state": "FL", "county": "12071", "zip": "33901"},
     "term": {"from": "2026-03-01T00:01", "until": "2027-03-01T00:01"},
     "installments": [{"due": "2026-09-01", "amount": 100}],
     "payments": [],
     "notices": [{"mailed": "2026-09-03", "cancels": "2026-09-15T00:01"}, {"mailed": "2026-09-15", "cancels": "2026-09-25T00:01"}],
     "losses": [{"id": "L1", "at": "2026-09-22T14:00"}, {"id": "L2", "at": "2026-09-28T14:00"}]},
    {"number": "then a valid one", "address": {"state": "FL", "county": "12071", "zip": "33901"},
     "term": {"from": "2026-03-01T00:01", "until": "2027-03-01T00:01"},
     "installments": [{"due": "2026-09-01", "amount": 100}],
     "payments": [],
     "notices": [{"mailed": "2026-09-03", "cancels": "2026-09-15T00:01"}, {"mailed": "2026-09-14", "cancels": "2026-09-25T00:01"}, {"mailed": "2026-09-16", "cancels": "2026-09-28T00:01"}],
     "losses": [{"id": "L1", "at": "2026-09-22T14:00"}, {"id": "L2", "at": "2026-09-28T14:00"}]}
  ]
}
