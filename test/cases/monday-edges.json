{
  "as_of": "2026-09-22T09:00",
  "rules": {"notice_days": 10, "mailing_days": 0, "reinstatement_days": 30, "no_gap_days": 5, "returned_checks": "never_paid", "waits_for_monday": true},
  "orders": [],
  "policies": [
    {"number": "friday-last", "address": {"state": "FL", "county": "12071", "zip": "33901"},
     "term": {"from": "2026-03-01T00:01", "until": "2027-03-01T00:01"},
     "installments": [{"due": "2026-09-01", "amount": 100}], "payments": [],
     "notices": [{"mailed": "2026-09-05", "cancels": "2026-09-18T23:59"}], "losses": [{"id": "L1", "at": "2026-09-21T11:59"}, {"id": "L2", "at": "2026-09-21T12:00"}]},
    {"number": "saturday-first", "address": {"state": "FL", "county": "12071", "zip": "33901"},
     "term": {"from": "2026-03-01T00:01", "until": "2027-03-01T00:01"},
     "installments": [{"due": "2026-09-01", "amount": 100}], "payments": [],
     "notices": [{"mailed": "2026-09-05", "cancels": "2026-09-19T00:00"}], "losses": [{"id": "L1", "at": "2026-09-21T11:59"}, {"id": "L2", "at": "2026-09-21T12:00"}]},
    {"number": "sunday", "address": {"state": "FL", "county": "12071", "zip": "33901"},
     "term": {"from": "2026-03-01T00:01", "until": "2027-03-01T00:01"},
     "installments": [{"due": "2026-09-01", "amount": 100}], "payments": [],
     "notices": [{"mailed": "2026-09-05", "cancels": "2026-09-20T17:30"}], "losses": [{"id": "L1", "at": "2026-09-21T11:59"}, {"id": "L2", "at": "2026-09-21T12:00"}]},
    {"number": "monday-early", "address": {"state": "FL", "county": "12071", "zip": "33901"},
     "term": {"from": "2026-03-01T00:01", "until": "2027-03-01T00:01"},
     "installments": [{"due": "2026-09-01", "amount": 100}], "payments": [],
     "notices": [{"mailed": "2026-09-05", "cancels": "2026-09-21T11:59"}], "losses": [{"id": "L1", "at": "2026-09-21T11:59"}, {"id": "L2", "at": "2026-09-21T12:00"}]},
    {"number": "monday-noon", "address": {"state": "FL", "county": "12071", "zip": "33901"},
     "term": {"from": "2026-03-01T00:01", "until": "2027-03-01T00:01"},
     "installments": [{"due": "2026-09-01", "amount": 100}], "payments": [],
     "notices": [{"mailed": "2026-09-05", "cancels": "2026-09-21T12:00"}], "losses": [{"id": "L1", "at": "2026-09-21T11:59"}, {"id": "L2", "at": "2026-09-21T12:00"}]},
    {"number": "monday-late", "address": {"state": "FL", "county": "12071", "zip": "33901"},
     "term": {"from": "2026-03-01T00:01", "until": "2027-03-01T00:01"},
     "installments": [{"due": "2026-09-01", "amount": 100}], "payments": [],
     "notices": [{"mailed": "2026-09-05", "cancels": "2026-09-21T12:01"}], "losses": [{"id": "L1", "at": "2026-09-21T11:59"}, {"id": "L2", "at": "2026-09-21T12:00"}]}
  ]
}
