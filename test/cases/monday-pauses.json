{
  "as_of": "2026-11-22T09:00",
  "rules": {"notice_days": 10, "mailing_days": 2, "reinstatement_days": 30, "no_gap_days": 5, "returned_checks": "never_paid", "waits_for_monday": true},
  "orders": [
    {"name": "EO 1", "state": "FL", "areas": [{"county": "12071"}], "from": "2026-09-20", "through": "2026-11-20"},
    {"name": "EO 2", "state": "FL", "areas": [{"county": "12015"}], "from": "2026-09-14", "through": "2026-09-25"},
    {"name": "EO 3", "state": "FL", "areas": [{"county": "12015"}], "from": "2026-09-28", "through": "2026-11-20"},
    {"name": "EO 4", "state": "FL", "areas": [{"county": "12115"}], "from": "2026-09-20", "through": "2026-09-20"}
  ],
  "policies": [
    {"number": "order begins in the wait", "address": {"state": "FL", "county": "12071", "zip": "33901"},
     "term": {"from": "2026-03-01T00:01", "until": "2027-03-01T00:01"},
     "installments": [{"due": "2026-09-01", "amount": 100}],
     "payments": [],
     "notices": [{"mailed": "2026-09-03", "cancels": "2026-09-19T00:01"}],
     "losses": [{"id": "L1", "at": "2026-09-19T14:00"}, {"id": "L2", "at": "2026-09-20T14:00"}, {"id": "L3", "at": "2026-09-28T14:00"}, {"id": "L4", "at": "2026-11-21T14:00"}]},
    {"number": "two orders and a weekend", "address": {"state": "FL", "county": "12015", "zip": "33901"},
     "term": {"from": "2026-03-01T00:01", "until": "2027-03-01T00:01"},
     "installments": [{"due": "2026-09-01", "amount": 100}],
     "payments": [],
     "notices": [{"mailed": "2026-09-03", "cancels": "2026-09-16T00:01"}],
     "losses": [{"id": "L1", "at": "2026-09-18T14:00"}, {"id": "L2", "at": "2026-09-26T14:00"}, {"id": "L3", "at": "2026-09-28T14:00"}]},
    {"number": "a Sunday alone", "address": {"state": "FL", "county": "12115", "zip": "33901"},
     "term": {"from": "2026-03-01T00:01", "until": "2027-03-01T00:01"},
     "installments": [{"due": "2026-09-01", "amount": 100}],
     "payments": [],
     "notices": [{"mailed": "2026-09-03", "cancels": "2026-09-19T00:01"}],
     "losses": [{"id": "L1", "at": "2026-09-20T14:00"}, {"id": "L2", "at": "2026-09-21T09:00"}]},
    {"number": "the wait alone", "address": {"state": "FL", "county": "12021", "zip": "33901"},
     "term": {"from": "2026-03-01T00:01", "until": "2027-03-01T00:01"},
     "installments": [{"due": "2026-09-01", "amount": 100}],
     "payments": [],
     "notices": [{"mailed": "2026-09-03", "cancels": "2026-09-19T00:01"}],
     "losses": [{"id": "L1", "at": "2026-09-20T14:00"}]}
  ]
}
