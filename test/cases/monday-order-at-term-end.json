{
  "as_of": "2026-09-22T09:00",
  "rules": {"notice_days": 10, "mailing_days": 2, "reinstatement_days": 30, "no_gap_days": 5, "returned_checks": "never_paid", "waits_for_monday": true},
  "orders": [
    {"name": "EO 1", "state": "FL", "areas": ["statewide"], "from": "2026-09-20", "through": "2026-11-20"}
  ],
  "policies": [
    {"number": "ends as the order begins", "address": {"state": "FL", "county": "12071", "zip": "33901"},
     "term": {"from": "2026-03-01T00:01", "until": "2026-09-20T00:00"},
     "installments": [{"due": "2026-09-01", "amount": 100}],
     "notices": [{"mailed": "2026-09-03", "cancels": "2026-09-19T00:01"}],
     "losses": [{"id": "L1", "at": "2026-09-19T23:59"}, {"id": "L2", "at": "2026-09-20T00:00"}]},
    {"number": "ends a minute later", "address": {"state": "FL", "county": "12071", "zip": "33901"},
     "term": {"from": "2026-03-01T00:01", "until": "2026-09-20T00:01"},
     "installments": [{"due": "2026-09-01", "amount": 100}],
     "notices": [{"mailed": "2026-09-03", "cancels": "2026-09-19T00:01"}],
     "losses": [{"id": "L1", "at": "2026-09-19T23:59"}, {"id": "L2", "at": "2026-09-20T00:00"}]}
  ]
}
