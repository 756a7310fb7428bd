{
  "as_of": "2026-11-23T09:00",
  "rules": {"notice_days": 10, "mailing_days": 0, "reinstatement_days": 30, "no_gap_days": 5, "returned_checks": "never_paid", "waits_for_monday": true},
  "orders": [
    {"name": "EO 1", "state": "FL", "areas": [{"county": "12071"}], "from": "2026-09-23", "through": "2026-11-22"}
  ],
  "policies": [
    {"number": "named", "address": {"state": "FL", "county": "12071", "zip": "33901"},
     "term": {"from": "2026-03-01T00:01", "until": "2027-03-01T00:01"},
     "installments": [{"due": "2026-09-01", "amount": 100}], "payments": [],
     "notices": [{"mailed": "2026-09-05", "cancels": "2026-09-25T00:01"}], "losses": [{"id": "L1", "at": "2026-11-22T23:59"}, {"id": "L2", "at": "2026-11-23T00:00"}]},
    {"number": "not-named", "address": {"state": "FL", "county": "12015", "zip": "33901"},
     "term": {"from": "2026-03-01T00:01", "until": "2027-03-01T00:01"},
     "installments": [{"due": "2026-09-01", "amount": 100}], "payments": [],
     "notices": [{"mailed": "2026-09-05", "cancels": "2026-09-26T00:01"}], "losses": [{"id": "L1", "at": "2026-09-27T10:00"}, {"id": "L2", "at": "2026-09-28T12:00"}]}
  ]
}
