{
  "as_of": "2026-11-01T09:00",
  "rules": {"notice_days": 10, "mailing_days": 2, "reinstatement_days": 30, "no_gap_days": 5, "returned_checks": "never_paid"},
  "orders": [
    {"name": "EO 1", "state": "FL", "areas": [{"county": "12071"}], "from": "2026-09-23", "through": "2026-10-10", "withdraws_notices": false},
    {"name": "EO 2", "state": "FL", "areas": [{"county": "12071"}], "from": "2026-10-15", "through": "2026-10-31", "withdraws_notices": true},
    {"name": "EO 3", "state": "FL", "areas": [{"zip": "33901"}], "from": "2026-10-05", "through": "2026-10-20", "withdraws_notices": true}
  ],
  "policies": [
    {"number": "paused and then withdrawn", "address": {"state": "FL", "county": "12071", "zip": "33901"},
     "term": {"from": "2026-03-01T00:01", "until": "2027-03-01T00:01"},
     "installments": [{"due": "2026-09-01", "amount": 100}], "payments": [],
     "notices": [{"mailed": "2026-09-12", "cancels": "2026-09-25T00:01"}, {"mailed": "2026-10-18", "cancels": "2026-10-30T00:01"}], "losses": [{"id": "L1", "at": "2026-10-04T23:59"}, {"id": "L2", "at": "2026-10-05T00:00"}]}
  ]
}
