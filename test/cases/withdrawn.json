{
  "as_of": "2026-11-26T09:00",
  "rules": {"notice_days": 10, "mailing_days": 2, "reinstatement_days": 30, "no_gap_days": 5, "returned_checks": "never_paid"},
  "orders": [
    {"name": "EO 1", "state": "FL", "areas": [{"county": "12071"}], "from": "2026-09-23", "through": "2026-11-22", "withdraws_notices": true}
  ],
  "policies": [
    {"number": "no new notice", "address": {"state": "FL", "county": "12071", "zip": "33901"},
     "term": {"from": "2026-03-01T00:01", "until": "2027-03-01T00:01"},
     "installments": [{"due": "2026-09-01", "amount": 100}], "payments": [],
     "notices": [{"mailed": "2026-09-12", "cancels": "2026-09-25T00:01"}], "losses": [{"id": "L1", "at": "2026-09-24T12:00"}, {"id": "L2", "at": "2026-09-28T15:10"}, {"id": "L3", "at": "2026-11-25T08:00"}]},
    {"number": "new notice", "address": {"state": "FL", "county": "12071", "zip": "33901"},
     "term": {"from": "2026-03-01T00:01", "until": "2027-03-01T00:01"},
     "installments": [{"due": "2026-09-01", "amount": 100}], "payments": [],
     "notices": [{"mailed": "2026-09-12", "cancels": "2026-09-25T00:01"}, {"mailed": "2026-11-23", "cancels": "2026-12-05T00:01"}], "losses": [{"id": "L1", "at": "2026-11-25T08:00"}]},
    {"number": "another county", "address": {"state": "FL", "county": "12115", "zip": "34285"},
     "term": {"from": "2026-03-01T00:01", "until": "2027-03-01T00:01"},
     "installments": [{"due": "2026-09-01", "amount": 100}], "payments": [],
     "notices": [{"mailed": "2026-09-12", "cancels": "2026-09-25T00:01"}], "losses": [{"id": "L1", "at": "2026-09-28T15:10"}]}
  ]
}
