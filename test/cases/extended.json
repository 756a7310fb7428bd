{
  "as_of": "2026-11-27T09:00",
  "rules": {"notice_days": 10, "mailing_days": 2, "reinstatement_days": 30, "no_gap_days": 5, "returned_checks": "never_paid"},
  "orders": [
    {"name": "EO 1", "state": "FL", "areas": [{"county": "12071"}], "from": "2026-09-23", "through": "2026-11-22", "extends_reinstatement": true},
    {"name": "EO 2", "state": "FL", "areas": [{"county": "12071"}], "from": "2026-10-01", "through": "2026-10-31", "extends_reinstatement": true}
  ],
  "policies": [
    {"number": "no gap", "address": {"state": "FL", "county": "12071", "zip": "33901"},
     "term": {"from": "2026-03-01T00:01", "until": "2027-03-01T00:01"},
     "installments": [{"due": "2026-09-01", "amount": 100}], "payments": [{"received": "2026-11-26T00:01", "amount": 100}],
     "notices": [{"mailed": "2026-09-09", "cancels": "2026-09-21T00:01"}], "losses": [{"id": "L1", "at": "2026-09-28T15:10"}]},
    {"number": "a minute later", "address": {"state": "FL", "county": "12071", "zip": "33901"},
     "term": {"from": "2026-03-01T00:01", "until": "2027-03-01T00:01"},
     "installments": [{"due": "2026-09-01", "amount": 100}], "payments": [{"received": "2026-11-26T00:02", "amount": 100}],
     "notices": [{"mailed": "2026-09-09", "cancels": "2026-09-21T00:01"}], "losses": [{"id": "L1", "at": "2026-09-28T15:10"}]},
    {"number": "unpaid", "address": {"state": "FL", "county": "12071", "zip": "33901"},
     "term": {"from": "2026-03-01T00:01", "until": "2027-03-01T00:01"},
     "installments": [{"due": "2026-09-01", "amount": 100}], "payments": [],
     "notices": [{"mailed": "2026-09-09", "cancels": "2026-09-21T00:01"}], "losses": [{"id": "L1", "at": "2026-09-28T15:10"}]},
    {"number": "deadline at midnight", "address": {"state": "FL", "county": "12071", "zip": "33901"},
     "term": {"from": "2026-03-01T00:01", "until": "2027-03-01T00:01"},
     "installments": [{"due": "2026-09-01", "amount": 100}], "payments": [{"received": "2026-11-23T00:00", "amount": 100}],
     "notices": [{"mailed": "2026-09-06", "cancels": "2026-09-18T00:00"}], "losses": []},
    {"number": "deadline had passed", "address": {"state": "FL", "county": "12071", "zip": "33901"},
     "term": {"from": "2026-03-01T00:01", "until": "2027-03-01T00:01"},
     "installments": [{"due": "2026-08-01", "amount": 100}], "payments": [],
     "notices": [{"mailed": "2026-08-11", "cancels": "2026-08-23T23:59"}], "losses": []}
  ]
}
