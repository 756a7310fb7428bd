{
  "as_of": "2026-12-10T09:00",
  "rules": {"notice_days": 10, "mailing_days": 2, "reinstatement_days": 30, "no_gap_days": 5, "returned_checks": "never_paid"},
  "orders": [
    {"name": "EO 1", "state": "FL", "areas": [{"county": "12071"}], "from": "2026-09-23", "through": "2026-11-22", "withdraws_notices": true}
  ],
  "policies": [
    {"number": "paid at midnight", "address": {"state": "FL", "county": "12071", "zip": "33901"},
     "term": {"from": "2026-03-01T00:01", "until": "2027-03-01T00:01"},
     "installments": [{"due": "2026-09-01", "amount": 100}], "payments": [{"received": "2026-09-23T00:00", "amount": 100}],
     "notices": [{"mailed": "2026-09-12", "cancels": "2026-09-25T00:01"}], "losses": []},
    {"number": "paid a minute later", "address": {"state": "FL", "county": "12071", "zip": "33901"},
     "term": {"from": "2026-03-01T00:01", "until": "2027-03-01T00:01"},
     "installments": [{"due": "2026-09-01", "amount": 100}], "payments": [{"received": "2026-09-23T00:01", "amount": 100}],
     "notices": [{"mailed": "2026-09-12", "cancels": "2026-09-25T00:01"}], "losses": [{"id": "L1", "at": "2026-09-28T15:10"}]},
    {"number": "ran out first", "address": {"state": "FL", "county": "12071", "zip": "33901"},
     "term": {"from": "2026-03-01T00:01", "until": "2027-03-01T00:01"},
     "installments": [{"due": "2026-09-01", "amount": 100}], "payments": [],
     "notices": [{"mailed": "2026-09-10", "cancels": "2026-09-22T23:59"}], "losses": [{"id": "L1", "at": "2026-09-28T15:10"}]},
    {"number": "mailed on the last day", "address": {"state": "FL", "county": "12071", "zip": "33901"},
     "term": {"from": "2026-03-01T00:01", "until": "2027-03-01T00:01"},
     "installments": [{"due": "2026-09-01", "amount": 100}], "payments": [],
     "notices": [{"mailed": "2026-11-22", "cancels": "2026-12-04T00:01"}, {"mailed": "2026-09-12", "cancels": "2026-09-20T00:01"}], "losses": [{"id": "L1", "at": "2026-12-04T00:00"}, {"id": "L2", "at": "2026-12-04T00:01"}]},
    {"number": "three notices", "address": {"state": "FL", "county": "12071", "zip": "33901"},
     "term": {"from": "2026-03-01T00:01", "until": "2027-03-01T00:01"},
     "installments": [{"due": "2026-09-01", "amount": 100}], "payments": [],
     "notices": [{"mailed": "2026-09-12", "cancels": "2026-09-25T00:01"}, {"mailed": "2026-09-22", "cancels": "2026-10-04T00:01"}, {"mailed": "2026-09-23", "cancels": "2026-10-05T00:01"}], "losses": []}
  ]
}
