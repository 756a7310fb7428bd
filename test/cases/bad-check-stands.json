{
  "as_of": "2026-10-21T09:00",
  "rules": {"notice_days": 10, "mailing_days": 2, "reinstatement_days": 30, "no_gap_days": 5, "returned_checks": "need_new_notice"},
  "orders": [],
  "policies": [
    {"number": "a bad check reinstates", "address": {"state": "FL", "county": "12071", "zip": "33901"},
     "term": {"from": "2026-03-01T00:01", "until": "2027-03-01T00:01"},
     "installments": [{"due": "2026-09-01", "amount": 100}],
     "payments": [{"received": "2026-09-16T10:00", "amount": 100, "returned": "2026-09-22"}],
     "notices": [{"mailed": "2026-09-03", "cancels": "2026-09-15T00:01"}],
     "losses": [{"id": "L1", "at": "2026-09-15T14:00"}, {"id": "L2", "at": "2026-09-28T14:00"}]},
    {"number": "a bad check pays what is printed", "address": {"state": "FL", "county": "12071", "zip": "33901"},
     "term": {"from": "2026-03-01T00:01", "until": "2027-03-01T00:01"},
     "installments": [{"due": "2026-09-01", "amount": 100}, {"due": "2026-10-01", "amount": 100}],
     "payments": [{"received": "2026-10-05T10:00", "amount": 100, "returned": "2026-10-08"}],
     "notices": [{"mailed": "2026-10-02", "cancels": "2026-10-15T00:01", "amount": 100}],
     "losses": [{"id": "L1", "at": "2026-10-20T14:00"}]}
  ]
}
