{
  "as_of": "2026-09-28T14:00",
  "rules": {"notice_days": 10, "mailing_days": 2, "reinstatement_days": 30, "no_gap_days": 5, "returned_checks": "never_paid"},
  "orders": [],
  "policies": [
    {"number": "HO-1", "address": {"state": "FL", "county": "12071", "zip": "33901"},
     "term": {"from": "2026-03-01T00:01", "until": "2027-03-01T00:01"},
     "installments": [{"due": "2026-09-01", "amount": 100}],
     "losses": [{"id": "L1", "at": "2026-09-28T14:00"}]},
    {"number": "HO-2", "address": {"state": "FL", "county": "12071", "zip": "33901"},
     "term": {"from": "2026-03-01T00:01", "until": "2027-03-01T00:01"},
     "installments": [{"due": "2026-09-01", "amount": 100}],
     "losses": [{"id": "L1", "at": "2026-09-28T14:01"}]}
  ]
}
