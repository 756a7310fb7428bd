{
  "as_of": "2026-09-22T09:00",
  "rules": {"notice_days": 10, "mailing_days": 2, "reinstatement_days": 30, "no_gap_days": 5, "returned_checks": "never_paid"},
  "orders": [],
  "policies": [
    {"number": "the later notice is short", "address": {"state": "FL", "county": "12071", "zip": "33901"},
     "term": {"from": "2026-09-01T00:01", "until": "2027-09-01T00:01"},
     "installments": [{"due": "2026-09-01", "amount": 100}],
     "notices": [{"mailed": "2026-09-03", "cancels": "2026-09-15T00:01"}, {"mailed": "2026-09-10", "cancels": "2026-09-21T00:01"}]},
    {"number": "mailed on the day of the cancellation", "address": {"state": "FL", "county": "12071", "zip": "33901"},
     "term": {"from": "2026-09-01T00:01", "until": "2027-09-01T00:01"},
     "installments": [{"due": "2026-09-01", "amount": 100}],
     "notices": [{"mailed": "2026-09-03", "cancels": "2026-09-15T00:01"}, {"mailed": "2026-09-15", "cancels": "2026-09-30T00:01"}]},
    {"number": "mailed on one day", "address": {"state": "FL", "county": "12071", "zip": "33901"},
     "term": {"from": "2026-09-01T00:01", "until": "2027-09-01T00:01"},
     "installments": [{"due": "2026-09-01", "amount": 100}],
     "notices": [{"mailed": "2026-09-03", "cancels": "2026-09-15T00:01"}, {"mailed": "2026-09-03", "cancels": "2026-09-25T00:01"}]},
    {"number": "the later notice names an earlier time", "address": {"state": "FL", "county": "12071", "zip": "33901"},
     "term": {"from": "2026-09-01T00:01", "until": "2027-09-01T00:01"},
     "installments": [{"due": "2026-09-01", "amount": 100}],
     "notices": [{"mailed": "2026-09-03", "cancels": "2026-10-05T00:01"}, {"mailed": "2026-09-10", "cancels": "2026-09-25T00:01"}]},
    {"number": "paid before the next was mailed", "address": {"state": "FL", "county": "12071", "zip": "33901"},
     "term": {"from": "2026-09-01T00:01", "until": "2027-09-01T00:01"},
     "installments": [{"due": "2026-09-01", "amount": 100}, {"due": "2026-09-08", "amount": 40}],
     "payments": [{"received": "2026-09-05T10:00", "amount": 100}],
     "notices": [{"mailed": "2026-09-03", "cancels": "2026-09-15T00:01"}, {"mailed": "2026-09-10", "cancels": "2026-09-25T00:01"}]}
  ]
}
