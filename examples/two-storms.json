{
  "as_of": "2026-12-10T09:00",
  "rules": {
    "notice_days": 10,
    "mailing_days": 2,
    "reinstatement_days": 90,
    "no_gap_days": 45,
    "returned_checks": "need_new_notice"
  },
  "orders": [
    {"name": "GA-1", "state": "GA", "areas": ["statewide"], "from": "2026-09-10", "through": "2026-09-30"},
    {"name": "FL-2", "state": "FL", "areas": [{"zip": "34285"}, {"zip": "33901"}], "from": "2026-10-16", "through": "2026-12-15"},
    {"name": "FL-1", "state": "FL", "areas": [{"county": "12071"}], "from": "2026-09-12", "through": "2026-10-15"}
  ],
  "policies": [
    {
      "number": "under both Florida orders",
      "address": {"state": "FL", "county": "12071", "zip": "33901"},
      "term": {"from": "2026-09-01T00:01", "until": "2027-09-01T00:01"},
      "installments": [{"due": "2026-09-01", "amount": 600}],
      "payments": [{"received": "2026-11-02T10:00", "amount": 150.25}],
      "notices": [{"mailed": "2026-09-03", "cancels": "2026-09-15T00:01"}],
      "losses": [{"id": "CL-1", "at": "2026-10-20T15:00"}]
    },
    {
      "number": "under the last order only",
      "address": {"state": "FL", "county": "12071", "zip": "33904"},
      "term": {"from": "2026-09-01T00:01", "until": "2027-09-01T00:01"},
      "installments": [{"due": "2026-09-01", "amount": 600}],
      "notices": [{"mailed": "2026-09-03", "cancels": "2026-09-15T00:01"}],
      "losses": [{"id": "CL-2", "at": "2026-10-15T23:59"}, {"id": "CL-3", "at": "2026-10-20T15:00"}]
    },
    {
      "number": "canceled before its order began",
      "address": {"state": "FL", "county": "12115", "zip": "34285"},
      "term": {"from": "2026-09-01T00:01", "until": "2027-09-01T00:01"},
      "installments": [{"due": "2026-09-01", "amount": 600}],
      "payments": [{"received": "2026-10-25T10:00", "amount": 600}],
      "notices": [{"mailed": "2026-09-03", "cancels": "2026-09-15T00:01"}],
      "losses": [{"id": "CL-4", "at": "2026-10-20T15:00"}]
    },
    {
      "number": "under the first order only",
      "address": {"state": "GA", "county": "13051", "zip": "31401"},
      "term": {"from": "2026-09-01T00:01", "until": "2027-09-01T00:01"},
      "installments": [{"due": "2026-09-01", "amount": 600}],
      "payments": [{"received": "2026-12-01T10:00", "amount": 600, "returned": "2026-12-04"}],
      "notices": [{"mailed": "2026-09-03", "cancels": "2026-09-15T00:01"}],
      "losses": [{"id": "CL-5", "at": "2026-09-28T15:00"}, {"id": "CL-6", "at": "2026-10-20T15:00"}]
    }
  ]
}
