{
  "as_of": "2026-10-05T09:00",
  "rules": {
    "notice_days": 10,
    "mailing_days": 2,
    "reinstatement_days": 30,
    "no_gap_days": 5,
    "returned_checks": "never_paid"
  },
  "orders": [
    {
      "name": "Emergency Order 26-1",
      "state": "FL",
      "areas": [{"county": "12071"}, {"zip": "33950"}],
      "from": "2026-09-23",
      "through": "2026-11-22"
    }
  ],
  "policies": [
    {
      "number": "HO-1001",
      "address": {"state": "FL", "county": "12071", "zip": "33901"},
      "term": {"from": "2026-03-01T00:01", "until": "2027-03-01T00:01"},
      "installments": [{"due": "2026-03-01", "amount": 1200}, {"due": "2026-09-01", "amount": 1200}],
      "payments": [{"received": "2026-02-25T10:00", "amount": 1200}],
      "notices": [{"mailed": "2026-09-12", "cancels": "2026-09-25T00:01"}],
      "losses": [{"id": "CL-1", "at": "2026-09-28T15:10"}]
    },
    {
      "number": "HO-1002",
      "address": {"state": "FL", "county": "12115", "zip": "34285"},
      "term": {"from": "2026-08-01T00:01", "until": "2027-08-01T00:01"},
      "installments": [{"due": "2026-08-01", "amount": 980.50}],
      "notices": [{"mailed": "2026-09-03", "cancels": "2026-09-13T00:01"}],
      "losses": [{"id": "CL-2", "at": "2026-09-28T16:40"}]
    },
    {
      "number": "HO-1003",
      "address": {"state": "FL", "county": "12115", "zip": "34287"},
      "term": {"from": "2026-09-01T00:01", "until": "2027-09-01T00:01"},
      "installments": [{"due": "2026-09-01", "amount": 750}, {"due": "2027-03-01", "amount": 750}],
      "payments": [
        {"received": "2026-09-14T11:00", "amount": 750, "returned": "2026-09-18"},
        {"received": "2026-09-30T09:30", "amount": 750}
      ],
      "notices": [{"mailed": "2026-09-03", "cancels": "2026-09-15T00:01"}],
      "losses": [{"id": "CL-3", "at": "2026-09-28T17:00"}, {"id": "CL-4", "at": "2026-10-02T06:00"}]
    }
  ]
}
