{
  "as_of": "2026-11-25T09:00",
  "rules": {
    "notice_days": 10,
    "mailing_days": 2,
    "reinstatement_days": 30,
    "no_gap_days": 5,
    "returned_checks": "never_paid"
  },
  "orders": [
    {
      "name": "EO 1",
      "state": "FL",
      "areas": [{"county": "12071"}],
      "from": "2026-09-23",
      "through": "2026-11-22",
      "withdraws_notices": true,
      "grace_through": "2026-11-30",
      "extends_reinstatement": true
    }
  ],
  "policies": [
    {
      "number": "HO-2001",
      "address": {"state": "FL", "county": "12071", "zip": "33901"},
      "term": {"from": "2026-09-01T00:01", "until": "2027-09-01T00:01"},
      "installments": [{"due": "2026-09-01", "amount": 100}],
      "notices": [{"mailed": "2026-09-12", "cancels": "2026-09-25T00:01"}],
      "losses": [{"id": "CL-1", "at": "2026-11-24T15:10"}]
    },
    {
      "number": "HO-2002",
      "address": {"state": "FL", "county": "12071", "zip": "33904"},
      "term": {"from": "2026-09-01T00:01", "until": "2027-09-01T00:01"},
      "installments": [{"due": "2026-09-01", "amount": 100}, {"due": "2026-10-01", "amount": 100}],
      "payments": [{"received": "2026-08-28T10:00", "amount": 100}]
    },
    {
      "number": "HO-2003",
      "address": {"state": "FL", "county": "12071", "zip": "33908"},
      "term": {"from": "2026-09-01T00:01", "until": "2027-09-01T00:01"},
      "installments": [{"due": "2026-09-01", "amount": 100}],
      "notices": [{"mailed": "2026-09-09", "cancels": "2026-09-21T00:01"}]
    }
  ]
}
