{"policy":"saturday","as_of":"2026-09-20T18:00","timeline":{"term":{"from":"2026-03-01T00:01","until":"2027-03-01T00:01"},"periods":[{"span":{"from":"2026-03-01T00:01","until":"2026-09-19T00:01"},"is_covered":true},{"span":{"from":"2026-09-19T00:01","until":"2027-03-01T00:01"},"is_covered":false}]},"notices":[{"notice":{"mailed":"2026-09-05","cancels":"2026-09-19T00:01"},"outcome":{"type":"cancels","takes_effect":"2026-09-19T00:01","amount":60.00}}],"cancellations":[{"notice":{"mailed":"2026-09-05","cancels":"2026-09-19T00:01"},"at":"2026-09-19T00:01"}],"losses":[{"loss":{"id":"L1","at":"2026-09-19T15:10"},"in_force":false,"reason":"canceled"}],"payment_needed":{"type":"reinstate","amount":60.00,"pay_by":"2026-09-24T00:01","leaves_gap":false,"last_chance":"2026-10-19T00:01"}}
