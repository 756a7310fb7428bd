{"policy":"all in grace","as_of":"2026-10-20T09:00","timeline":{"term":{"from":"2026-03-01T00:01","until":"2027-03-01T00:01"},"periods":[{"span":{"from":"2026-03-01T00:01","until":"2027-03-01T00:01"},"is_covered":true}]},"notices":[{"notice":{"mailed":"2026-09-26","cancels":"2026-10-08T00:01"},"outcome":{"type":"nothing_overdue"}}],"cancellations":[],"losses":[{"loss":{"id":"L1","at":"2026-10-10T12:00"},"in_force":true,"reason":"not_canceled"}],"payment_needed":{"type":"next_installment","due":"2026-11-30","amount":300.00},"deferred":[{"due":"2026-09-23","amount":100.00,"to":"2026-11-30"},{"due":"2026-10-23","amount":100.00,"to":"2026-11-30"}]}
{"policy":"older arrears","as_of":"2026-10-20T09:00","timeline":{"term":{"from":"2026-03-01T00:01","until":"2027-03-01T00:01"},"periods":[{"span":{"from":"2026-03-01T00:01","until":"2026-10-21T00:01"},"is_covered":true},{"span":{"from":"2026-10-21T00:01","until":"2027-03-01T00:01"},"is_covered":false}]},"notices":[{"notice":{"mailed":"2026-10-09","cancels":"2026-10-21T00:01"},"outcome":{"type":"cancels","takes_effect":"2026-10-21T00:01","amount":100.00}}],"cancellations":[{"notice":{"mailed":"2026-10-09","cancels":"2026-10-21T00:01"},"at":"2026-10-21T00:01"}],"losses":[],"payment_needed":{"type":"stop_cancellation","amount":100.00,"pay_by":"2026-10-21T00:01"},"deferred":[{"due":"2026-10-01","amount":100.00,"to":"2026-11-30"}]}
{"policy":"another county","as_of":"2026-10-20T09:00","timeline":{"term":{"from":"2026-03-01T00:01","until":"2027-03-01T00:01"},"periods":[{"span":{"from":"2026-03-01T00:01","until":"2027-03-01T00:01"},"is_covered":true}]},"notices":[],"cancellations":[],"losses":[],"payment_needed":{"type":"overdue","amount":100.00}}
