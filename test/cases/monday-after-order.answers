{"policy":"named","as_of":"2026-11-23T09:00","timeline":{"term":{"from":"2026-03-01T00:01","until":"2027-03-01T00:01"},"periods":[{"span":{"from":"2026-03-01T00:01","until":"2026-11-23T12:00"},"is_covered":true},{"span":{"from":"2026-11-23T12:00","until":"2027-03-01T00:01"},"is_covered":false}]},"notices":[{"notice":{"mailed":"2026-09-05","cancels":"2026-09-25T00:01"},"pause":{"orders":["EO 1"],"through":"2026-11-22T23:59"},"outcome":{"type":"cancels","takes_effect":"2026-11-23T12:00","amount":100.00}}],"cancellations":[{"notice":{"mailed":"2026-09-05","cancels":"2026-09-25T00:01"},"at":"2026-11-23T12:00"}],"losses":[{"loss":{"id":"L1","at":"2026-11-22T23:59"},"in_force":true,"reason":"paused_by_order"},{"loss":{"id":"L2","at":"2026-11-23T00:00"},"in_force":true,"reason":"not_canceled"}],"payment_needed":{"type":"stop_cancellation","amount":100.00,"pay_by":"2026-11-23T12:00"}}
{"policy":"not-named","as_of":"2026-11-23T09:00","timeline":{"term":{"from":"2026-03-01T00:01","until":"2027-03-01T00:01"},"periods":[{"span":{"from":"2026-03-01T00:01","until":"2026-09-28T12:00"},"is_covered":true},{"span":{"from":"2026-09-28T12:00","until":"2027-03-01T00:01"},"is_covered":false}]},"notices":[{"notice":{"mailed":"2026-09-05","cancels":"2026-09-26T00:01"},"outcome":{"type":"cancels","takes_effect":"2026-09-28T12:00","amount":100.00}}],"cancellations":[{"notice":{"mailed":"2026-09-05","cancels":"2026-09-26T00:01"},"at":"2026-09-28T12:00"}],"losses":[{"loss":{"id":"L1","at":"2026-09-27T10:00"},"in_force":true,"reason":"not_canceled"},{"loss":{"id":"L2","at":"2026-09-28T12:00"},"in_force":false,"reason":"canceled"}],"payment_needed":{"type":"too_late_to_reinstate"}}
