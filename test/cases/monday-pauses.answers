{"policy":"order begins in the wait","as_of":"2026-11-22T09:00","timeline":{"term":{"from":"2026-03-01T00:01","until":"2027-03-01T00:01"},"periods":[{"span":{"from":"2026-03-01T00:01","until":"2026-11-23T12:00"},"is_covered":true},{"span":{"from":"2026-11-23T12:00","until":"2027-03-01T00:01"},"is_covered":false}]},"notices":[{"notice":{"mailed":"2026-09-03","cancels":"2026-09-19T00:01"},"pause":{"orders":["EO 1"],"through":"2026-11-20T23:59"},"outcome":{"type":"cancels","takes_effect":"2026-11-23T12:00","amount":100.00}}],"cancellations":[{"notice":{"mailed":"2026-09-03","cancels":"2026-09-19T00:01"},"at":"2026-11-23T12:00"}],"losses":[{"loss":{"id":"L1","at":"2026-09-19T14:00"},"in_force":true,"reason":"not_canceled"},{"loss":{"id":"L2","at":"2026-09-20T14:00"},"in_force":true,"reason":"paused_by_order"},{"loss":{"id":"L3","at":"2026-09-28T14:00"},"in_force":true,"reason":"paused_by_order"},{"loss":{"id":"L4","at":"2026-11-21T14:00"},"in_force":true,"reason":"not_canceled"}],"payment_needed":{"type":"stop_cancellation","amount":100.00,"pay_by":"2026-11-23T12:00"}}
{"policy":"two orders and a weekend","as_of":"2026-11-22T09:00","timeline":{"term":{"from":"2026-03-01T00:01","until":"2027-03-01T00:01"},"periods":[{"span":{"from":"2026-03-01T00:01","until":"2026-11-23T12:00"},"is_covered":true},{"span":{"from":"2026-11-23T12:00","until":"2027-03-01T00:01"},"is_covered":false}]},"notices":[{"notice":{"mailed":"2026-09-03","cancels":"2026-09-16T00:01"},"pause":{"orders":["EO 2","EO 3"],"through":"2026-11-20T23:59"},"outcome":{"type":"cancels","takes_effect":"2026-11-23T12:00","amount":100.00}}],"cancellations":[{"notice":{"mailed":"2026-09-03","cancels":"2026-09-16T00:01"},"at":"2026-11-23T12:00"}],"losses":[{"loss":{"id":"L1","at":"2026-09-18T14:00"},"in_force":true,"reason":"paused_by_order"},{"loss":{"id":"L2","at":"2026-09-26T14:00"},"in_force":true,"reason":"not_canceled"},{"loss":{"id":"L3","at":"2026-09-28T14:00"},"in_force":true,"reason":"paused_by_order"}],"payment_needed":{"type":"stop_cancellation","amount":100.00,"pay_by":"2026-11-23T12:00"}}
{"policy":"a Sunday alone","as_of":"2026-11-22T09:00","timeline":{"term":{"from":"2026-03-01T00:01","until":"2027-03-01T00:01"},"periods":[{"span":{"from":"2026-03-01T00:01","until":"2026-09-21T12:00"},"is_covered":true},{"span":{"from":"2026-09-21T12:00","until":"2027-03-01T00:01"},"is_covered":false}]},"notices":[{"notice":{"mailed":"2026-09-03","cancels":"2026-09-19T00:01"},"pause":{"orders":["EO 4"],"through":"2026-09-20T23:59"},"outcome":{"type":"cancels","takes_effect":"2026-09-21T12:00","amount":100.00}}],"cancellations":[{"notice":{"mailed":"2026-09-03","cancels":"2026-09-19T00:01"},"at":"2026-09-21T12:00"}],"losses":[{"loss":{"id":"L1","at":"2026-09-20T14:00"},"in_force":true,"reason":"paused_by_order"},{"loss":{"id":"L2","at":"2026-09-21T09:00"},"in_force":true,"reason":"not_canceled"}],"payment_needed":{"type":"too_late_to_reinstate"}}
{"policy":"the wait alone","as_of":"2026-11-22T09:00","timeline":{"term":{"from":"2026-03-01T00:01","until":"2027-03-01T00:01"},"periods":[{"span":{"from":"2026-03-01T00:01","until":"2026-09-21T12:00"},"is_covered":true},{"span":{"from":"2026-09-21T12:00","until":"2027-03-01T00:01"},"is_covered":false}]},"notices":[{"notice":{"mailed":"2026-09-03","cancels":"2026-09-19T00:01"},"outcome":{"type":"cancels","takes_effect":"2026-09-21T12:00","amount":100.00}}],"cancellations":[{"notice":{"mailed":"2026-09-03","cancels":"2026-09-19T00:01"},"at":"2026-09-21T12:00"}],"losses":[{"loss":{"id":"L1","at":"2026-09-20T14:00"},"in_force":true,"reason":"not_canceled"}],"payment_needed":{"type":"too_late_to_reinstate"}}
