{"policy":"no new notice","as_of":"2026-11-26T09:00","timeline":{"term":{"from":"2026-03-01T00:01","until":"2027-03-01T00:01"},"periods":[{"span":{"from":"2026-03-01T00:01","until":"2027-03-01T00:01"},"is_covered":true}]},"notices":[{"notice":{"mailed":"2026-09-12","cancels":"2026-09-25T00:01"},"pause":{"orders":["EO 1"],"through":"2026-11-22T23:59"},"outcome":{"type":"withdrawn","on":"2026-09-23","order":"EO 1"}}],"cancellations":[],"losses":[{"loss":{"id":"L1","at":"2026-09-24T12:00"},"in_force":true,"reason":"not_canceled"},{"loss":{"id":"L2","at":"2026-09-28T15:10"},"in_force":true,"reason":"notice_withdrawn"},{"loss":{"id":"L3","at":"2026-11-25T08:00"},"in_force":true,"reason":"notice_withdrawn"}],"payment_needed":{"type":"overdue","amount":100.00}}
{"policy":"new notice","as_of":"2026-11-26T09:00","timeline":{"term":{"from":"2026-03-01T00:01","until":"2027-03-01T00:01"},"periods":[{"span":{"from":"2026-03-01T00:01","until":"2026-12-05T00:01"},"is_covered":true},{"span":{"from":"2026-12-05T00:01","until":"2027-03-01T00:01"},"is_covered":false}]},"notices":[{"notice":{"mailed":"2026-09-12","cancels":"2026-09-25T00:01"},"pause":{"orders":["EO 1"],"through":"2026-11-22T23:59"},"outcome":{"type":"withdrawn","on":"2026-09-23","order":"EO 1"}},{"notice":{"mailed":"2026-11-23","cancels":"2026-12-05T00:01"},"outcome":{"type":"cancels","takes_effect":"2026-12-05T00:01","amount":100.00}}],"cancellations":[{"notice":{"mailed":"2026-11-23","cancels":"2026-12-05T00:01"},"at":"2026-12-05T00:01"}],"losses":[{"loss":{"id":"L1","at":"2026-11-25T08:00"},"in_force":true,"reason":"notice_withdrawn"}],"payment_needed":{"type":"stop_cancellation","amount":100.00,"pay_by":"2026-12-05T00:01"}}
{"policy":"another county","as_of":"2026-11-26T09:00","timeline":{"term":{"from":"2026-03-01T00:01","until":"2027-03-01T00:01"},"periods":[{"span":{"from":"2026-03-01T00:01","until":"2026-09-25T00:01"},"is_covered":true},{"span":{"from":"2026-09-25T00:01","until":"2027-03-01T00:01"},"is_covered":false}]},"notices":[{"notice":{"mailed":"2026-09-12","cancels":"2026-09-25T00:01"},"outcome":{"type":"cancels","takes_effect":"2026-09-25T00:01","amount":100.00}}],"cancellations":[{"notice":{"mailed":"2026-09-12","cancels":"2026-09-25T00:01"},"at":"2026-09-25T00:01"}],"losses":[{"loss":{"id":"L1","at":"2026-09-28T15:10"},"in_force":false,"reason":"canceled"}],"payment_needed":{"type":"too_late_to_reinstate"}}
