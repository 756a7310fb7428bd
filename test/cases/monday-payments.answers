{"policy":"at-noon","as_of":"2026-10-25T09:00","timeline":{"term":{"from":"2026-03-01T00:01","until":"2027-03-01T00:01"},"periods":[{"span":{"from":"2026-03-01T00:01","until":"2027-03-01T00:01"},"is_covered":true}]},"notices":[{"notice":{"mailed":"2026-09-05","cancels":"2026-09-19T00:01"},"outcome":{"type":"paid","at":"2026-09-21T12:00"}}],"cancellations":[],"losses":[{"loss":{"id":"L1","at":"2026-09-20T08:00"},"in_force":true,"reason":"not_canceled"},{"loss":{"id":"L2","at":"2026-09-21T12:00"},"in_force":true,"reason":"not_canceled"}],"payment_needed":{"type":"paid_in_full"}}
{"policy":"no-gap","as_of":"2026-10-25T09:00","timeline":{"term":{"from":"2026-03-01T00:01","until":"2027-03-01T00:01"},"periods":[{"span":{"from":"2026-03-01T00:01","until":"2027-03-01T00:01"},"is_covered":true}]},"notices":[{"notice":{"mailed":"2026-09-05","cancels":"2026-09-19T00:01"},"outcome":{"type":"cancels","takes_effect":"2026-09-21T12:00","amount":100.00}}],"cancellations":[{"notice":{"mailed":"2026-09-05","cancels":"2026-09-19T00:01"},"at":"2026-09-21T12:00","reinstatement":{"paid":"2026-09-26T12:00","left_gap":false}}],"losses":[{"loss":{"id":"L1","at":"2026-09-20T08:00"},"in_force":true,"reason":"not_canceled"},{"loss":{"id":"L2","at":"2026-09-21T12:00"},"in_force":true,"reason":"reinstated_without_gap"}],"payment_needed":{"type":"paid_in_full"}}
{"policy":"gap","as_of":"2026-10-25T09:00","timeline":{"term":{"from":"2026-03-01T00:01","until":"2027-03-01T00:01"},"periods":[{"span":{"from":"2026-03-01T00:01","until":"2026-09-21T12:00"},"is_covered":true},{"span":{"from":"2026-09-21T12:00","until":"2026-09-26T12:01"},"is_covered":false},{"span":{"from":"2026-09-26T12:01","until":"2027-03-01T00:01"},"is_covered":true}]},"notices":[{"notice":{"mailed":"2026-09-05","cancels":"2026-09-19T00:01"},"outcome":{"type":"cancels","takes_effect":"2026-09-21T12:00","amount":100.00}}],"cancellations":[{"notice":{"mailed":"2026-09-05","cancels":"2026-09-19T00:01"},"at":"2026-09-21T12:00","reinstatement":{"paid":"2026-09-26T12:01","left_gap":true}}],"losses":[{"loss":{"id":"L1","at":"2026-09-20T08:00"},"in_force":true,"reason":"not_canceled"},{"loss":{"id":"L2","at":"2026-09-21T12:00"},"in_force":false,"reason":"reinstated_after_loss"}],"payment_needed":{"type":"paid_in_full"}}
{"policy":"last-chance","as_of":"2026-10-25T09:00","timeline":{"term":{"from":"2026-03-01T00:01","until":"2027-03-01T00:01"},"periods":[{"span":{"from":"2026-03-01T00:01","until":"2026-09-21T12:00"},"is_covered":true},{"span":{"from":"2026-09-21T12:00","until":"2026-10-21T12:00"},"is_covered":false},{"span":{"from":"2026-10-21T12:00","until":"2027-03-01T00:01"},"is_covered":true}]},"notices":[{"notice":{"mailed":"2026-09-05","cancels":"2026-09-19T00:01"},"outcome":{"type":"cancels","takes_effect":"2026-09-21T12:00","amount":100.00}}],"cancellations":[{"notice":{"mailed":"2026-09-05","cancels":"2026-09-19T00:01"},"at":"2026-09-21T12:00","reinstatement":{"paid":"2026-10-21T12:00","left_gap":true}}],"losses":[{"loss":{"id":"L1","at":"2026-09-20T08:00"},"in_force":true,"reason":"not_canceled"},{"loss":{"id":"L2","at":"2026-09-21T12:00"},"in_force":false,"reason":"reinstated_after_loss"}],"payment_needed":{"type":"paid_in_full"}}
{"policy":"too-late","as_of":"2026-10-25T09:00","timeline":{"term":{"from":"2026-03-01T00:01","until":"2027-03-01T00:01"},"periods":[{"span":{"from":"2026-03-01T00:01","until":"2026-09-21T12:00"},"is_covered":true},{"span":{"from":"2026-09-21T12:00","until":"2027-03-01T00:01"},"is_covered":false}]},"notices":[{"notice":{"mailed":"2026-09-05","cancels":"2026-09-19T00:01"},"outcome":{"type":"cancels","takes_effect":"2026-09-21T12:00","amount":100.00}}],"cancellations":[{"notice":{"mailed":"2026-09-05","cancels":"2026-09-19T00:01"},"at":"2026-09-21T12:00"}],"losses":[{"loss":{"id":"L1","at":"2026-09-20T08:00"},"in_force":true,"reason":"not_canceled"},{"loss":{"id":"L2","at":"2026-09-21T12:00"},"in_force":false,"reason":"canceled"}],"payment_needed":{"type":"too_late_to_reinstate"}}
