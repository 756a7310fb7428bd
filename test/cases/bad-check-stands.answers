{"policy":"a bad check reinstates","as_of":"2026-10-21T09:00","timeline":{"term":{"from":"2026-03-01T00:01","until":"2027-03-01T00:01"},"periods":[{"span":{"from":"2026-03-01T00:01","until":"2027-03-01T00:01"},"is_covered":true}]},"notices":[{"notice":{"mailed":"2026-09-03","cancels":"2026-09-15T00:01"},"outcome":{"type":"cancels","takes_effect":"2026-09-15T00:01","amount":100.00}}],"cancellations":[{"notice":{"mailed":"2026-09-03","cancels":"2026-09-15T00:01"},"at":"2026-09-15T00:01","reinstatement":{"paid":"2026-09-16T10:00","left_gap":false}}],"losses":[{"loss":{"id":"L1","at":"2026-09-15T14:00"},"in_force":true,"reason":"reinstated_without_gap"},{"loss":{"id":"L2","at":"2026-09-28T14:00"},"in_force":true,"reason":"not_canceled"}],"payment_needed":{"type":"overdue","amount":100.00}}
{"policy":"a bad check pays what is printed","as_of":"2026-10-21T09:00","timeline":{"term":{"from":"2026-03-01T00:01","until":"2027-03-01T00:01"},"periods":[{"span":{"from":"2026-03-01T00:01","until":"2027-03-01T00:01"},"is_covered":true}]},"notices":[{"notice":{"mailed":"2026-10-02","cancels":"2026-10-15T00:01","amount":100.00},"outcome":{"type":"paid","at":"2026-10-05T10:00"}}],"cancellations":[],"losses":[{"loss":{"id":"L1","at":"2026-10-20T14:00"},"in_force":true,"reason":"not_canceled"}],"payment_needed":{"type":"overdue","amount":200.00}}
