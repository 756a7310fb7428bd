{"policy":"lapses twice","as_of":"2026-11-02T09:00","timeline":{"term":{"from":"2026-03-01T00:01","until":"2027-03-01T00:01"},"periods":[{"span":{"from":"2026-03-01T00:01","until":"2026-10-15T00:01"},"is_covered":true},{"span":{"from":"2026-10-15T00:01","until":"2026-10-28T09:00"},"is_covered":false},{"span":{"from":"2026-10-28T09:00","until":"2027-03-01T00:01"},"is_covered":true}]},"notices":[{"notice":{"mailed":"2026-09-03","cancels":"2026-09-15T00:01"},"outcome":{"type":"cancels","takes_effect":"2026-09-15T00:01","amount":100.00}},{"notice":{"mailed":"2026-10-03","cancels":"2026-10-15T00:01"},"outcome":{"type":"cancels","takes_effect":"2026-10-15T00:01","amount":100.00}}],"cancellations":[{"notice":{"mailed":"2026-09-03","cancels":"2026-09-15T00:01"},"at":"2026-09-15T00:01","reinstatement":{"paid":"2026-09-18T10:00","left_gap":false}},{"notice":{"mailed":"2026-10-03","cancels":"2026-10-15T00:01"},"at":"2026-10-15T00:01","reinstatement":{"paid":"2026-10-28T09:00","left_gap":true}}],"losses":[{"loss":{"id":"L1","at":"2026-09-16T14:00"},"in_force":true,"reason":"reinstated_without_gap"},{"loss":{"id":"L2","at":"2026-10-28T08:59"},"in_force":false,"reason":"reinstated_after_loss"},{"loss":{"id":"L3","at":"2026-10-28T09:00"},"in_force":true,"reason":"not_canceled"}],"payment_needed":{"type":"paid_in_full"}}
