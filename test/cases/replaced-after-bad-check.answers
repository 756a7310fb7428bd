{"policy":"bad check","as_of":"2026-10-05T09:00","timeline":{"term":{"from":"2026-03-01T00:01","until":"2027-03-01T00:01"},"periods":[{"span":{"from":"2026-03-01T00:01","until":"2027-03-01T00:01"},"is_covered":true}]},"notices":[{"notice":{"mailed":"2026-09-03","cancels":"2026-09-15T00:01"},"outcome":{"type":"replaced","on":"2026-09-10"}},{"notice":{"mailed":"2026-09-10","cancels":"2026-09-30T00:01"},"outcome":{"type":"nothing_overdue"}}],"cancellations":[],"losses":[{"loss":{"id":"L1","at":"2026-09-28T14:00"},"in_force":true,"reason":"not_canceled"}],"payment_needed":{"type":"paid_in_full"}}
{"policy":"good check","as_of":"2026-10-05T09:00","timeline":{"term":{"from":"2026-03-01T00:01","until":"2027-03-01T00:01"},"periods":[{"span":{"from":"2026-03-01T00:01","until":"2027-03-01T00:01"},"is_covered":true}]},"notices":[{"notice":{"mailed":"2026-09-03","cancels":"2026-09-15T00:01"},"outcome":{"type":"paid","at":"2026-09-08T10:00"}},{"notice":{"mailed":"2026-09-10","cancels":"2026-09-30T00:01"},"outcome":{"type":"nothing_overdue"}}],"cancellations":[],"losses":[{"loss":{"id":"L1","at":"2026-09-28T14:00"},"in_force":true,"reason":"not_canceled"}],"payment_needed":{"type":"paid_in_full"}}
{"policy":"bad check and no second notice","as_of":"2026-10-05T09:00","timeline":{"term":{"from":"2026-03-01T00:01","until":"2027-03-01T00:01"},"periods":[{"span":{"from":"2026-03-01T00:01","until":"2026-09-15T00:01"},"is_covered":true},{"span":{"from":"2026-09-15T00:01","until":"2026-09-29T10:00"},"is_covered":false},{"span":{"from":"2026-09-29T10:00","until":"2027-03-01T00:01"},"is_covered":true}]},"notices":[{"notice":{"mailed":"2026-09-03","cancels":"2026-09-15T00:01"},"outcome":{"type":"cancels","takes_effect":"2026-09-15T00:01","amount":100.00}}],"cancellations":[{"notice":{"mailed":"2026-09-03","cancels":"2026-09-15T00:01"},"at":"2026-09-15T00:01","reinstatement":{"paid":"2026-09-29T10:00","left_gap":true}}],"losses":[{"loss":{"id":"L1","at":"2026-09-28T14:00"},"in_force":false,"reason":"reinstated_after_loss"}],"payment_needed":{"type":"paid_in_full"}}
