{"policy":"an installment entered twice","as_of":"2026-12-11T09:00","timeline":{"term":{"from":"2026-03-01T00:01","until":"2027-03-01T00:01"},"periods":[{"span":{"from":"2026-03-01T00:01","until":"2026-09-15T00:01"},"is_covered":true},{"span":{"from":"2026-09-15T00:01","until":"2027-03-01T00:01"},"is_covered":false}]},"notices":[{"notice":{"mailed":"2026-09-03","cancels":"2026-09-15T00:01"},"outcome":{"type":"cancels","takes_effect":"2026-09-15T00:01","amount":100.00}}],"cancellations":[{"notice":{"mailed":"2026-09-03","cancels":"2026-09-15T00:01"},"at":"2026-09-15T00:01"}],"losses":[{"loss":{"id":"L1","at":"2026-09-28T14:00"},"in_force":false,"reason":"canceled"}],"payment_needed":{"type":"too_late_to_reinstate"}}
{"policy":"last term's notice","as_of":"2026-12-11T09:00","timeline":{"term":{"from":"2026-03-01T00:01","until":"2027-03-01T00:01"},"periods":[{"span":{"from":"2026-03-01T00:01","until":"2027-03-01T00:01"},"is_covered":false}]},"notices":[{"notice":{"mailed":"2025-09-03","cancels":"2025-09-15T00:01"},"outcome":{"type":"cancels","takes_effect":"2026-03-01T00:01","amount":100.00}}],"cancellations":[{"notice":{"mailed":"2025-09-03","cancels":"2025-09-15T00:01"},"at":"2026-03-01T00:01"}],"losses":[{"loss":{"id":"L1","at":"2026-03-01T00:01"},"in_force":false,"reason":"canceled"}],"payment_needed":{"type":"too_late_to_reinstate"}}
{"policy":"money kept","as_of":"2026-12-11T09:00","timeline":{"term":{"from":"2026-03-01T00:01","until":"2027-03-01T00:01"},"periods":[{"span":{"from":"2026-03-01T00:01","until":"2026-09-15T00:01"},"is_covered":true},{"span":{"from":"2026-09-15T00:01","until":"2027-03-01T00:01"},"is_covered":false}]},"notices":[{"notice":{"mailed":"2026-09-03","cancels":"2026-09-15T00:01"},"outcome":{"type":"cancels","takes_effect":"2026-09-15T00:01","amount":100.00}}],"cancellations":[{"notice":{"mailed":"2026-09-03","cancels":"2026-09-15T00:01"},"at":"2026-09-15T00:01"}],"losses":[{"loss":{"id":"L1","at":"2026-12-10T14:00"},"in_force":false,"reason":"canceled"}],"payment_needed":{"type":"too_late_to_reinstate"}}
