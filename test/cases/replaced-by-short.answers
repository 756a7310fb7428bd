{"policy":"short and paid","as_of":"2026-10-05T09:00","timeline":{"term":{"from":"2026-03-01T00:01","until":"2027-03-01T00:01"},"periods":[{"span":{"from":"2026-03-01T00:01","until":"2027-03-01T00:01"},"is_covered":true}]},"notices":[{"notice":{"mailed":"2026-09-03","cancels":"2026-09-15T00:01"},"outcome":{"type":"replaced","on":"2026-09-14"}},{"notice":{"mailed":"2026-09-14","cancels":"2026-09-25T00:01"},"outcome":{"type":"too_little_warning","days_given":11,"days_needed":12}}],"cancellations":[],"losses":[{"loss":{"id":"L1","at":"2026-09-22T14:00"},"in_force":true,"reason":"not_canceled"},{"loss":{"id":"L2","at":"2026-09-28T14:00"},"in_force":true,"reason":"not_canceled"}],"payment_needed":{"type":"paid_in_full"}}
{"policy":"short and unpaid","as_of":"2026-10-05T09:00","timeline":{"term":{"from":"2026-03-01T00:01","until":"2027-03-01T00:01"},"periods":[{"span":{"from":"2026-03-01T00:01","until":"2027-03-01T00:01"},"is_covered":true}]},"notices":[{"notice":{"mailed":"2026-09-03","cancels":"2026-09-15T00:01"},"outcome":{"type":"replaced","on":"2026-09-14"}},{"notice":{"mailed":"2026-09-14","cancels":"2026-09-25T00:01"},"outcome":{"type":"too_little_warning","days_given":11,"days_needed":12}}],"cancellations":[],"losses":[{"loss":{"id":"L1","at":"2026-09-22T14:00"},"in_force":true,"reason":"not_canceled"},{"loss":{"id":"L2","at":"2026-09-28T14:00"},"in_force":true,"reason":"void_notice"}],"payment_needed":{"type":"overdue","amount":100.00}}
{"policy":"a reminder","as_of":"2026-10-05T09:00","timeline":{"term":{"from":"2026-03-01T00:01","until":"2027-03-01T00:01"},"periods":[{"span":{"from":"2026-03-01T00:01","until":"2026-09-15T00:01"},"is_covered":true},{"span":{"from":"2026-09-15T00:01","until":"2027-03-01T00:01"},"is_covered":false}]},"notices":[{"notice":{"mailed":"2026-09-03","cancels":"2026-09-15T00:01"},"outcome":{"type":"cancels","takes_effect":"2026-09-15T00:01","amount":100.00}},{"notice":{"mailed":"2026-09-10","cancels":"2026-09-15T00:01"},"outcome":{"type":"too_little_warning","days_given":5,"days_needed":12}}],"cancellations":[{"notice":{"mailed":"2026-09-03","cancels":"2026-09-15T00:01"},"at":"2026-09-15T00:01"}],"losses":[{"loss":{"id":"L1","at":"2026-09-22T14:00"},"in_force":false,"reason":"canceled"},{"loss":{"id":"L2","at":"2026-09-28T14:00"},"in_force":false,"reason":"canceled"}],"payment_needed":{"type":"reinstate","amount":100.00,"pay_by":"2026-10-15T00:01","leaves_gap":true,"last_chance":"2026-10-15T00:01"}}
{"policy":"mailed too late","as_of":"2026-10-05T09:00","timeline":{"term":{"from":"2026-03-01T00:01","until":"2027-03-01T00:01"},"periods":[{"span":{"from":"2026-03-01T00:01","until":"2026-09-15T00:01"},"is_covered":true},{"span":{"from":"2026-09-15T00:01","until":"2027-03-01T00:01"},"is_covered":false}]},"notices":[{"notice":{"mailed":"2026-09-03","cancels":"2026-09-15T00:01"},"outcome":{"type":"cancels","takes_effect":"2026-09-15T00:01","amount":100.00}},{"notice":{"mailed":"2026-09-15","cancels":"2026-09-25T00:01"},"outcome":{"type":"too_little_warning","days_given":10,"days_needed":12}}],"cancellations":[{"notice":{"mailed":"2026-09-03","cancels":"2026-09-15T00:01"},"at":"2026-09-15T00:01"}],"losses":[{"loss":{"id":"L1","at":"2026-09-22T14:00"},"in_force":false,"reason":"canceled"},{"loss":{"id":"L2","at":"2026-09-28T14:00"},"in_force":false,"reason":"canceled"}],"payment_needed":{"type":"reinstate","amount":100.00,"pay_by":"2026-10-15T00:01","leaves_gap":true,"last_chance":"2026-10-15T00:01"}}
{"policy":"then a valid one","as_of":"2026-10-05T09:00","timeline":{"term":{"from":"2026-03-01T00:01","until":"2027-03-01T00:01"},"periods":[{"span":{"from":"2026-03-01T00:01","until":"2026-09-28T00:01"},"is_covered":true},{"span":{"from":"2026-09-28T00:01","until":"2027-03-01T00:01"},"is_covered":false}]},"notices":[{"notice":{"mailed":"2026-09-03","cancels":"2026-09-15T00:01"},"outcome":{"type":"replaced","on":"2026-09-14"}},{"notice":{"mailed":"2026-09-14","cancels":"2026-09-25T00:01"},"outcome":{"type":"too_little_warning","days_given":11,"days_needed":12}},{"notice":{"mailed":"2026-09-16","cancels":"2026-09-28T00:01"},"outcome":{"type":"cancels","takes_effect":"2026-09-28T00:01","amount":100.00}}],"cancellations":[{"notice":{"mailed":"2026-09-16","cancels":"2026-09-28T00:01"},"at":"2026-09-28T00:01"}],"losses":[{"loss":{"id":"L1","at":"2026-09-22T14:00"},"in_force":true,"reason":"not_canceled"},{"loss":{"id":"L2","at":"2026-09-28T14:00"},"in_force":false,"reason":"canceled"}],"payment_needed":{"type":"reinstate","amount":100.00,"pay_by":"2026-10-28T00:01","leaves_gap":true,"last_chance":"2026-10-28T00:01"}}
