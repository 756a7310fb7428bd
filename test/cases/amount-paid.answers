{"policy":"pays what is printed","as_of":"2026-10-21T09:00","timeline":{"term":{"from":"2026-03-01T00:01","until":"2027-03-01T00:01"},"periods":[{"span":{"from":"2026-03-01T00:01","until":"2027-03-01T00:01"},"is_covered":true}]},"notices":[{"notice":{"mailed":"2026-10-02","cancels":"2026-10-15T00:01","amount":100.00},"outcome":{"type":"paid","at":"2026-10-10T10:00"}}],"cancellations":[],"losses":[{"loss":{"id":"L1","at":"2026-10-20T14:00"},"in_force":true,"reason":"not_canceled"}],"payment_needed":{"type":"overdue","amount":100.00}}
{"policy":"a cent short","as_of":"2026-10-21T09:00","timeline":{"term":{"from":"2026-03-01T00:01","until":"2027-03-01T00:01"},"periods":[{"span":{"from":"2026-03-01T00:01","until":"2026-10-15T00:01"},"is_covered":true},{"span":{"from":"2026-10-15T00:01","until":"2027-03-01T00:01"},"is_covered":false}]},"notices":[{"notice":{"mailed":"2026-10-02","cancels":"2026-10-15T00:01","amount":100.00},"outcome":{"type":"cancels","takes_effect":"2026-10-15T00:01","amount":0.01}}],"cancellations":[{"notice":{"mailed":"2026-10-02","cancels":"2026-10-15T00:01","amount":100.00},"at":"2026-10-15T00:01"}],"losses":[{"loss":{"id":"L1","at":"2026-10-20T14:00"},"in_force":false,"reason":"canceled"}],"payment_needed":{"type":"reinstate","amount":100.01,"pay_by":"2026-11-14T00:01","leaves_gap":true,"last_chance":"2026-11-14T00:01"}}
{"policy":"printed for too much","as_of":"2026-10-21T09:00","timeline":{"term":{"from":"2026-03-01T00:01","until":"2027-03-01T00:01"},"periods":[{"span":{"from":"2026-03-01T00:01","until":"2027-03-01T00:01"},"is_covered":true}]},"notices":[{"notice":{"mailed":"2026-10-02","cancels":"2026-10-15T00:01","amount":250.00},"outcome":{"type":"paid","at":"2026-10-10T10:00"}}],"cancellations":[],"losses":[{"loss":{"id":"L1","at":"2026-10-20T14:00"},"in_force":true,"reason":"not_canceled"}],"payment_needed":{"type":"paid_in_full"}}
{"policy":"paid as the mailing day begins","as_of":"2026-10-21T09:00","timeline":{"term":{"from":"2026-03-01T00:01","until":"2027-03-01T00:01"},"periods":[{"span":{"from":"2026-03-01T00:01","until":"2027-03-01T00:01"},"is_covered":true}]},"notices":[{"notice":{"mailed":"2026-10-02","cancels":"2026-10-15T00:01","amount":100.00},"outcome":{"type":"paid","at":"2026-10-02T00:00"}}],"cancellations":[],"losses":[{"loss":{"id":"L1","at":"2026-10-20T14:00"},"in_force":true,"reason":"not_canceled"}],"payment_needed":{"type":"overdue","amount":100.00}}
{"policy":"no amount","as_of":"2026-10-21T09:00","timeline":{"term":{"from":"2026-03-01T00:01","until":"2027-03-01T00:01"},"periods":[{"span":{"from":"2026-03-01T00:01","until":"2026-10-15T00:01"},"is_covered":true},{"span":{"from":"2026-10-15T00:01","until":"2027-03-01T00:01"},"is_covered":false}]},"notices":[{"notice":{"mailed":"2026-10-02","cancels":"2026-10-15T00:01"},"outcome":{"type":"cancels","takes_effect":"2026-10-15T00:01","amount":100.00}}],"cancellations":[{"notice":{"mailed":"2026-10-02","cancels":"2026-10-15T00:01"},"at":"2026-10-15T00:01"}],"losses":[{"loss":{"id":"L1","at":"2026-10-20T14:00"},"in_force":false,"reason":"canceled"}],"payment_needed":{"type":"reinstate","amount":100.00,"pay_by":"2026-11-14T00:01","leaves_gap":true,"last_chance":"2026-11-14T00:01"}}
