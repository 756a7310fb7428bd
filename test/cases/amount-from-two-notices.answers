{"policy":"a void reminder prints less","as_of":"2026-10-17T09:00","timeline":{"term":{"from":"2026-03-01T00:01","until":"2027-03-01T00:01"},"periods":[{"span":{"from":"2026-03-01T00:01","until":"2026-10-15T00:01"},"is_covered":true},{"span":{"from":"2026-10-15T00:01","until":"2027-03-01T00:01"},"is_covered":false}]},"notices":[{"notice":{"mailed":"2026-10-02","cancels":"2026-10-15T00:01","amount":200.00},"outcome":{"type":"cancels","takes_effect":"2026-10-15T00:01","amount":100.00}},{"notice":{"mailed":"2026-10-10","cancels":"2026-10-15T00:01","amount":100.00},"outcome":{"type":"too_little_warning","days_given":5,"days_needed":12}}],"cancellations":[{"notice":{"mailed":"2026-10-02","cancels":"2026-10-15T00:01","amount":200.00},"at":"2026-10-15T00:01"}],"losses":[{"loss":{"id":"L1","at":"2026-10-16T14:00"},"in_force":false,"reason":"canceled"}],"payment_needed":{"type":"reinstate","amount":100.00,"pay_by":"2026-10-20T00:01","leaves_gap":false,"last_chance":"2026-11-14T00:01"}}
{"policy":"a later notice prints more","as_of":"2026-10-17T09:00","timeline":{"term":{"from":"2026-03-01T00:01","until":"2027-03-01T00:01"},"periods":[{"span":{"from":"2026-03-01T00:01","until":"2026-10-15T00:01"},"is_covered":true},{"span":{"from":"2026-10-15T00:01","until":"2027-03-01T00:01"},"is_covered":false}]},"notices":[{"notice":{"mailed":"2026-09-25","cancels":"2026-10-07T00:01","amount":100.00},"outcome":{"type":"replaced","on":"2026-10-02"}},{"notice":{"mailed":"2026-10-02","cancels":"2026-10-15T00:01","amount":200.00},"outcome":{"type":"cancels","takes_effect":"2026-10-15T00:01","amount":100.00}}],"cancellations":[{"notice":{"mailed":"2026-10-02","cancels":"2026-10-15T00:01","amount":200.00},"at":"2026-10-15T00:01"}],"losses":[{"loss":{"id":"L1","at":"2026-10-10T14:00"},"in_force":true,"reason":"not_canceled"},{"loss":{"id":"L2","at":"2026-10-16T14:00"},"in_force":false,"reason":"canceled"}],"payment_needed":{"type":"reinstate","amount":100.00,"pay_by":"2026-10-20T00:01","leaves_gap":false,"last_chance":"2026-11-14T00:01"}}
