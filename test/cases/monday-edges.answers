{"policy":"friday-last","as_of":"2026-09-22T09:00","timeline":{"term":{"from":"2026-03-01T00:01","until":"2027-03-01T00:01"},"periods":[{"span":{"from":"2026-03-01T00:01","until":"2026-09-18T23:59"},"is_covered":true},{"span":{"from":"2026-09-18T23:59","until":"2027-03-01T00:01"},"is_covered":false}]},"notices":[{"notice":{"mailed":"2026-09-05","cancels":"2026-09-18T23:59"},"outcome":{"type":"cancels","takes_effect":"2026-09-18T23:59","amount":100.00}}],"cancellations":[{"notice":{"mailed":"2026-09-05","cancels":"2026-09-18T23:59"},"at":"2026-09-18T23:59"}],"losses":[{"loss":{"id":"L1","at":"2026-09-21T11:59"},"in_force":false,"reason":"canceled"},{"loss":{"id":"L2","at":"2026-09-21T12:00"},"in_force":false,"reason":"canceled"}],"payment_needed":{"type":"reinstate","amount":100.00,"pay_by":"2026-09-23T23:59","leaves_gap":false,"last_chance":"2026-10-18T23:59"}}
{"policy":"saturday-first","as_of":"2026-09-22T09:00","timeline":{"term":{"from":"2026-03-01T00:01","until":"2027-03-01T00:01"},"periods":[{"span":{"from":"2026-03-01T00:01","until":"2026-09-21T12:00"},"is_covered":true},{"span":{"from":"2026-09-21T12:00","until":"2027-03-01T00:01"},"is_covered":false}]},"notices":[{"notice":{"mailed":"2026-09-05","cancels":"2026-09-19T00:00"},"outcome":{"type":"cancels","takes_effect":"2026-09-21T12:00","amount":100.00}}],"cancellations":[{"notice":{"mailed":"2026-09-05","cancels":"2026-09-19T00:00"},"at":"2026-09-21T12:00"}],"losses":[{"loss":{"id":"L1","at":"2026-09-21T11:59"},"in_force":true,"reason":"not_canceled"},{"loss":{"id":"L2","at":"2026-09-21T12:00"},"in_force":false,"reason":"canceled"}],"payment_needed":{"type":"reinstate","amount":100.00,"pay_by":"2026-09-26T12:00","leaves_gap":false,"last_chance":"2026-10-21T12:00"}}
{"policy":"sunday","as_of":"2026-09-22T09:00","timeline":{"term":{"from":"2026-03-01T00:01","until":"2027-03-01T00:01"},"periods":[{"span":{"from":"2026-03-01T00:01","until":"2026-09-21T12:00"},"is_covered":true},{"span":{"from":"2026-09-21T12:00","until":"2027-03-01T00:01"},"is_covered":false}]},"notices":[{"notice":{"mailed":"2026-09-05","cancels":"2026-09-20T17:30"},"outcome":{"type":"cancels","takes_effect":"2026-09-21T12:00","amount":100.00}}],"cancellations":[{"notice":{"mailed":"2026-09-05","cancels":"2026-09-20T17:30"},"at":"2026-09-21T12:00"}],"losses":[{"loss":{"id":"L1","at":"2026-09-21T11:59"},"in_force":true,"reason":"not_canceled"},{"loss":{"id":"L2","at":"2026-09-21T12:00"},"in_force":false,"reason":"canceled"}],"payment_needed":{"type":"reinstate","amount":100.00,"pay_by":"2026-09-26T12:00","leaves_gap":false,"last_chance":"2026-10-21T12:00"}}
{"policy":"monday-early","as_of":"2026-09-22T09:00","timeline":{"term":{"from":"2026-03-01T00:01","until":"2027-03-01T00:01"},"periods":[{"span":{"from":"2026-03-01T00:01","until":"2026-09-21T12:00"},"is_covered":true},{"span":{"from":"2026-09-21T12:00","until":"2027-03-01T00:01"},"is_covered":false}]},"notices":[{"notice":{"mailed":"2026-09-05","cancels":"2026-09-21T11:59"},"outcome":{"type":"cancels","takes_effect":"2026-09-21T12:00","amount":100.00}}],"cancellations":[{"notice":{"mailed":"2026-09-05","cancels":"2026-09-21T11:59"},"at":"2026-09-21T12:00"}],"losses":[{"loss":{"id":"L1","at":"2026-09-21T11:59"},"in_force":true,"reason":"not_canceled"},{"loss":{"id":"L2","at":"2026-09-21T12:00"},"in_force":false,"reason":"canceled"}],"payment_needed":{"type":"reinstate","amount":100.00,"pay_by":"2026-09-26T12:00","leaves_gap":false,"last_chance":"2026-10-21T12:00"}}
{"policy":"monday-noon","as_of":"2026-09-22T09:00","timeline":{"term":{"from":"2026-03-01T00:01","until":"2027-03-01T00:01"},"periods":[{"span":{"from":"2026-03-01T00:01","until":"2026-09-21T12:00"},"is_covered":true},{"span":{"from":"2026-09-21T12:00","until":"2027-03-01T00:01"},"is_covered":false}]},"notices":[{"notice":{"mailed":"2026-09-05","cancels":"2026-09-21T12:00"},"outcome":{"type":"cancels","takes_effect":"2026-09-21T12:00","amount":100.00}}],"cancellations":[{"notice":{"mailed":"2026-09-05","cancels":"2026-09-21T12:00"},"at":"2026-09-21T12:00"}],"losses":[{"loss":{"id":"L1","at":"2026-09-21T11:59"},"in_force":true,"reason":"not_canceled"},{"loss":{"id":"L2","at":"2026-09-21T12:00"},"in_force":false,"reason":"canceled"}],"payment_needed":{"type":"reinstate","amount":100.00,"pay_by":"2026-09-26T12:00","leaves_gap":false,"last_chance":"2026-10-21T12:00"}}
{"policy":"monday-late","as_of":"2026-09-22T09:00","timeline":{"term":{"from":"2026-03-01T00:01","until":"2027-03-01T00:01"},"periods":[{"span":{"from":"2026-03-01T00:01","until":"2026-09-21T12:01"},"is_covered":true},{"span":{"from":"2026-09-21T12:01","until":"2027-03-01T00:01"},"is_covered":false}]},"notices":[{"notice":{"mailed":"2026-09-05","cancels":"2026-09-21T12:01"},"outcome":{"type":"cancels","takes_effect":"2026-09-21T12:01","amount":100.00}}],"cancellations":[{"notice":{"mailed":"2026-09-05","cancels":"2026-09-21T12:01"},"at":"2026-09-21T12:01"}],"losses":[{"loss":{"id":"L1","at":"2026-09-21T11:59"},"in_force":true,"reason":"not_canceled"},{"loss":{"id":"L2","at":"2026-09-21T12:00"},"in_force":true,"reason":"not_canceled"}],"payment_needed":{"type":"reinstate","amount":100.00,"pay_by":"2026-09-26T12:01","leaves_gap":false,"last_chance":"2026-10-21T12:01"}}
