{"policy":"ends-sunday","as_of":"2026-09-22T09:00","timeline":{"term":{"from":"2025-09-20T00:01","until":"2026-09-20T00:01"},"periods":[{"span":{"from":"2025-09-20T00:01","until":"2026-09-20T00:01"},"is_covered":true}]},"notices":[{"notice":{"mailed":"2026-09-05","cancels":"2026-09-19T00:01"},"outcome":{"type":"term_ends_first"}}],"cancellations":[],"losses":[{"loss":{"id":"L1","at":"2026-09-19T20:00"},"in_force":true,"reason":"not_canceled"},{"loss":{"id":"L2","at":"2026-09-20T00:01"},"in_force":false,"reason":"outside_term"}],"payment_needed":{"type":"term_over"}}
{"policy":"ends-at-noon","as_of":"2026-09-22T09:00","timeline":{"term":{"from":"2025-09-21T12:00","until":"2026-09-21T12:00"},"periods":[{"span":{"from":"2025-09-21T12:00","until":"2026-09-21T12:00"},"is_covered":true}]},"notices":[{"notice":{"mailed":"2026-09-05","cancels":"2026-09-19T00:01"},"outcome":{"type":"term_ends_first"}}],"cancellations":[],"losses":[],"payment_needed":{"type":"term_over"}}
{"policy":"begins-saturday","as_of":"2026-09-22T09:00","timeline":{"term":{"from":"2026-09-19T00:01","until":"2027-09-19T00:01"},"periods":[{"span":{"from":"2026-09-19T00:01","until":"2026-09-21T12:00"},"is_covered":true},{"span":{"from":"2026-09-21T12:00","until":"2027-09-19T00:01"},"is_covered":false}]},"notices":[{"notice":{"mailed":"2026-09-05","cancels":"2026-09-16T00:01"},"outcome":{"type":"cancels","takes_effect":"2026-09-21T12:00","amount":100.00}}],"cancellations":[{"notice":{"mailed":"2026-09-05","cancels":"2026-09-16T00:01"},"at":"2026-09-21T12:00"}],"losses":[{"loss":{"id":"L1","at":"2026-09-20T20:00"},"in_force":true,"reason":"not_canceled"}],"payment_needed":{"type":"reinstate","amount":100.00,"pay_by":"2026-09-26T12:00","leaves_gap":false,"last_chance":"2026-10-21T12:00"}}
