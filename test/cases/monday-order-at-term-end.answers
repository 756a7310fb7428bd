{"policy":"ends as the order begins","as_of":"2026-09-22T09:00","timeline":{"term":{"from":"2026-03-01T00:01","until":"2026-09-20T00:00"},"periods":[{"span":{"from":"2026-03-01T00:01","until":"2026-09-20T00:00"},"is_covered":true}]},"notices":[{"notice":{"mailed":"2026-09-03","cancels":"2026-09-19T00:01"},"outcome":{"type":"term_ends_first"}}],"cancellations":[],"losses":[{"loss":{"id":"L1","at":"2026-09-19T23:59"},"in_force":true,"reason":"not_canceled"},{"loss":{"id":"L2","at":"2026-09-20T00:00"},"in_force":false,"reason":"outside_term"}],"payment_needed":{"type":"term_over"}}
{"policy":"ends a minute later","as_of":"2026-09-22T09:00","timeline":{"term":{"from":"2026-03-01T00:01","until":"2026-09-20T00:01"},"periods":[{"span":{"from":"2026-03-01T00:01","until":"2026-09-20T00:01"},"is_covered":true}]},"notices":[{"notice":{"mailed":"2026-09-03","cancels":"2026-09-19T00:01"},"pause":{"orders":["EO 1"],"through":"2026-11-20T23:59"},"outcome":{"type":"term_ends_first"}}],"cancellations":[],"losses":[{"loss":{"id":"L1","at":"2026-09-19T23:59"},"in_force":true,"reason":"not_canceled"},{"loss":{"id":"L2","at":"2026-09-20T00:00"},"in_force":true,"reason":"paused_by_order"}],"payment_needed":{"type":"term_over"}}
