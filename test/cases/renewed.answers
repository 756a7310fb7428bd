{"policy":"HO-1042","as_of":"2026-10-05T09:00","timeline":{"term":{"from":"2026-03-01T00:01","until":"2027-03-01T00:01"},"periods":[{"span":{"from":"2026-03-01T00:01","until":"2027-03-01T00:01"},"is_covered":true}]},"notices":[],"cancellations":[],"losses":[{"loss":{"id":"L1","at":"2026-09-28T14:00"},"in_force":true,"reason":"not_canceled"}],"payment_needed":{"type":"paid_in_full"}}
{"policy":"HO-1042","as_of":"2026-10-05T09:00","timeline":{"term":{"from":"2025-03-01T00:01","until":"2026-03-01T00:01"},"periods":[{"span":{"from":"2025-03-01T00:01","until":"2026-03-01T00:01"},"is_covered":true}]},"notices":[],"cancellations":[],"losses":[],"payment_needed":{"type":"term_over"}}
