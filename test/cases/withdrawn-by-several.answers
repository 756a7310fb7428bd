{"policy":"paused and then withdrawn","as_of":"2026-11-01T09:00","timeline":{"term":{"from":"2026-03-01T00:01","until":"2027-03-01T00:01"},"periods":[{"span":{"from":"2026-03-01T00:01","until":"2027-03-01T00:01"},"is_covered":true}]},"notices":[{"notice":{"mailed":"2026-09-12","cancels":"2026-09-25T00:01"},"pause":{"orders":["EO 1","EO 3","EO 2"],"through":"2026-10-31T23:59"},"outcome":{"type":"withdrawn","on":"2026-10-05","order":"EO 3"}},{"notice":{"mailed":"2026-10-18","cancels":"2026-10-30T00:01"},"pause":{"orders":["EO 2"],"through":"2026-10-31T23:59"},"outcome":{"type":"withdrawn","on":"2026-10-18","order":"EO 2"}}],"cancellations":[],"losses":[{"loss":{"id":"L1","at":"2026-10-04T23:59"},"in_force":true,"reason":"paused_by_order"},{"loss":{"id":"L2","at":"2026-10-05T00:00"},"in_force":true,"reason":"notice_withdrawn"}],"payment_needed":{"type":"overdue","amount":100.00}}
