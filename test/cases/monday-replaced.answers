{"policy":"replaced-sunday","as_of":"2026-09-22T09:00","timeline":{"term":{"from":"2026-03-01T00:01","until":"2027-03-01T00:01"},"periods":[{"span":{"from":"2026-03-01T00:01","until":"2026-10-01T00:01"},"is_covered":true},{"span":{"from":"2026-10-01T00:01","until":"2027-03-01T00:01"},"is_covered":false}]},"notices":[{"notice":{"mailed":"2026-09-05","cancels":"2026-09-19T00:01"},"outcome":{"type":"replaced","on":"2026-09-20"}},{"notice":{"mailed":"2026-09-20","cancels":"2026-10-01T00:01"},"outcome":{"type":"cancels","takes_effect":"2026-10-01T00:01","amount":100.00}}],"cancellations":[{"notice":{"mailed":"2026-09-20","cancels":"2026-10-01T00:01"},"at":"2026-10-01T00:01"}],"losses":[],"payment_needed":{"type":"stop_cancellation","amount":100.00,"pay_by":"2026-10-01T00:01"}}
{"policy":"mailed-monday","as_of":"2026-09-22T09:00","timeline":{"term":{"from":"2026-03-01T00:01","until":"2027-03-01T00:01"},"periods":[{"span":{"from":"2026-03-01T00:01","until":"2026-09-21T12:00"},"is_covered":true},{"span":{"from":"2026-09-21T12:00","until":"2027-03-01T00:01"},"is_covered":false}]},"notices":[{"notice":{"mailed":"2026-09-05","cancels":"2026-09-19T00:01"},"outcome":{"type":"cancels","takes_effect":"2026-09-21T12:00","amount":100.00}},{"notice":{"mailed":"2026-09-21","cancels":"2026-10-01T00:01"},"outcome":{"type":"already_canceled","takes_effect":"2026-10-01T00:01","amount":100.00}}],"cancellations":[{"notice":{"mailed":"2026-09-05","cancels":"2026-09-19T00:01"},"at":"2026-09-21T12:00"}],"losses":[],"payment_needed":{"type":"reinstate","amount":100.00,"pay_by":"2026-09-26T12:00","leaves_gap":false,"last_chance":"2026-10-21T12:00"}}
