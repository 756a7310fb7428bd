{"policy":"canceled before the order","as_of":"2026-09-22T09:00","timeline":{"term":{"from":"2026-03-01T00:01","until":"2027-03-01T00:01"},"periods":[{"span":{"from":"2026-03-01T00:01","until":"2026-09-21T00:01"},"is_covered":true},{"span":{"from":"2026-09-21T00:01","until":"2027-03-01T00:01"},"is_covered":false}]},"notices":[{"notice":{"mailed":"2026-09-09","cancels":"2026-09-21T00:01"},"outcome":{"type":"cancels","takes_effect":"2026-09-21T00:01","amount":100.00}}],"cancellations":[{"notice":{"mailed":"2026-09-09","cancels":"2026-09-21T00:01"},"at":"2026-09-21T00:01"}],"losses":[{"loss":{"id":"L1","at":"2026-09-22T06:00"},"in_force":false,"reason":"canceled"}],"payment_needed":{"type":"reinstate","amount":100.00,"pay_by":"2026-11-26T00:01","leaves_gap":false,"last_chance":"2026-12-21T00:01"},"deferred":[{"due":"2026-10-01","amount":100.00,"to":"2026-11-30"}]}
{"policy":"term ends first","as_of":"2026-09-22T09:00","timeline":{"term":{"from":"2026-03-01T00:01","until":"2026-11-01T00:01"},"periods":[{"span":{"from":"2026-03-01T00:01","until":"2026-09-21T00:01"},"is_covered":true},{"span":{"from":"2026-09-21T00:01","until":"2026-11-01T00:01"},"is_covered":false}]},"notices":[{"notice":{"mailed":"2026-09-09","cancels":"2026-09-21T00:01"},"outcome":{"type":"cancels","takes_effect":"2026-09-21T00:01","amount":100.00}}],"cancellations":[{"notice":{"mailed":"2026-09-09","cancels":"2026-09-21T00:01"},"at":"2026-09-21T00:01"}],"losses":[],"payment_needed":{"type":"reinstate","amount":100.00,"pay_by":"2026-11-01T00:00","leaves_gap":false,"last_chance":"2026-11-01T00:00"}}
{"policy":"will be withdrawn","as_of":"2026-09-22T09:00","timeline":{"term":{"from":"2026-03-01T00:01","until":"2027-03-01T00:01"},"periods":[{"span":{"from":"2026-03-01T00:01","until":"2027-03-01T00:01"},"is_covered":true}]},"notices":[{"notice":{"mailed":"2026-09-12","cancels":"2026-09-25T00:01"},"pause":{"orders":["EO 1"],"through":"2026-11-22T23:59"},"outcome":{"type":"withdrawn","on":"2026-09-23","order":"EO 1"}}],"cancellations":[],"losses":[],"payment_needed":{"type":"overdue","amount":100.00}}
