{"policy":"no gap","as_of":"2026-11-27T09:00","timeline":{"term":{"from":"2026-03-01T00:01","until":"2027-03-01T00:01"},"periods":[{"span":{"from":"2026-03-01T00:01","until":"2027-03-01T00:01"},"is_covered":true}]},"notices":[{"notice":{"mailed":"2026-09-09","cancels":"2026-09-21T00:01"},"outcome":{"type":"cancels","takes_effect":"2026-09-21T00:01","amount":100.00}}],"cancellations":[{"notice":{"mailed":"2026-09-09","cancels":"2026-09-21T00:01"},"at":"2026-09-21T00:01","reinstatement":{"paid":"2026-11-26T00:01","left_gap":false}}],"losses":[{"loss":{"id":"L1","at":"2026-09-28T15:10"},"in_force":true,"reason":"reinstated_without_gap"}],"payment_needed":{"type":"paid_in_full"}}
{"policy":"a minute later","as_of":"2026-11-27T09:00","timeline":{"term":{"from":"2026-03-01T00:01","until":"2027-03-01T00:01"},"periods":[{"span":{"from":"2026-03-01T00:01","until":"2026-09-21T00:01"},"is_covered":true},{"span":{"from":"2026-09-21T00:01","until":"2026-11-26T00:02"},"is_covered":false},{"span":{"from":"2026-11-26T00:02","until":"2027-03-01T00:01"},"is_covered":true}]},"notices":[{"notice":{"mailed":"2026-09-09","cancels":"2026-09-21T00:01"},"outcome":{"type":"cancels","takes_effect":"2026-09-21T00:01","amount":100.00}}],"cancellations":[{"notice":{"mailed":"2026-09-09","cancels":"2026-09-21T00:01"},"at":"2026-09-21T00:01","reinstatement":{"paid":"2026-11-26T00:02","left_gap":true}}],"losses":[{"loss":{"id":"L1","at":"2026-09-28T15:10"},"in_force":false,"reason":"reinstated_after_loss"}],"payment_needed":{"type":"paid_in_full"}}
{"policy":"unpaid","as_of":"2026-11-27T09:00","timeline":{"term":{"from":"2026-03-01T00:01","until":"2027-03-01T00:01"},"periods":[{"span":{"from":"2026-03-01T00:01","until":"2026-09-21T00:01"},"is_covered":true},{"span":{"from":"2026-09-21T00:01","until":"2027-03-01T00:01"},"is_covered":false}]},"notices":[{"notice":{"mailed":"2026-09-09","cancels":"2026-09-21T00:01"},"outcome":{"type":"cancels","takes_effect":"2026-09-21T00:01","amount":100.00}}],"cancellations":[{"notice":{"mailed":"2026-09-09","cancels":"2026-09-21T00:01"},"at":"2026-09-21T00:01"}],"losses":[{"loss":{"id":"L1","at":"2026-09-28T15:10"},"in_force":false,"reason":"canceled"}],"payment_needed":{"type":"reinstate","amount":100.00,"pay_by":"2026-12-21T00:01","leaves_gap":true,"last_chance":"2026-12-21T00:01"}}
{"policy":"deadline at midnight","as_of":"2026-11-27T09:00","timeline":{"term":{"from":"2026-03-01T00:01","until":"2027-03-01T00:01"},"periods":[{"span":{"from":"2026-03-01T00:01","until":"2027-03-01T00:01"},"is_covered":true}]},"notices":[{"notice":{"mailed":"2026-09-06","cancels":"2026-09-18T00:00"},"outcome":{"type":"cancels","takes_effect":"2026-09-18T00:00","amount":100.00}}],"cancellations":[{"notice":{"mailed":"2026-09-06","cancels":"2026-09-18T00:00"},"at":"2026-09-18T00:00","reinstatement":{"paid":"2026-11-23T00:00","left_gap":false}}],"losses":[],"payment_needed":{"type":"paid_in_full"}}
{"policy":"deadline had passed","as_of":"2026-11-27T09:00","timeline":{"term":{"from":"2026-03-01T00:01","until":"2027-03-01T00:01"},"periods":[{"span":{"from":"2026-03-01T00:01","until":"2026-08-23T23:59"},"is_covered":true},{"span":{"from":"2026-08-23T23:59","until":"2027-03-01T00:01"},"is_covered":false}]},"notices":[{"notice":{"mailed":"2026-08-11","cancels":"2026-08-23T23:59"},"outcome":{"type":"cancels","takes_effect":"2026-08-23T23:59","amount":100.00}}],"cancellations":[{"notice":{"mailed":"2026-08-11","cancels":"2026-08-23T23:59"},"at":"2026-08-23T23:59"}],"losses":[],"payment_needed":{"type":"too_late_to_reinstate"}}
