{"policy":"the later notice is short","as_of":"2026-09-22T09:00","timeline":{"term":{"from":"2026-09-01T00:01","until":"2027-09-01T00:01"},"periods":[{"span":{"from":"2026-09-01T00:01","until":"2027-09-01T00:01"},"is_covered":true}]},"notices":[{"notice":{"mailed":"2026-09-03","cancels":"2026-09-15T00:01"},"outcome":{"type":"replaced","on":"2026-09-10"}},{"notice":{"mailed":"2026-09-10","cancels":"2026-09-21T00:01"},"outcome":{"type":"too_little_warning","days_given":11,"days_needed":12}}],"cancellations":[],"losses":[],"payment_needed":{"type":"overdue","amount":100.00}}
{"policy":"mailed on the day of the cancellation","as_of":"2026-09-22T09:00","timeline":{"term":{"from":"2026-09-01T00:01","until":"2027-09-01T00:01"},"periods":[{"span":{"from":"2026-09-01T00:01","until":"2026-09-15T00:01"},"is_covered":true},{"span":{"from":"2026-09-15T00:01","until":"2027-09-01T00:01"},"is_covered":false}]},"notices":[{"notice":{"mailed":"2026-09-03","cancels":"2026-09-15T00:01"},"outcome":{"type":"cancels","takes_effect":"2026-09-15T00:01","amount":100.00}},{"notice":{"mailed":"2026-09-15","cancels":"2026-09-30T00:01"},"outcome":{"type":"already_canceled","takes_effect":"2026-09-30T00:01","amount":100.00}}],"cancellations":[{"notice":{"mailed":"2026-09-03","cancels":"2026-09-15T00:01"},"at":"2026-09-15T00:01"}],"losses":[],"payment_needed":{"type":"reinstate","amount":100.00,"pay_by":"2026-10-15T00:01","leaves_gap":true,"last_chance":"2026-10-15T00:01"}}
{"policy":"mailed on one day","as_of":"2026-09-22T09:00","timeline":{"term":{"from":"2026-09-01T00:01","until":"2027-09-01T00:01"},"periods":[{"span":{"from":"2026-09-01T00:01","until":"2026-09-25T00:01"},"is_covered":true},{"span":{"from":"2026-09-25T00:01","until":"2027-09-01T00:01"},"is_covered":false}]},"notices":[{"notice":{"mailed":"2026-09-03","cancels":"2026-09-15T00:01"},"outcome":{"type":"replaced","on":"2026-09-03"}},{"notice":{"mailed":"2026-09-03","cancels":"2026-09-25T00:01"},"outcome":{"type":"cancels","takes_effect":"2026-09-25T00:01","amount":100.00}}],"cancellations":[{"notice":{"mailed":"2026-09-03","cancels":"2026-09-25T00:01"},"at":"2026-09-25T00:01"}],"losses":[],"payment_needed":{"type":"stop_cancellation","amount":100.00,"pay_by":"2026-09-25T00:01"}}
{"policy":"the later notice names an earlier time","as_of":"2026-09-22T09:00","timeline":{"term":{"from":"2026-09-01T00:01","until":"2027-09-01T00:01"},"periods":[{"span":{"from":"2026-09-01T00:01","until":"2026-09-25T00:01"},"is_covered":true},{"span":{"from":"2026-09-25T00:01","until":"2027-09-01T00:01"},"is_covered":false}]},"notices":[{"notice":{"mailed":"2026-09-10","cancels":"2026-09-25T00:01"},"outcome":{"type":"cancels","takes_effect":"2026-09-25T00:01","amount":100.00}},{"notice":{"mailed":"2026-09-03","cancels":"2026-10-05T00:01"},"outcome":{"type":"replaced","on":"2026-09-10"}}],"cancellations":[{"notice":{"mailed":"2026-09-10","cancels":"2026-09-25T00:01"},"at":"2026-09-25T00:01"}],"losses":[],"payment_needed":{"type":"stop_cancellation","amount":100.00,"pay_by":"2026-09-25T00:01"}}
{"policy":"paid before the next was mailed","as_of":"2026-09-22T09:00","timeline":{"term":{"from":"2026-09-01T00:01","until":"2027-09-01T00:01"},"periods":[{"span":{"from":"2026-09-01T00:01","until":"2026-09-25T00:01"},"is_covered":true},{"span":{"from":"2026-09-25T00:01","until":"2027-09-01T00:01"},"is_covered":false}]},"notices":[{"notice":{"mailed":"2026-09-03","cancels":"2026-09-15T00:01"},"outcome":{"type":"paid","at":"2026-09-05T10:00"}},{"notice":{"mailed":"2026-09-10","cancels":"2026-09-25T00:01"},"outcome":{"type":"cancels","takes_effect":"2026-09-25T00:01","amount":40.00}}],"cancellations":[{"notice":{"mailed":"2026-09-10","cancels":"2026-09-25T00:01"},"at":"2026-09-25T00:01"}],"losses":[],"payment_needed":{"type":"stop_cancellation","amount":40.00,"pay_by":"2026-09-25T00:01"}}
