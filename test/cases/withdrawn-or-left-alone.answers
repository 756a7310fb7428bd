{"policy":"paid at midnight","as_of":"2026-12-10T09:00","timeline":{"term":{"from":"2026-03-01T00:01","until":"2027-03-01T00:01"},"periods":[{"span":{"from":"2026-03-01T00:01","until":"2027-03-01T00:01"},"is_covered":true}]},"notices":[{"notice":{"mailed":"2026-09-12","cancels":"2026-09-25T00:01"},"pause":{"orders":["EO 1"],"through":"2026-11-22T23:59"},"outcome":{"type":"paid","at":"2026-09-23T00:00"}}],"cancellations":[],"losses":[],"payment_needed":{"type":"paid_in_full"}}
{"policy":"paid a minute later","as_of":"2026-12-10T09:00","timeline":{"term":{"from":"2026-03-01T00:01","until":"2027-03-01T00:01"},"periods":[{"span":{"from":"2026-03-01T00:01","until":"2027-03-01T00:01"},"is_covered":true}]},"notices":[{"notice":{"mailed":"2026-09-12","cancels":"2026-09-25T00:01"},"pause":{"orders":["EO 1"],"through":"2026-11-22T23:59"},"outcome":{"type":"withdrawn","on":"2026-09-23","order":"EO 1"}}],"cancellations":[],"losses":[{"loss":{"id":"L1","at":"2026-09-28T15:10"},"in_force":true,"reason":"not_canceled"}],"payment_needed":{"type":"paid_in_full"}}
{"policy":"ran out first","as_of":"2026-12-10T09:00","timeline":{"term":{"from":"2026-03-01T00:01","until":"2027-03-01T00:01"},"periods":[{"span":{"from":"2026-03-01T00:01","until":"2026-09-22T23:59"},"is_covered":true},{"span":{"from":"2026-09-22T23:59","until":"2027-03-01T00:01"},"is_covered":false}]},"notices":[{"notice":{"mailed":"2026-09-10","cancels":"2026-09-22T23:59"},"outcome":{"type":"cancels","takes_effect":"2026-09-22T23:59","amount":100.00}}],"cancellations":[{"notice":{"mailed":"2026-09-10","cancels":"2026-09-22T23:59"},"at":"2026-09-22T23:59"}],"losses":[{"loss":{"id":"L1","at":"2026-09-28T15:10"},"in_force":false,"reason":"canceled"}],"payment_needed":{"type":"too_late_to_reinstate"}}
{"policy":"mailed on the last day","as_of":"2026-12-10T09:00","timeline":{"term":{"from":"2026-03-01T00:01","until":"2027-03-01T00:01"},"periods":[{"span":{"from":"2026-03-01T00:01","until":"2027-03-01T00:01"},"is_covered":true}]},"notices":[{"notice":{"mailed":"2026-09-12","cancels":"2026-09-20T00:01"},"outcome":{"type":"too_little_warning","days_given":8,"days_needed":12}},{"notice":{"mailed":"2026-11-22","cancels":"2026-12-04T00:01"},"outcome":{"type":"withdrawn","on":"2026-11-22","order":"EO 1"}}],"cancellations":[],"losses":[{"loss":{"id":"L1","at":"2026-12-04T00:00"},"in_force":true,"reason":"void_notice"},{"loss":{"id":"L2","at":"2026-12-04T00:01"},"in_force":true,"reason":"notice_withdrawn"}],"payment_needed":{"type":"overdue","amount":100.00}}
{"policy":"three notices","as_of":"2026-12-10T09:00","timeline":{"term":{"from":"2026-03-01T00:01","until":"2027-03-01T00:01"},"periods":[{"span":{"from":"2026-03-01T00:01","until":"2027-03-01T00:01"},"is_covered":true}]},"notices":[{"notice":{"mailed":"2026-09-12","cancels":"2026-09-25T00:01"},"pause":{"orders":["EO 1"],"through":"2026-11-22T23:59"},"outcome":{"type":"replaced","on":"2026-09-22"}},{"notice":{"mailed":"2026-09-22","cancels":"2026-10-04T00:01"},"pause":{"orders":["EO 1"],"through":"2026-11-22T23:59"},"outcome":{"type":"withdrawn","on":"2026-09-23","order":"EO 1"}},{"notice":{"mailed":"2026-09-23","cancels":"2026-10-05T00:01"},"pause":{"orders":["EO 1"],"through":"2026-11-22T23:59"},"outcome":{"type":"withdrawn","on":"2026-09-23","order":"EO 1"}}],"cancellations":[],"losses":[],"payment_needed":{"type":"overdue","amount":100.00}}
