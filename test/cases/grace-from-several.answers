{"policy":"on the last day of grace","as_of":"2026-12-02T09:00","timeline":{"term":{"from":"2026-03-01T00:01","until":"2027-03-01T00:01"},"periods":[{"span":{"from":"2026-03-01T00:01","until":"2027-03-01T00:01"},"is_covered":true}]},"notices":[{"notice":{"mailed":"2026-11-30","cancels":"2026-12-12T00:01"},"outcome":{"type":"nothing_overdue"}}],"cancellations":[],"losses":[],"payment_needed":{"type":"next_installment","due":"2026-12-31","amount":100.00},"deferred":[{"due":"2026-10-01","amount":25.50,"to":"2026-11-30"},{"due":"2026-10-01","amount":100.00,"to":"2026-11-30"},{"due":"2026-12-15","amount":100.00,"to":"2026-12-31"}]}
{"policy":"a day late","as_of":"2026-12-02T09:00","timeline":{"term":{"from":"2026-03-01T00:01","until":"2027-03-01T00:01"},"periods":[{"span":{"from":"2026-03-01T00:01","until":"2026-12-13T00:01"},"is_covered":true},{"span":{"from":"2026-12-13T00:01","until":"2027-03-01T00:01"},"is_covered":false}]},"notices":[{"notice":{"mailed":"2026-12-01","cancels":"2026-12-13T00:01"},"outcome":{"type":"cancels","takes_effect":"2026-12-13T00:01","amount":100.00}}],"cancellations":[{"notice":{"mailed":"2026-12-01","cancels":"2026-12-13T00:01"},"at":"2026-12-13T00:01"}],"losses":[],"payment_needed":{"type":"stop_cancellation","amount":100.00,"pay_by":"2026-12-13T00:01"},"deferred":[{"due":"2026-10-01","amount":100.00,"to":"2026-11-30"},{"due":"2026-12-15","amount":100.00,"to":"2026-12-31"}]}
