{"policy":"part paid","as_of":"2026-10-06T09:00","timeline":{"term":{"from":"2026-03-01T00:01","until":"2027-03-01T00:01"},"periods":[{"span":{"from":"2026-03-01T00:01","until":"2026-10-15T00:01"},"is_covered":true},{"span":{"from":"2026-10-15T00:01","until":"2027-03-01T00:01"},"is_covered":false}]},"notices":[{"notice":{"mailed":"2026-10-02","cancels":"2026-10-15T00:01","amount":100.00},"outcome":{"type":"cancels","takes_effect":"2026-10-15T00:01","amount":60.00}}],"cancellations":[{"notice":{"mailed":"2026-10-02","cancels":"2026-10-15T00:01","amount":100.00},"at":"2026-10-15T00:01"}],"losses":[],"payment_needed":{"type":"stop_cancellation","amount":60.00,"pay_by":"2026-10-15T00:01"}}
{"policy":"only the amounts differ","as_of":"2026-10-06T09:00","timeline":{"term":{"from":"2026-03-01T00:01","until":"2027-03-01T00:01"},"periods":[{"span":{"from":"2026-03-01T00:01","until":"2026-10-15T00:01"},"is_covered":true},{"span":{"from":"2026-10-15T00:01","until":"2027-03-01T00:01"},"is_covered":false}]},"notices":[{"notice":{"mailed":"2026-10-02","cancels":"2026-10-15T00:01"},"outcome":{"type":"replaced","on":"2026-10-02"}},{"notice":{"mailed":"2026-10-02","cancels":"2026-10-15T00:01","amount":150.00},"outcome":{"type":"replaced","on":"2026-10-02"}},{"notice":{"mailed":"2026-10-02","cancels":"2026-10-15T00:01","amount":100.00},"outcome":{"type":"cancels","takes_effect":"2026-10-15T00:01","amount":100.00}}],"cancellations":[{"notice":{"mailed":"2026-10-02","cancels":"2026-10-15T00:01","amount":100.00},"at":"2026-10-15T00:01"}],"losses":[],"payment_needed":{"type":"stop_cancellation","amount":100.00,"pay_by":"2026-10-15T00:01"}}
