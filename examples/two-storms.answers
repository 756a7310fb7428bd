{"policy":"under both Florida orders","as_of":"2026-12-10T09:00",
 "timeline":{"term":{"from":"2026-09-01T00:01","until":"2027-09-01T00:01"},"periods":[
  {"span":{"from":"2026-09-01T00:01","until":"2026-12-16T00:00"},"is_covered":true},
  {"span":{"from":"2026-12-16T00:00","until":"2027-09-01T00:01"},"is_covered":false}]},
 "notices":[{"notice":{"mailed":"2026-09-03","cancels":"2026-09-15T00:01"},
  "pause":{"orders":["FL-1","FL-2"],"through":"2026-12-15T23:59"},
  "outcome":{"type":"cancels","takes_effect":"2026-12-16T00:00","amount":449.75}}],
 "cancellations":[{"notice":{"mailed":"2026-09-03","cancels":"2026-09-15T00:01"},"at":"2026-12-16T00:00"}],
 "losses":[{"loss":{"id":"CL-1","at":"2026-10-20T15:00"},"in_force":true,"reason":"paused_by_order"}],
 "payment_needed":{"type":"stop_cancellation","amount":449.75,"pay_by":"2026-12-16T00:00"}}
{"policy":"under the last order only","as_of":"2026-12-10T09:00",
 "timeline":{"term":{"from":"2026-09-01T00:01","until":"2027-09-01T00:01"},"periods":[
  {"span":{"from":"2026-09-01T00:01","until":"2026-10-16T00:00"},"is_covered":true},
  {"span":{"from":"2026-10-16T00:00","until":"2027-09-01T00:01"},"is_covered":false}]},
 "notices":[{"notice":{"mailed":"2026-09-03","cancels":"2026-09-15T00:01"},
  "pause":{"orders":["FL-1"],"through":"2026-10-15T23:59"},
  "outcome":{"type":"cancels","takes_effect":"2026-10-16T00:00","amount":600.00}}],
 "cancellations":[{"notice":{"mailed":"2026-09-03","cancels":"2026-09-15T00:01"},"at":"2026-10-16T00:00"}],
 "losses":[{"loss":{"id":"CL-2","at":"2026-10-15T23:59"},"in_force":true,"reason":"paused_by_order"},
  {"loss":{"id":"CL-3","at":"2026-10-20T15:00"},"in_force":false,"reason":"canceled"}],
 "payment_needed":{"type":"reinstate","amount":600.00,"pay_by":"2027-01-14T00:00","leaves_gap":true,
  "last_chance":"2027-01-14T00:00"}}
{"policy":"canceled before its order began","as_of":"2026-12-10T09:00",
 "timeline":{"term":{"from":"2026-09-01T00:01","until":"2027-09-01T00:01"},"periods":[
  {"span":{"from":"2026-09-01T00:01","until":"2027-09-01T00:01"},"is_covered":true}]},
 "notices":[{"notice":{"mailed":"2026-09-03","cancels":"2026-09-15T00:01"},
  "outcome":{"type":"cancels","takes_effect":"2026-09-15T00:01","amount":600.00}}],
 "cancellations":[{"notice":{"mailed":"2026-09-03","cancels":"2026-09-15T00:01"},"at":"2026-09-15T00:01",
  "reinstatement":{"paid":"2026-10-25T10:00","left_gap":false}}],
 "losses":[{"loss":{"id":"CL-4","at":"2026-10-20T15:00"},"in_force":true,"reason":"reinstated_without_gap"}],
 "payment_needed":{"type":"paid_in_full"}}
{"policy":"under the first order only","as_of":"2026-12-10T09:00",
 "timeline":{"term":{"from":"2026-09-01T00:01","until":"2027-09-01T00:01"},"periods":[
  {"span":{"from":"2026-09-01T00:01","until":"2026-10-01T00:00"},"is_covered":true},
  {"span":{"from":"2026-10-01T00:00","until":"2026-12-01T10:00"},"is_covered":false},
  {"span":{"from":"2026-12-01T10:00","until":"2027-09-01T00:01"},"is_covered":true}]},
 "notices":[{"notice":{"mailed":"2026-09-03","cancels":"2026-09-15T00:01"},
  "pause":{"orders":["GA-1"],"through":"2026-09-30T23:59"},
  "outcome":{"type":"cancels","takes_effect":"2026-10-01T00:00","amount":600.00}}],
 "cancellations":[{"notice":{"mailed":"2026-09-03","cancels":"2026-09-15T00:01"},"at":"2026-10-01T00:00",
  "reinstatement":{"paid":"2026-12-01T10:00","left_gap":true}}],
 "losses":[{"loss":{"id":"CL-5","at":"2026-09-28T15:00"},"in_force":true,"reason":"paused_by_order"},
  {"loss":{"id":"CL-6","at":"2026-10-20T15:00"},"in_force":false,"reason":"reinstated_after_loss"}],
 "payment_needed":{"type":"overdue","amount":600.00}}
