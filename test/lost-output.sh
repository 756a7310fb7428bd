#!/bin/sh
# The built program buffers its answers, so a short one is only lost at the very end.
if [ ! -w /dev/full ]; then
  echo "there's no /dev/full" > "$SKIP_FILE"
  exit 0
fi

cat > case.json <<'END'
{"as_of": "2026-10-05T09:00", "orders": [],
 "rules": {"notice_days": 10, "mailing_days": 2, "reinstatement_days": 30, "no_gap_days": 5,
           "returned_checks": "never_paid"},
 "policies": [{"number": "HO-1", "address": {"state": "FL", "county": "12071", "zip": "33901"},
               "term": {"from": "2026-01-01T00:01", "until": "2027-01-01T00:01"},
               "installments": []}]}
END

"$PROGRAM" case.json > /dev/full 2> errors
test $? = 3 && grep -q "the output is incomplete" errors
