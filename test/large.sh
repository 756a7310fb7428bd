#!/bin/sh
# Runs the built program on a hurricane's worth of policies. All have a valid notice, and an order
# lists the ZIP codes of half of them.
set -e

awk 'BEGIN {
  print "{\"as_of\": \"2026-10-05T09:00\", \"rules\": {\"notice_days\": 10, \"mailing_days\": 2,"
  print "\"reinstatement_days\": 30, \"no_gap_days\": 5, \"returned_checks\": \"never_paid\"},"
  print "\"orders\": [{\"name\": \"EO\", \"state\": \"FL\", \"from\": \"2026-09-23\","
  print "\"through\": \"2026-11-22\", \"areas\": ["
  for (i = 0; i < 500; i++) printf "%s{\"zip\": \"%d\"}", i ? "," : "", 33000 + i
  print "]}], \"policies\": ["
  for (i = 0; i < 100000; i++) {
    printf "%s{\"number\": \"HO-%d\",", i ? "," : "", i
    printf "\"address\": {\"state\": \"FL\", \"county\": \"12071\", \"zip\": \"%d\"},", 33000 + i % 1000
    print "\"term\": {\"from\": \"2026-01-01T00:01\", \"until\": \"2027-01-01T00:01\"},"
    print "\"installments\": ["
    for (m = 1; m <= 12; m++) printf "%s{\"due\": \"2026-%02d-01\", \"amount\": 200}", (m > 1 ? "," : ""), m
    print "], \"payments\": ["
    for (m = 1; m <= 8; m++) printf "%s{\"received\": \"2026-%02d-01T10:00\", \"amount\": 200}", (m > 1 ? "," : ""), m
    print "], \"notices\": [{\"mailed\": \"2026-09-12\", \"cancels\": \"2026-09-25T00:01\"}],"
    print "\"losses\": [{\"id\": \"roof\", \"at\": \"2026-09-28T15:10\"}]}"
  }
  print "]}"
}' > large.json

"$PROGRAM" large.json > answers
test "$(grep -c '"in_force":true,"reason":"paused_by_order"' answers)" = 50000
test "$(grep -c '"in_force":false,"reason":"canceled"' answers)" = 50000

# The same order with all three terms. It withdraws the notices, and defers two installments.
terms='"withdraws_notices": true, "grace_through": "2026-11-30", "extends_reinstatement": true'
sed "s/\"name\": \"EO\"/&, $terms/" large.json | "$PROGRAM" > answers
test "$(grep -c '"in_force":true,"reason":"notice_withdrawn".*"due":"2026-11-01"' answers)" = 50000
test "$(grep -c '"in_force":false,"reason":"canceled"' answers)" = 50000
test "$(grep -c '"deferred"' answers)" = 50000

# An insurer that waits for Monday, with notices for a Saturday. The order ends on a Sunday.
sed -e 's/"no_gap_days": 5/&, "waits_for_monday": true/' -e 's/2026-09-25T/2026-09-26T/' large.json |
  "$PROGRAM" > answers
test "$(grep -c '"takes_effect":"2026-11-23T12:00"' answers)" = 50000
test "$(grep -c '"takes_effect":"2026-09-28T12:00"' answers)" = 50000

# Notices that print less than is overdue, and an order that begins during their wait for Monday.
sed -e 's/"no_gap_days": 5/&, "waits_for_monday": true/' \
    -e 's/2026-09-25T00:01"/2026-09-26T00:01", "amount": 150/' -e 's/2026-09-23/2026-09-27/' \
    large.json | "$PROGRAM" > answers
test "$(grep -c '"pause":{"orders":\["EO"\].*"paused_by_order".*"amount":150.00' answers)" = 50000

# The first policy's number comes up again on the last.
status=0
sed 's/"HO-99999"/"HO-0"/' large.json | "$PROGRAM" > answers 2> errors || status=$?
test $status = 1
test ! -s answers
grep -q "policy HO-0: " errors

# One valid notice, 100,000 void reminders, and then a void notice for a later time.
awk 'BEGIN {
  print "{\"as_of\": \"2026-10-05T09:00\", \"rules\": {\"notice_days\": 10, \"mailing_days\": 2,"
  print "\"reinstatement_days\": 30, \"no_gap_days\": 5, \"returned_checks\": \"never_paid\"},"
  print "\"orders\": [], \"policies\": [{\"number\": \"HO-1\","
  print "\"address\": {\"state\": \"FL\", \"county\": \"12071\", \"zip\": \"33901\"},"
  print "\"term\": {\"from\": \"2026-01-01T00:01\", \"until\": \"2027-01-01T00:01\"},"
  print "\"installments\": [{\"due\": \"2026-09-01\", \"amount\": 200}], \"notices\": ["
  print "{\"mailed\": \"2026-09-03\", \"cancels\": \"2026-09-15T00:01\"},"
  for (i = 1; i <= 100000; i++)
    printf "{\"mailed\": \"2026-09-10\", \"cancels\": \"2026-09-15T00:01\", \"amount\": %d},\n", i
  print "{\"mailed\": \"2026-09-14\", \"cancels\": \"2026-09-25T00:01\"}]}]}"
}' | "$PROGRAM" > answers
grep -q '"type":"replaced","on":"2026-09-14".*"cancellations":\[\]' answers
