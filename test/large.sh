#!/bin/sh
# Runs a job far larger than any real repair through the built program, $PROGRAM: tables of 30,000
# operations, and 100 changes that bring the estimate to 900 operations and 300 parts. Then it
# runs the same job with an answer in every change, and then with a minimum charge as well.
set -eu

scratch=$(mktemp -d)
trap 'rm -rf "$scratch"' EXIT
cd "$scratch"

# The tables have groups of three: a panel, the trim that it includes, and its paint. Each panel
# overlaps the one before it, and each is painted beside the one before it.
program='
function comma(n) { return n > 0 ? "," : "" }
BEGIN {
  print "{\"tables\": {\"operations\": ["
  for (n = 0; n < groups; n++) {
    printf "%s{\"id\": \"trim%d\", \"description\": \"Trim\", \"hours\": 0.5},", comma(n), n
    printf "{\"id\": \"panel%d\", \"description\": \"Panel\", \"hours\": 2,", n
    printf " \"includes\": [\"trim%d\"]},", n
    printf "{\"id\": \"paint%d\", \"description\": \"Paint\", \"hours\": 3,", n
    print " \"trade\": \"paint\"}"
  }
  print "], \"overlaps\": ["
  for (n = 1; n < groups; n++)
    printf "%s{\"between\": [\"panel%d\", \"panel%d\"], \"hours\": 0.5}\n", comma(n - 1), n - 1, n
  print "], \"neighbors\": ["
  for (n = 1; n < groups; n++) printf "%s[\"paint%d\", \"paint%d\"]\n", comma(n - 1), n - 1, n
  print "]}, \"rates\": {\"body\": 60, \"frame\": 80, \"mechanical\": 110, \"paint\": 65,"
  if (minimum) printf "\"minimum_charge\": %d,", minimum
  print "\"materials\": 40, \"tax_percent\": 10, \"restocking_percent\": 15},"
  print "\"policy\": {\"deductible\": 500, \"vehicle_value\": 90000, \"total_loss_percent\": 75},"
  print "\"estimate\": {\"total\": 0}, \"changes\": ["
  for (change = 0; change < changes; change++) {
    operations = parts = ""
    for (k = 0; k < 3; k++) {
      n = change * 3 + k
      operations = operations sprintf("%s\"trim%d\", \"panel%d\", \"paint%d\"", comma(k), n, n, n)
      parts = parts sprintf("%s{\"id\": \"%d\", \"description\": \"\", \"price\": 9}", comma(k), n)
    }
    printf "%s{\"add_operations\": [%s], \"add_parts\": [%s]", comma(change), operations, parts
    if (has_answers) {
      printf ", \"agree\": [{\"id\": \"panel%d\", \"hours\": 1.5, \"amount\": 100}]", n
      printf ", \"deny_operations\": [\"paint%d\"]", n
      printf ", \"allow_parts\": [{\"id\": \"%d\", \"price\": 4}]", n
    }
    print "}"
  }
  print "]}"
}'

last_row() {
  awk -v groups=10000 -v changes=100 -v has_answers="$1" -v minimum="${2:-0}" "$program" > job.json
  "$PROGRAM" job.json > report
  grep '^To date' report | tail -n 1 | tr -s ' ' > last
}

# Body labor is 2 + 299 * 1.5 hours, or 27,030. Paint is 3 + 299 * 2.6 hours, or 50,726, with
# materials of 31,216. The parts are 2,700, and the tax is 3,391.60.
last_row 0
echo 'To date 115063.60 114563.60 500.00 500.00 0.00' | diff - last

# The agreed panels add 1,000. The covered repair has 100 runs of two panels, which is 560 hours of
# paint, or 36,400, with materials of 22,400. Its parts are 2,200, and its tax is 2,460.
last_row 1
echo 'To date 116063.60 90990.00 25073.60 500.00 0.00 24573.60' | diff - last

# The trim stays free, and the 100 agreed panels stay at 100 each. The other 500 lines are raised to
# 200, and 400 of those are covered. Materials, parts and tax are as they were.
last_row 1 200
echo 'To date 147307.60 116560.00 30747.60 500.00 0.00 30247.60' | diff - last
