#!/bin/sh
# Tests the output and exit codes of the built program, $PROGRAM.
set -eu

examples=$(cd "$(dirname "$0")/../examples" && pwd)
example="$examples/front-end.json"

scratch=$(mktemp -d)
trap 'rm -rf "$scratch"' EXIT
cd "$scratch"

# Runs a command, saves what it prints in the files out and err, and checks its exit code.
expect_exit() {
  expected_code=$1
  shift
  code=0
  "$@" > out 2> err || code=$?
  if [ "$code" != "$expected_code" ]; then
    echo "$*: expected exit code $expected_code, but got $code: $(cat err)"
    exit 1
  fi
}

expect_text() {
  grep -qF -- "$2" "$1" || { echo "expected '$2' in $1, but got: $(cat "$1")"; exit 1; }
}

expect_exit 0 "$PROGRAM" "$example"
diff "$examples/front-end.txt" out

expect_exit 0 "$PROGRAM" --json "$example"
expect_text out '"total": 3055.83'

sed 's/859.90/859.91/' "$example" > wrong.json
expect_exit 1 "$PROGRAM" wrong.json
expect_text err 'the lines add up to 859.90'

sed 's/"hours": 6.0/"hours": 1.1/' "$example" > unsound.json
expect_exit 1 "$PROGRAM" unsound.json
expect_text err 'support is shorter than bumper'

# Writes answer.json, which is the example with these fields in its last change.
answer_with() {
  sed "s/\"Apron is buckled\",/& $1,/" "$example" > answer.json
}

answer_with '"deny_operations": ["fender"]'
expect_exit 0 "$PROGRAM" --json answer.json
expect_text out '"not_covered": 120.00'
expect_text out '"agreed": false'
[ "$(grep -c '"allowed": 0.00' out)" = 2 ] # in the supplement, and in the estimate as it stands
[ "$(grep -c '"allowed"' out)" = 2 ]

answer_with '"deny_operations": ["lamp"], "cover_operations": ["lamp"]'
expect_exit 1 "$PROGRAM" answer.json
expect_text err 'operation lamp is both denied and covered'

# Writes minimum.json, which is the example with this minimum charge.
minimum_of() {
  sed "s/\"body\"/\"minimum_charge\": $1, &/" "$example" > minimum.json
}

minimum_of 80.00
expect_exit 0 "$PROGRAM" --json minimum.json
[ "$(grep -c '"minimum": true' out)" = 2 ] # the bumper, in supplement 1 and as it stands
[ "$(grep -c '"minimum": ' out)" = "$(grep -c '"kind": ' out)" ]

for minimum in -1 0.001; do
  minimum_of "$minimum"
  expect_exit 1 "$PROGRAM" minimum.json
  expect_text err minimum_charge
done

expect_exit 2 "$PROGRAM" missing
expect_text err 'no such file or folder'

if [ -w /dev/full ]; then
  expect_exit 3 sh -c '"$0" "$1" > /dev/full' "$PROGRAM" "$example"
  expect_text err 'the output is incomplete'
fi

expect_exit 0 "$PROGRAM" --help
expect_text out usage
