#!/bin/sh
# Tests the output and exit codes of the built program, $PROGRAM. It runs in an empty folder.
set -eu

# Runs a command, saves what it prints in the files out and err, and checks its exit code.
expect_exit() {
  expected_code=$1
  shift
  code=0
  "$@" > out 2> err || code=$?
  if [ "$code" != "$expected_code" ]; then
    echo "$*: expected exit code $expected_code, but got $code: $(cat err)"
    exit 1
  fi
}

expect_text() {
  grep -qF -- "$2" "$1" || { echo "expected '$2' in $1, but got: $(cat "$1")"; exit 1; }
}

examples=$(dirname "$0")/../examples

expect_exit 1 "$PROGRAM" "$examples/wide-car.json" "$examples/coast-line.json"
expect_text out 'Wide 21 m car on Coast Line: speed restricted'

# The example car is the same on both sides, so it makes no difference that it may turn.
mv out as-drawn
sed 's/"length_mm"/"may_turn": true, &/' "$examples/wide-car.json" > turning.json
expect_exit 1 "$PROGRAM" turning.json "$examples/coast-line.json"
diff as-drawn out
expect_exit 1 "$PROGRAM" --json turning.json "$examples/coast-line.json"
expect_text out '"turned": false'
[ "$(grep -c '"turned": false' out)" = "$(grep -c '"body_point"' out)" ]

expect_exit 2 "$PROGRAM" missing "$examples/coast-line.json"
expect_text err 'no such file or folder'

# A report that's cut short mustn't be taken for a grade.
if [ -w /dev/full ]; then
  expect_exit 3 sh -c '"$@" > /dev/full' sh \
    "$PROGRAM" "$examples/wide-car.json" "$examples/coast-line.json"
  expect_text err 'the output is incomplete'
fi

expect_exit 0 "$PROGRAM" --help
expect_text out usage
expect_text out --short
