#!/bin/sh
# Tests the output and exit codes of the built program, $PROGRAM. It runs in an empty folder.
set -e

# Runs a command, saves what it prints in the files out and err, and checks its exit code.
expect_exit() {
  expected_code=$1
  shift
  code=0
  "$@" > out 2> err || code=$?
  if [ "$code" != "$expected_code" ]; then
    echo "$*: expected exit code $expected_code, but got $code: $(cat err)"
    exit 1
  fi
}

expect_text() {
  grep -qF -- "$2" "$1" || { echo "expected '$2' in $1, but got: $(cat "$1")"; exit 1; }
}

cat > log.csv <<'END'
time,product,event,quantity
2027-01-09 10:00,wings,cook,2
2027-01-09 10:30,wings,sale,3
END
expect_exit 0 "$PROGRAM" log.csv --hold 1h
expect_text out '2 cooked + 1 inferred = 3 sold + 0 discarded + 0 remaining'

expect_exit 1 "$PROGRAM" - < log.csv
expect_text err 'no holding time'

expect_exit 2 "$PROGRAM" missing
expect_text err 'no such file or folder'

expect_exit 3 sh -c '"$PROGRAM" log.csv --hold 1h > /dev/full'
expect_text err 'the output is incomplete'

expect_exit 3 sh -c '"$PROGRAM" log.csv --hold 1m --receipts > /dev/full'
expect_text err 'the output is incomplete'

expect_exit 0 "$PROGRAM" --help
expect_text out usage
