#!/bin/sh
# Tests the output and exit codes of the built program, $PROGRAM. It runs in an empty folder.
set -eu

# Runs a command, saves what it prints in the files out and err, and checks its exit code.
expect_exit() {
  expected_code=$1
  shift
  code=0
  "$@" > out 2> err || code=$?
  if [ "$code" != "$expected_code" ]; then
    echo "$*: expected exit code $expected_code, but got $code: $(cat err)"
    exit 1
  fi
}

expect_text() {
  grep -qF -- "$2" "$1" || { echo "expected '$2' in $1, but got: $(cat "$1")"; exit 1; }
}

cat > in <<'END'
fiscal-year-starts 07-01
rate 50% from 2026-07-01
rate 60% from 2027-07-01
year from 2027-01-01 to 2027-12-31
cost supplies Kits 36,500
END
expect_exit 0 "$PROGRAM" in
expect_text out '36,500.00  36,500.00  20,090.00  56,590.00'

echo 'cost supplies Kits lots' > bad
expect_exit 1 "$PROGRAM" in bad
expect_text err 'bad:1: expected an amount'

expect_exit 2 "$PROGRAM" missing
expect_text err 'no such file or folder'

expect_exit 0 "$PROGRAM" --help
expect_text out usage

# A report that was cut short mustn't pass for a whole one.
if [ -w /dev/full ]; then
  expect_exit 3 sh -c '"$PROGRAM" in > /dev/full'
  expect_text err 'the output is incomplete'
fi
