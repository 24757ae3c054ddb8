#!/bin/sh
set -eu
# Tests the output and exit codes of the built program, $PROGRAM. It runs in an empty folder.

# Runs a command, saves what it prints in the files out and err, and checks its exit code.
expect_exit() {
  expected_code=$1
  shift
  code=0
  "$@" > out 2> err || code=$?
  if [ "$code" != "$expected_code" ]; then
    echo "$*: expected exit code $expected_code, but got $code: $(cat err)"
    exit 1
  fi
}

expect_text() {
  grep -qF -- "$2" "$1" || { echo "expected '$2' in $1, but got: $(cat "$1")"; exit 1; }
}

cat > plan <<END
fleet 2
promise 1 on road
target 99%
station road bays 1 time 10d
station shop bays 1 time 1d
route road -> shop 1
route shop -> road 1
END
expect_exit 0 "$PROGRAM" plan
expect_text out 'Chance of falling short: 0.9010%'

sed 's/shop 1$/shop 0.9/' plan > leaky
expect_exit 1 "$PROGRAM" leaky
expect_text err 'the shares leaving road total 90%, not 100%'

expect_exit 2 "$PROGRAM" missing
expect_text err 'no such file or folder'

if [ -w /dev/full ]; then
  expect_exit 3 sh -c '"$PROGRAM" plan > /dev/full'
  expect_text err 'the output is incomplete'
fi

expect_exit 0 "$PROGRAM" --help
expect_text out usage
