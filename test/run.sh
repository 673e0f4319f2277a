#!/bin/sh
# Tests the output and exit codes of the built program, $PROGRAM. It runs in an empty folder.
set -eu

# Runs a command, saves what it prints in the files out and err, and checks its exit code.
expect_exit() {
  expected_code=$1
  shift
  code=0
  "$@" > out 2> err || code=$?
  if [ "$code" != "$expected_code" ]; then
    echo "$*: expected exit code $expected_code, but got $code: $(cat err)"
    exit 1
  fi
}

expect_text() {
  grep -qF -- "$2" "$1" || { echo "expected '$2' in $1, but got: $(cat "$1")"; exit 1; }
}

printf 'town,postal\nAlton,0101\n' > towns.csv
expect_exit 0 "$PROGRAM" store add towns towns.csv --lookup town
expect_exit 0 "$PROGRAM" store sources
expect_text out 'towns: 1 row'

expect_exit 2 "$PROGRAM" store add other missing.csv
expect_text err 'no such file or folder'

printf 'town\n\377\n' > latin.csv
for file in . latin.csv towns.csv/x; do expect_exit 2 "$PROGRAM" store add other $file; done
expect_exit 2 "$PROGRAM" store explain - < .

# Neither the rows nor the bill can be lost to a full disk without a failure.
expect_exit 0 "$PROGRAM" store run q "select postal from towns where town = 'Alton'"
expect_exit 3 sh -c '"$PROGRAM" store run q > /dev/full'
expect_exit 3 sh -c '"$PROGRAM" store run q 2> /dev/full'

expect_exit 0 "$PROGRAM" --help
expect_text out usage
