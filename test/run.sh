#!/bin/sh
# Tests the output and exit codes of the built program, $PROGRAM. It runs in an empty folder.
set -eu

# Runs a command, saves what it prints in the files out and err, and checks its exit code.
expect_exit() {
  expected_code=$1
  shift
  code=0
  "$@" > out 2> err || code=$?
  if [ "$code" != "$expected_code" ]; then
    echo "$*: expected exit code $expected_code, but got $code: $(cat err)"
    exit 1
  fi
}

expect_text() {
  grep -qF -- "$2" "$1" || { echo "expected '$2' in $1, but got: $(cat "$1")"; exit 1; }
}

printf '%s\n' 0,0 100,0.01 200,0.02 300,0.03 400,0.04 500,0.05 500,1 > in
expect_exit 0 "$PROGRAM" in --area 2 --length 50
expect_text out 'Modulus            250.0 GPa'

head -n 4 in | expect_exit 1 "$PROGRAM" - --area 2 --length 50
expect_text out 'Results withheld'

expect_exit 2 "$PROGRAM" missing --area 2 --length 50
expect_text err 'no such file or folder'

expect_exit 0 "$PROGRAM" --help
expect_text out usage

if [ -w /dev/full ]; then
  expect_exit 3 sh -c '"$PROGRAM" in --area 2 --length 50 > /dev/full'
  expect_text err 'the output is incomplete'
fi
