#!/bin/sh
# Tests the output and exit codes of the built program, $PROGRAM. It runs in an empty folder.
set -eu

# Runs a command, saves what it prints in the files out and err, and checks its exit code.
expect_exit() {
  expected_code=$1
  shift
  code=0
  "$@" > out 2> err || code=$?
  if [ "$code" != "$expected_code" ]; then
    echo "$*: expected exit code $expected_code, but got $code: $(cat err)"
    exit 1
  fi
}

expect_text() {
  grep -qF -- "$2" "$1" || { echo "expected '$2' in $1, but got: $(cat "$1")"; exit 1; }
}

printf 'story a 1:00\nstory b 0:30 optional\nend at 1:10\n' > plan
expect_exit 0 "$PROGRAM" six new plan
expect_exit 0 "$PROGRAM" six show
expect_text out 'to end: 0:20 over; cut b to be 0:10 under'

expect_exit 3 "$PROGRAM" ten show
expect_text err 'no show'

expect_exit 0 "$PROGRAM" --help
expect_text out usage
expect_text out 'retime SLUG LENGTH'

# By the real clock, a show that's under is held until its end.
printf 'story a 0:01 intro 0:01\nend at 0:03\n' > short
expect_exit 0 "$PROGRAM" flash new short
began=$(date +%s)
expect_exit 0 "$PROGRAM" flash play
[ $(($(date +%s) - began)) -ge 3 ]
expect_text out 'TAKE end'
expect_exit 1 "$PROGRAM" flash drop a
expect_text err 'too late'
