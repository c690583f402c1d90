#!/bin/sh
# Tests the output and exit codes of the built program, $PROGRAM. It runs in an empty folder.
set -eu

# Runs a command, saves what it prints in the files out and err, and checks its exit code.
expect_exit() {
  expected_code=$1
  shift
  code=0
  "$@" > out 2> err || code=$?
  if [ "$code" != "$expected_code" ]; then
    echo "$*: expected exit code $expected_code, but got $code: $(cat err)"
    exit 1
  fi
}

expect_text() {
  grep -qF -- "$2" "$1" || { echo "expected '$2' in $1, but got: $(tail "$1")"; exit 1; }
}

printf '16 partners balance and swing\n16 hey\n16 chain\n16 chain\n' > stuck
printf '32 circle left\n32 pass through\n' > sound

expect_exit 0 "$PROGRAM" sound
expect_text out 'everyone progresses'

expect_exit 1 "$PROGRAM" stuck
expect_text out 'fails to progress'

expect_exit 2 "$PROGRAM" missing
expect_text err 'no such file or folder'
