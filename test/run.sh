#!/bin/sh
# Tests the output and exit codes of the built program, $PROGRAM. It runs in an empty folder.
set -eu

# Runs a command, saves what it prints in the files out and err, and checks its exit code.
expect_exit() {
  expected_code=$1
  shift
  code=0
  "$@" > out 2> err || code=$?
  if [ "$code" != "$expected_code" ]; then
    echo "$*: expected exit code $expected_code, but got $code: $(cat err)"
    exit 1
  fi
}

expect_text() {
  grep -qF -- "$2" "$1" || { echo "expected '$2' in $1, but got: $(cat "$1")"; exit 1; }
}

cat > history <<END
deposit shale to 0
deposit limestone 10 thick
END

expect_exit 0 "$PROGRAM" at history 0 0 5
expect_text out limestone

expect_exit 2 "$PROGRAM" at missing 0 0 5
expect_text err 'no such file or folder'

# A report that was lost mustn't look like a check that passed. Not every system has /dev/full.
if [ -c /dev/full ]; then
  printf 'core A at 0 0 10\n0 10 limestone\n' > cores
  expect_exit 2 sh -c '"$PROGRAM" check history cores > /dev/full'
  expect_text err 'the output is incomplete'
fi

expect_exit 0 "$PROGRAM" --help
expect_text out usage
