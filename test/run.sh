#!/bin/sh
# Tests the output and exit codes of the built program, $PROGRAM. It runs in an empty folder.
set -eu

# Runs a command, saves what it prints in the files out and err, and checks its exit code.
expect_exit() {
  expected_code=$1
  shift
  code=0
  "$@" > out 2> err || code=$?
  if [ "$code" != "$expected_code" ]; then
    echo "$*: expected exit code $expected_code, but got $code: $(cat err)"
    exit 1
  fi
}

expect_text() {
  grep -qF -- "$2" "$1" || { echo "expected '$2' in $1, but got: $(cat "$1")"; exit 1; }
}

printf 'outcome Won\nLead -> Lead: 2\nLead -> Won: 1\nLead -> Legal: 2\n' > in
expect_exit 0 "$PROGRAM" solve in
expect_text out 'Legal has no recorded exits'
expect_text out '33.33%   66.67%'

expect_exit 0 "$PROGRAM" solve in --csv --places 0
expect_text err 'Legal has no recorded exits'
cmp - out <<'END'
From,Won,(stuck),Visits,Cost,Cost per Won
Lead,33%,67%,2,0,0
Legal,0%,100%,1,0,-
END

echo 'Lead to Won' > bad
expect_exit 1 "$PROGRAM" solve bad
expect_text err 'line 1'

expect_exit 2 "$PROGRAM" solve missing
expect_text err 'no such file or folder'

if [ -w /dev/full ]; then
  expect_exit 3 sh -c '"$PROGRAM" solve in > /dev/full'
  expect_text err 'the output is incomplete'

  # A warning that's lost changes neither the exit code nor the table.
  expect_exit 0 sh -c '"$PROGRAM" solve in --csv --places 0 2> /dev/full'
  expect_text out 'Lead,33%,67%,2,0,0'
fi

expect_exit 0 "$PROGRAM" --help
expect_text out usage
