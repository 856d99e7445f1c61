#!/bin/sh
# Tests the output and exit codes of the built program, $PROGRAM. It runs in an empty folder.
set -eu

# Runs a command, saves what it prints in the files out and err, and checks its exit code.
expect_exit() {
  expected_code=$1
  shift
  code=0
  "$@" > out 2> err || code=$?
  if [ "$code" != "$expected_code" ]; then
    echo "$*: expected exit code $expected_code, but got $code: $(cat err)"
    exit 1
  fi
}

expect_text() {
  grep -qF -- "$2" "$1" || { echo "expected '$2' in $1, but got: $(cat "$1")"; exit 1; }
}

expect_exit 2 "$PROGRAM" station show
expect_text err 'no station'

expect_exit 0 "$PROGRAM" station init
expect_exit 0 "$PROGRAM" station add hits a b c
expect_exit 0 "$PROGRAM" station move c 1
expect_exit 1 "$PROGRAM" station retire z
expect_exit 0 "$PROGRAM" station show
printf 'hits\n  1. c\n  2. a\n  3. b\n' | diff - out

# A copy whose log was cut short isn't taken for the station as it was before.
for position in 1 2 3 1 2 3; do expect_exit 0 "$PROGRAM" station move a "$position"; done
cp -r station copy
log=$(ls -S copy/rotation.[01] | head -n 1)
truncate -s $(($(tr -d '\0' < "$log" | wc -c) - 60)) "$log"
expect_exit 2 "$PROGRAM" copy show
expect_text err 'damaged'

# One that's cut inside its checkpoint can't be used, whatever the count says.
expect_exit 0 "$PROGRAM" large init
expect_exit 0 "$PROGRAM" large add gold $(seq -f 'gold-song-number-%g' 5000)
truncate -s 100000 large/rotation.1
: > large/saved-count
for command in show init; do
  expect_exit 2 "$PROGRAM" large "$command"
  expect_text err 'the journal is damaged'
done

expect_exit 0 "$PROGRAM" --help
expect_text out usage
