#!/bin/sh
# Tests the output and exit codes of the built program, $PROGRAM. It runs in an empty folder.
set -e
set -u

# Runs a command, saves what it prints in the files out and err, and checks its exit code.
expect_exit() {
  expected_code=$1
  shift
  code=0
  "$@" > out 2> err || code=$?
  if [ "$code" != "$expected_code" ]; then
    echo "$*: expected exit code $expected_code, but got $code: $(cat err)"
    exit 1
  fi
}

expect_text() {
  grep -qF -- "$2" "$1" || { echo "expected '$2' in $1, but got: $(cat "$1")"; exit 1; }
}

marina() {
  echo "pontoon A length 60m { pedestal P at $1 { socket S 16A } berth B at 0m cable 10m accepts 16A }"
}

marina 10m > near
expect_exit 0 "$PROGRAM" near
expect_text out 'socket: S (16A, pedestal P), 10m away, 0m to spare'

marina 11m | expect_exit 1 "$PROGRAM" -
expect_text out 'nearest miss: S (16A, pedestal P), 11m away, 1m too far'

marina 61m > overboard
expect_exit 2 "$PROGRAM" overboard
expect_text err 'overboard:1:38: P is at 61m, beyond the end of pontoon A'

# A report that's lost isn't a pass.
expect_exit 3 sh -c '"$PROGRAM" near > /dev/full'
expect_text err 'the report is incomplete'

expect_exit 3 sh -c '"$PROGRAM" --assign near > /dev/full'
expect_text err 'the layout is incomplete'

# --assign keeps a byte-order mark, and a comment that isn't UTF-8.
odd_bytes() {
  printf '\357\273\277# K\345re\r'
  marina 10m
}

odd_bytes > odd
expect_exit 0 "$PROGRAM" --assign odd
odd_bytes | LC_ALL=C sed 's/S 16A/& for B/' | cmp - out

expect_exit 2 "$PROGRAM" missing
expect_text err 'no such file or folder'

expect_exit 0 "$PROGRAM" --help
expect_text out usage
