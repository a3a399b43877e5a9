#!/bin/sh
# Tests the output and exit codes of the built program, $PROGRAM. It runs in an empty folder.
set -eu

# Runs a command, saves what it prints in the files out and err, and checks its exit code.
expect_exit() {
  expected_code=$1
  shift
  code=0
  "$@" > out 2> err || code=$?
  if [ "$code" != "$expected_code" ]; then
    echo "$*: expected exit code $expected_code, but got $code: $(cat err)"
    exit 1
  fi
}

expect_text() {
  grep -qF -- "$2" "$1" || { echo "expected '$2' in $1, but got: $(cat "$1")"; exit 1; }
}

census() { "$PROGRAM" --data 4 --spare 2 --pages 2 --markers markers "$@"; }

printf 'header 48 44 52\nwear 57 57\n' > markers
printf 'HDRH..DR....WW..........' > dump
cat > expected <<'END'
block 0 at 0x0: 2 markers
  header 2: 0x0 0x3
block 1 at 0xc: 1 marker
  wear 1: 0xc
total: 3 markers in 2 blocks
  header 2
  wear 1
END
expect_exit 0 census dump
diff expected out

# A pipe that pauses in the middle of a marker.
(head -c 5 dump; sleep 0.2; tail -c +6 dump) | census - > out
diff expected out

# A named pipe's time changes as it's written to, but that isn't a dump that has changed.
mkfifo pipe
(head -c 5 dump; sleep 0.2; tail -c +6 dump) > pipe &
expect_exit 0 census pipe
diff expected out

# A reader that fails, a device with nothing in it, and a file that's been read to its end.
expect_empty() {
  expect_exit 2 census "$1"
  test ! -s out
  expect_text err empty
}
false | expect_empty -
expect_empty /dev/null
(cat > /dev/null; expect_empty -) < dump

expect_exit 2 census missing
expect_text err 'no such file or folder'

# A folder opens, and then can't be read. There mustn't be any totals.
expect_exit 2 census .
test ! -s out

code=0
census dump > /dev/full 2> err || code=$?
test "$code" = 3
expect_text err 'the output is incomplete'

# The same, while several cores are reading a file.
head -c 24000000 /dev/zero > large
code=0
census large > /dev/full 2> err || code=$?
test "$code" = 3
expect_text err 'the output is incomplete'

expect_exit 0 "$PROGRAM" --help
expect_text out usage
