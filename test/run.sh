#!/bin/sh
# Tests the output and exit codes of the built program, $PROGRAM. It runs in an empty folder.
set -eu

# Runs a command, saves what it prints in the files out and err, and checks its exit code.
expect_exit() {
  expected_code=$1
  shift
  code=0
  "$@" > out 2> err || code=$?
  if [ "$code" != "$expected_code" ]; then
    echo "$*: expected exit code $expected_code, but got $code: $(cat err)"
    exit 1
  fi
}

expect_text() {
  grep -qF -- "$2" "$1" || { echo "expected '$2' in $1, but got: $(cat "$1")"; exit 1; }
}

printf 'timeline rate 24\nsource a rate 24 length 99\nV1 a at 2 for 48 from 0\n' > reel
expect_exit 0 "$PROGRAM" show reel
expect_text out '00:00:00:02      48  V1'

expect_exit 1 "$PROGRAM" check reel
expect_text out '00:00:00:00  black'

expect_exit 0 "$PROGRAM" check --brief 1 - < reel
expect_text out 'No faults in 50 frames.'

expect_exit 2 "$PROGRAM" show missing
expect_text err 'no such file or folder'

# An EDL is found from the timeline's folder, or from the current one for standard input.
mkdir r1 lists
echo '001 a V C 00:00:00:00 00:00:02:00 00:00:00:00 00:00:02:00' > 'lists/v 1.edl'
ln -s ../lists r1/linked
for name in '../lists/v 1.edl' './linked/v 1.edl' "$PWD/lists/v 1.edl"; do
  printf 'timeline rate 24\nsource a rate 24 length 99\nedl "%s"\n' "$name" > r1/reel
  for timeline in r1/reel "$PWD/r1/reel"; do
    expect_exit 0 "$PROGRAM" show "$timeline"
    expect_text out "$name:1"
  done
  (cd r1 && expect_exit 0 "$PROGRAM" check reel && expect_exit 0 "$PROGRAM" check - < reel)
done

printf 'timeline rate 24\nedl lists\n' > r1/reel
expect_exit 2 "$PROGRAM" check r1/reel
expect_text err "line 2: can't read lists: no such file or folder"
expect_exit 2 "$PROGRAM" check - < r1/reel
expect_text err "line 2: can't read lists: "

# A report that was lost mustn't look like one with no faults.
if [ -w /dev/full ]; then
  expect_exit 3 sh -c '"$PROGRAM" check --brief 1 reel > /dev/full'
  expect_text err 'the output is incomplete'
fi

expect_exit 0 "$PROGRAM" --help
expect_text out usage
