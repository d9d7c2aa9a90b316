#!/bin/sh
# Tests the output and exit codes of the built program, $PROGRAM. It runs in an empty folder.
set -eu

# Runs a command, saves what it prints in the files out and err, and checks its exit code.
expect_exit() {
  expected_code=$1
  shift
  code=0
  "$@" > out 2> err || code=$?
  if [ "$code" != "$expected_code" ]; then
    echo "$*: expected exit code $expected_code, but got $code: $(cat err)"
    exit 1
  fi
}

expect_text() {
  grep -qF -- "$2" "$1" || { echo "expected '$2' in $1, but got: $(cat "$1")"; exit 1; }
}

cp -R "$(dirname "$0")/../example" diary
python3 diary/make_readings.py
expect_exit 0 "$PROGRAM" diary

# The made-up readings have a stump at each of these places, and nowhere else.
[ "$(grep -o 'about [0-9]* m' out | tr '\n' ,)" = 'about 70 m,about 205 m,' ]
[ "$(grep -c 'left out' out)" = 0 ]
expect_text out 'P2 + P3'
sed -n '/^TOO HEAVY/,$p' out > heavy
expect_text heavy P4
expect_text heavy C4

# A load takes 11m43s on the first trail, 16m10s on the second and 8m30s on the third.
times=$(sed -n '/^PLAN/,$p' out | grep -o '[0-9][0-9]:[0-9][0-9]' | tr '\n' ' ')
[ "$times" = '08:00 08:12 08:24 08:36 08:53 09:10 09:19 ' ]

# A recording can't be a named pipe or a folder.
mkfifo diary/readings/pipe
expect_exit 2 "$PROGRAM" diary
expect_text err "it's a pipe"
rm diary/readings/pipe
mkdir diary/readings/folder
expect_exit 2 "$PROGRAM" diary
expect_text err "it's a folder"

expect_exit 2 "$PROGRAM" missing
expect_text err 'no such file or folder'

expect_exit 0 "$PROGRAM" --help
expect_text out usage
