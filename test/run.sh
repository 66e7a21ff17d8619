#!/bin/sh
# Tests the output and exit codes of the built program, $PROGRAM. It runs in an empty folder.
set -eu

# Runs a command, saves what it prints in the files out and err, and checks its exit code.
expect_exit() {
  expected_code=$1
  shift
  code=0
  "$@" > out 2> err || code=$?
  if [ "$code" != "$expected_code" ]; then
    echo "$*: expected exit code $expected_code, but got $code: $(cat err)"
    exit 1
  fi
}

expect_text() {
  grep -qF -- "$2" "$1" || { echo "expected '$2' in $1, but got: $(cat "$1")"; exit 1; }
}

# set r1, 1; faa r2, [9], r1; halt r2
printf '\1\1\0\0\1\0\0\0\25\2\1\0\11\0\0\0\0\0\0\2\0\0\0\0' > in
expect_exit 0 "$PROGRAM" run in --cores 256
expect_text out 'words 8-15:  0  256  0'
expect_text out 'Speedup from merging: 25.29'

expect_exit 2 "$PROGRAM" run missing
expect_text err 'no such file or folder'

expect_exit 0 "$PROGRAM" --help
expect_text out usage

echo 'halt 7' > source
expect_exit 2 "$PROGRAM" assemble - -o source < source
expect_text source 'halt 7'
