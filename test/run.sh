#!/bin/sh
# Tests the output and exit codes of the built program, $PROGRAM. It runs in an empty folder.
set -eu

# Runs a command, saves what it prints in the files out and err, and checks its exit code.
expect_exit() {
  expected_code=$1
  shift
  code=0
  "$@" > out 2> err || code=$?
  if [ "$code" != "$expected_code" ]; then
    echo "$*: expected exit code $expected_code, but got $code: $(cat err)"
    exit 1
  fi
}

expect_text() {
  grep -qF -- "$2" "$1" || { echo "expected '$2' in $1, but got: $(cat "$1")"; exit 1; }
}

# set r1, 1; faa r2, [9], r1; halt r2
printf '\1\1\0\0\1\0\0\0\25\2\1\0\11\0\0\0\0\0\0\2\0\0\0\0' > in
expect_exit 0 "$PROGRAM" run in --cores 256
expect_text out 'words 8-15:  0  256  0'
expect_text out 'Speedup from merging: 25.29'

expect_exit 2 "$PROGRAM" run missing
expect_text err 'no such file or folder'

expect_exit 0 "$PROGRAM" --help
expect_text out usage

# However the source is given, and whichever name --out has for it, it's left alone. Any other file
# is replaced, even one that has the same text.
by_name() { "$PROGRAM" assemble "$1" -o "$2"; }
redirected() { "$PROGRAM" assemble - -o "$2" < "$1"; }
open_to_write_too() { "$PROGRAM" assemble - -o "$2" <> "$1"; }
as_a_device() { "$PROGRAM" assemble /dev/stdin -o "$2" < "$1"; }

echo 'halt 7' > source
ln source hard_link
ln -s source soft_link
for assemble in by_name redirected open_to_write_too as_a_device; do
  for input in source hard_link soft_link; do
    for output in source ./source "$PWD/source" hard_link soft_link; do
      expect_exit 2 $assemble $input "$output"
      expect_text err '--out is the source file'
      expect_text "$output" 'halt 7'
    done

    cp source twin
    expect_exit 0 $assemble $input twin
    printf '\0\0\0\0\7\0\0\0' | cmp - twin
  done
done

# Nor is standard output written if it's the source.
appended() { "$@" >> "$output"; }
written_over() { "$@" 1<> "$output"; }

output=source
for print in appended written_over; do
  expect_exit 2 $print "$PROGRAM" assemble source
  expect_text err 'standard output is the source file'
  echo 'halt 7' | cmp - source
done

# Whatever is wrong with a path, the exit code says whether it was the input or the output.
ln -s loop loop
for bad in loop . missing/file source/file "$(printf '%0300d' 0)"; do
  expect_exit 2 "$PROGRAM" run $bad
  expect_exit 2 "$PROGRAM" profile $bad
  expect_exit 2 by_name $bad twin
  expect_exit 3 by_name source $bad
  expect_exit 3 redirected source $bad
done
