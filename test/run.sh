#!/bin/sh
# Checks the built program's exit codes, and how it treats real files, links, pipes and devices.
. "$(dirname "$0")/helpers.sh"

# set r1, 1; faa r2, [9], r1; halt r2
printf '\1\1\0\0\1\0\0\0\25\2\1\0\11\0\0\0\0\0\0\2\0\0\0\0' > in
expect_exit 0 combnet run in --cores 256
expect_matches 2 out 'words 8-15:  0  256  0'
expect_matches 1 out 'Speedup from merging: 25\.29'

expect_exit 2 combnet run missing
expect_matches 1 err 'no such file or folder'

expect_exit 0 combnet --help
expect_matches 1 out usage

# However the source is given, and whichever name the output has for it, it's left alone. So is any
# other text that --out names, and a byte program is replaced.
by_name() { from=$1; shift; combnet assemble "$from" "$@"; }
redirected() { from=$1; shift; combnet assemble - "$@" < "$from"; }
open_to_write_too() { from=$1; shift; combnet assemble - "$@" <> "$from"; }
as_a_device() { from=$1; shift; combnet assemble /dev/stdin "$@" < "$from"; }
piped() { from=$1; shift; cat "$from" | combnet assemble - "$@"; }

appended_to() { to=$1; shift; "$@" >> "$to"; }
written_over() { to=$1; shift; "$@" 1<> "$to"; }

# Checks that a command is refused with a message, and that no text has changed.
expect_refusal() {
  message=$1
  shift
  expect_exit 2 "$@"
  expect_matches 1 err "$message"
  [ ! -s out ]
  for file in source hard_link soft_link twin twin_link; do echo 'halt 7' | cmp - $file; done
}

expect_bytes() { printf '\0\0\0\0\7\0\0\0' | cmp - "$1"; }

echo 'halt 7' > source
ln source hard_link
ln -s source soft_link
cp source twin
ln -s twin twin_link
for input in source hard_link soft_link; do
  for output in source ./source "$PWD/source" hard_link soft_link; do
    expect_refusal '--out holds text' piped $input -o "$output"
    for assemble in by_name redirected open_to_write_too as_a_device; do
      expect_refusal '--out is the source file' $assemble $input -o "$output"
      for print in appended_to written_over; do
        expect_refusal 'standard output is the source file' $print "$output" $assemble $input
      done
    done
  done

  for assemble in by_name redirected open_to_write_too as_a_device piped; do
    for output in twin twin_link; do
      expect_refusal '--out holds text' $assemble $input -o $output
    done

    cp in bytes
    expect_exit 0 $assemble $input -o bytes
    expect_bytes bytes
    expect_exit 0 $assemble $input
    expect_bytes out
  done
done

# Devices and pipes are written, and never read.
expect_exit 0 by_name source -o /dev/null
expect_exit 0 by_name source -o /dev/stdout
expect_bytes out
mkfifo pipe
timeout 20 cat pipe > from_pipe &
expect_exit 0 timeout 20 "$PROGRAM" assemble source -o pipe
wait $!
expect_bytes from_pipe

# Whatever is wrong with a path, the exit code says whether it was the input or the output.
ln -s loop loop
for bad in loop . missing/file source/file "$(printf '%0300d' 0)"; do
  expect_exit 2 combnet run $bad
  expect_exit 2 combnet profile $bad
  expect_exit 2 by_name $bad -o bytes
  expect_exit 3 by_name source -o $bad
  expect_exit 3 redirected source -o $bad
done
