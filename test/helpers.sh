# What the scripts here share. Each runs in an empty folder, with the built program in $PROGRAM.
set -eu

# Runs the program, and ends it if it takes over two minutes.
combnet() { timeout 120 "$PROGRAM" "$@"; }

# expect_exit CODE COMMAND...
# Runs a command, saves what it prints in the files out and err, and checks its exit code.
expect_exit() {
  expected_code=$1
  shift
  code=0
  "$@" > out 2> err || code=$?
  [ "$code" = "$expected_code" ] || fail "$*: expected exit code $expected_code, but got $code" err
}

# expect_matches COUNT FILE PATTERN
# Checks how many of a file's lines match. A line that both runs print counts twice.
expect_matches() {
  [ "$(grep -cE -- "$3" "$2")" = "$1" ] || fail "expected $1 lines of $2 to match '$3'" "$2"
}

# Checks that the file out has each of the lines on standard input, however they're spaced.
expect_lines() {
  tr -s ' ' < out > squeezed
  while read -r line; do
    grep -qxF -- "$line" squeezed || fail "expected the line '$line'" out
  done
}

# fail MESSAGE FILE
# Ends the script with a message and the end of a file.
fail() {
  { echo "$1"; tail -20 "$2"; } >&2
  exit 1
}
