#!/bin/sh
# Tests the output and exit codes of the built program, $PROGRAM. It runs in an empty folder.
set -eu
example=$(dirname "$0")/../example

# Runs the program, saves what it prints in the files out and err, and checks its exit code.
expect_exit() {
  expected_code=$1
  shift
  code=0
  "$PROGRAM" "$@" > out 2> err || code=$?
  if [ "$code" != "$expected_code" ]; then
    echo "$*: expected exit code $expected_code, but got $code: $(cat err)"
    exit 1
  fi
}

expect_exit 1 "$example/codebook.csv" "$example/labels.csv"
diff "$example/report.txt" out

grep -v confidential "$example/codebook.csv" > codebook.csv
expect_exit 0 codebook.csv "$example/labels.csv" --threshold 0.5

expect_exit 2 codebook.csv missing
grep -q 'no such file or folder' err

expect_exit 0 --help
grep -q usage out
grep -q -e '--same NAME=NAME' out

# A report that's lost mustn't look like a verdict.
if [ -w /dev/full ]; then
  code=0
  "$PROGRAM" codebook.csv "$example/labels.csv" > /dev/full 2> err || code=$?
  test "$code" = 3
fi

# The same goes for a pipe that nobody is reading any more.
mkfifo pipe
exec 3<> pipe 4> pipe 3<&-
code=0
"$PROGRAM" codebook.csv "$example/labels.csv" >&4 2> err || code=$?
test "$code" = 3 || { echo "a closed pipe: expected exit code 3, but got $code"; exit 1; }
