#!/bin/sh
# Runs the built program, $PROGRAM, with its real Python, on the example files.
set -eu
examples=$(dirname "$0")/../examples

exit_code() {
  code=0
  "$PROGRAM" "$@" 2> err || code=$?
  echo "$code" > code
}

"$PROGRAM" "$examples/roads.csv" "$examples/day.json" > out
diff "$examples/plan.txt" out

exit_code "$examples/roads.csv" missing.json
test "$(cat code)" = 2
grep -q 'no such file or folder' err

exit_code "$examples/roads.csv" "$examples/day.json" > /dev/full
test "$(cat code)" = 3
grep -q 'the output is incomplete' err
