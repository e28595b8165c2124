#!/bin/sh
# Runs the built program, $PROGRAM, with its real Python, on the example files.
set -eu
examples=$(dirname "$0")/../examples

exit_code() {
  code=0
  "$PROGRAM" "$@" 2> err || code=$?
  echo "$code" > code
}

"$PROGRAM" "$examples/roads.csv" "$examples/day.json" > out
diff "$examples/plan.txt" out

# README.md's example runs as it's shown.
shown() { sed -n "/^\`\`\`$1\$/,/^\`\`\`\$/p" "$examples/../README.md" | sed '1d;$d'; }
shown json > day.json
"$PROGRAM" "$examples/roads.csv" day.json > out
shown text | diff - out

exit_code "$examples/roads.csv" missing.json
test "$(cat code)" = 2
grep -q 'no such file or folder' err

exit_code "$examples/roads.csv" "$examples/day.json" > /dev/full
test "$(cat code)" = 3
grep -q 'the output is incomplete' err
