#!/bin/sh
# Runs the built program, $PROGRAM, on a ring of 5,000 stretches that are all closed to buses, so
# that each one needs a search.
set -eu

ring() {
  echo road,from,to,minutes,closed_to
  awk -v minutes="$1" \
    'BEGIN { for (n = 0; n < 5000; n++) print "1,P" n ",P" (n + 1) % 5000 "," minutes ",bus" }'
}

cat > day.json <<END
{"vehicle": "car", "start": "P0", "leave": "10:00", "lodging": "P3", "arrive_by": "18:00",
 "sunrise": "11:10", "sunset": "15:55", "sights": []}
END

ring 1 > roads.csv
"$PROGRAM" roads.csv day.json > out
grep -q '^10:03        At the lodging in P3' out

# If the stretches take no time, all the others lead round the first, and the message names each.
ring 0 > roads.csv
code=0
"$PROGRAM" roads.csv day.json > out 2> err || code=$?
test "$code" = 2
test ! -s out
overlap="this closed stretch may overlap other rows of road 1"
echo "daylight: roads.csv: line 2: $overlap (lines $(seq -s ', ' 3 5001))" | diff - err
