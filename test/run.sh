#!/bin/sh
# Runs the built program, $PROGRAM, on the example. It starts in an empty folder.
set -eu

cp "$(dirname "$0")"/../example/*.csv .
convert() {
  "$PROGRAM" --sightings sightings.csv --ranges ranges.csv --out "$1" 2010.csv 2018.csv 2023.csv
}

convert results
test "$(wc -l < results/sightings.csv)" = "$(wc -l < sightings.csv)"

# The hidden place is in one file, which other users can't read.
test "$(grep -rl -e quarry -e US-NY-031 results)" = results/hidden-locations.csv
test "$(ls -l results/hidden-locations.csv | cut -c 1-10)" = -rw-------

# An empty folder will do, but not one that's in use.
mkdir empty
convert empty/
diff -r results empty
code=0
convert results || code=$?
test "$code" = 3

"$PROGRAM" --help | grep -q usage
