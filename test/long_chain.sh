#!/bin/sh
# A sighting's time has to grow with the number of revisions, and not with its square, even if it
# has a subspecies. This takes a few seconds, and would take minutes if it grew that fast.
set -eu

echo species,region,months > ranges.csv
for year in $(seq 1001 2000); do
  printf 'from,to\nBird %d,Western %d\nBird %d,Eastern %d\n' $year $year $year $year > $year.csv
done

awk 'BEGIN {
  print "id,member,species,subspecies,date,region,count,hidden"
  for (id = 0; id < 5000; id++) printf "%d,Ann,Bird %d,major,,,1,no\n", id, 1001 + id % 1000
}' > sightings.csv

timeout 30 "$PROGRAM" --sightings sightings.csv --ranges ranges.csv --out results [12]*.csv
test "$(grep -c ',Eastern \(.*\) | Western \1,yes,Bird \1,' results/sightings.csv)" = 5000

# With no date, a record may be on any of 1,001 lists, and that mustn't square the time either.
seq 1001 2000 | awk 'BEGIN { print "revision,date" } { print $1 "," $1 "-01-01" }' > adopted.csv
timeout 30 "$PROGRAM" --sightings sightings.csv --ranges ranges.csv --adopted adopted.csv \
  --out undated [12]*.csv
diff -r results undated
