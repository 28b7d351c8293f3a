#!/bin/sh
# Converts a large forum: 300,000 sightings by 500 members, with ranges given county by county.
# SIGHTINGS sets another size.
set -eu
sightings=${SIGHTINGS:-300000}

# Each of five revisions splits 100 of the 1,000 species in two, by even and odd counties.
echo species,region,months > ranges.csv
for year in 0 1 2 3 4; do
  awk -v year=$year 'BEGIN {
    print "from,to"
    for (n = year * 100; n < year * 100 + 100; n++) {
      print "Bird " n ",Western " n "\nBird " n ",Eastern " n
      for (county = 0; county < 300; county++) {
        print (county % 2 ? "Western " : "Eastern ") n ",US-XX-" county ",all" >> "ranges.csv"
      }
    }
  }' > $year.csv
done

awk -v sightings="$sightings" 'BEGIN {
  print "id,member,species,subspecies,date,region,count,hidden,site"
  for (id = 0; id < sightings; id++) {
    is_hidden = id % 10 == 0
    printf "%d,Member %d,Bird %d,,2020-%02d-15,US-XX-%d,3,%s,%s\n", id, id % 500, id % 997,
      id % 12 + 1, id % 331, is_hidden ? "yes" : "no", is_hidden ? "Secret nest" : "Town park"
  }
}' > sightings.csv

"$PROGRAM" --sightings sightings.csv --ranges ranges.csv --out results [0-4].csv

awk -F, -v sightings="$sightings" 'NR > 1 {
  n = $1 % 997; county = $1 % 331
  if (n >= 500) expected = "Bird " n
  else if (county >= 300) expected = "Eastern " n " | Western " n
  else expected = (county % 2 ? "Western " : "Eastern ") n
  if ($1 != NR - 2 || $3 != expected || $5 != "Bird " n) { print "wrong: " $0; exit 1 }
  birds += $8
} END { if (NR - 1 != sightings || birds != 3 * sightings) exit 1 }' results/sightings.csv

test "$(ls results/members | wc -l)" = 500
test "$(grep -rl Secret results)" = results/hidden-locations.csv
test "$(grep -c Secret results/hidden-locations.csv)" = $(((sightings + 9) / 10))

# The forum adopts four revisions during 2020, but its members keep the old names.
printf 'revision,date\n0,2020-02-01\n1,2020-04-01\n2,2020-06-01\n3,2020-08-01\n' > adopted.csv
"$PROGRAM" --sightings sightings.csv --ranges ranges.csv --adopted adopted.csv \
  --out habits [0-4].csv
diff -r results habits

# --gaps lists every county that the ranges miss, apart from those of the hidden sightings.
"$PROGRAM" --sightings sightings.csv --ranges ranges.csv --out listed --gaps [0-4].csv > printed
diff -r results listed
awk -F, '$9 == "outside every range" {
  sub(/\|/, "or", $3)
  count[$3 "," ($10 == "yes" ? "a hidden location" : $11)]++
} END { for (gap in count) print count[gap] "," gap }' results/sightings.csv |
  LC_ALL=C sort -t, -k1,1nr -k2,2 -k3,3 |
  awk -F, '{ print "  " $2 " in " $3 ": " $1 ($1 == 1 ? " sighting" : " sightings") }' > gaps
test -s gaps
sed '1,/^Outside every range$/d' printed | cmp - gaps
