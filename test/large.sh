#!/bin/sh
# Runs the built program on a very large cemetery, on one with many misspelled graves, and on one
# very crowded grave, first as it lies and then with its urns sharing a level and being lifted.
set -eu

cat > rules.csv <<END
rule,value
coffin_height_cm,60
coffin_cover_cm,90
ashes_height_cm,30
ashes_cover_cm,45
rest_years,20
ashes_during_rest,yes
END

expect_totals() {
  "$PROGRAM" graves.csv burials.csv --rules rules.csv --date 2027-03-01 > out
  [ "$(tail -n 1 out)" = "$1" ] || { echo "expected '$1', but got '$(tail -n 1 out)'"; exit 1; }
}

awk 'BEGIN {
  print "grave,dug_depth_cm,tenure_start,tenure_end" > "graves.csv"
  print "grave,kind,date,depth_cm" > "burials.csv"
  for (i = 0; i < 500000; i++) {
    print "G" i ",300,1950-01-01," (i % 4 == 0 ? "2020-01-01" : "perpetual") > "graves.csv"
    print "G" i ",coffin,1960-01-01," (i % 4 == 1 ? "" : "300") > "burials.csv"
    print "G" i ",coffin," (i % 4 == 2 ? "2015" : "1990") "-01-01,240" > "burials.csv"
  }
}'
expect_totals '500,000 graves (coffin or ashes: 125,000, coffin only: 0, ashes only: 125,000, neither: 125,000, needs review: 125,000)'
[ "$(grep -cFx '  Later   a coffin can be promised from 2035-01-01' out)" = 125000 ]

awk 'BEGIN {
  print "grave,dug_depth_cm,tenure_start,tenure_end" > "graves.csv"
  print "grave,kind,date,depth_cm" > "burials.csv"
  for (i = 0; i < 200000; i++) {
    print "G" i ",300,1950-01-01,perpetual" > "graves.csv"
    print (i % 2 == 0 ? "g-0" : "H") i ",coffin,2026-01-01,300" > "burials.csv"
  }
}'
expect_totals '400,000 graves (coffin or ashes: 100,000, coffin only: 0, ashes only: 0, neither: 0, needs review: 300,000)'

awk 'BEGIN {
  print "grave,dug_depth_cm,tenure_start,tenure_end" > "graves.csv"
  print "garden,300,1950-01-01,perpetual\nmuddle,300,1950-01-01,perpetual" > "graves.csv"
  print "grave,kind,date,depth_cm" > "burials.csv"
  for (i = 0; i < 100000; i++) {
    print "garden,ashes,1990-01-01,120\nmuddle,coffin,1990-01-01,300" > "burials.csv"
  }
}'
expect_totals '2 graves (coffin or ashes: 0, coffin only: 0, ashes only: 1, neither: 0, needs review: 1)'

printf 'urns_per_level,100001\nlift_urns,yes\n' >> rules.csv
expect_totals '2 graves (coffin or ashes: 1, coffin only: 0, ashes only: 0, neither: 0, needs review: 1)'
grep -qFx '  Coffin  yes, at a depth of 150 to 300 cm, after lifting 100,000 urns' out
grep -qFx '  Ashes   yes, at a depth of 75 to 90 cm, or at 120 cm beside 100,000 urns' out
[ "$(grep -c '^  Lift    ' out)" = 100000 ]
