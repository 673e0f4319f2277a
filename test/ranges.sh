#!/bin/sh
# Puts 200,000 clients into 5,000 zones, each a range of postal codes, and compares with awk's answers.
# Each query takes a second or two, or minutes if it tries every client with every zone.
set -eu
export LC_ALL=C
. "$(dirname "$0")/helpers.sh"
time_limit=30

# A column's numbers are all of one length, so they're in the same order as text. Each zone is also
# one square of a grid, by age and by cover.
awk -v OFS=, 'BEGIN {
  print "name,postal,trade,age,cover,year" > "clients.csv"
  for (i = 0; i < 200000; i++) {
    code = i * 7919 % 100000
    zone = int(code / 20)
    age = 100 + zone % 50 * 2 + i % 2
    cover = 100 + int(zone / 50) * 3 + i % 3
    print "c" i, 100020 + code, "j" zone % 2, age, cover, 2020 + i % 7 > "clients.csv"
    print "c" i, "z" zone
  }

  print "zone,low,high,below,above,trade,sector,young,old,least,most,since" > "zones.csv"
  for (i = 0; i < 5000; i++) {
    zone = i * 1237 % 5000
    low = 100020 + zone * 20
    young = 100 + zone % 50 * 2
    least = 100 + int(zone / 50) * 3
    print "z" zone, low, low + 19, low - 1, low + 20, "j" zone % 2, (zone < 2 ? "x" : "j" zone % 2),
      young, young + 1, least, least + 2, 1000 + i % 997 > "zones.csv"
  }
}' | sort -t, -k1,1 > zoned

expect_join() {
  expect_rows "select name, zone from $1"
}

expect_either_way() {
  expect_join "clients c $1 zones z on $2"
  expect_join "zones z $1 clients c on $2"
}

within='low <= postal and postal <= high'
try_each_comparison() {
  expect_either_way join "$within"
  expect_either_way 'left join' 'postal > below and postal < above'
  expect_either_way join 'z.trade = c.trade and postal >= low and above > postal'
}

cp zoned expected
"$PROGRAM" store add clients clients.csv
"$PROGRAM" store add zones zones.csv
try_each_comparison

numbers=low,high,below,above,young,old,least,most,since
"$PROGRAM" store add clients clients.csv --number postal,age,cover,year --replace
"$PROGRAM" store add zones zones.csv --number $numbers --replace
try_each_comparison

# The second time, it's printed from its journal.
expect_rows_and_keep "select name, zone from clients join zones on $within"
expect_join "clients join zones on $within"

# No one comparison, or pair of them, can be relied on to rule out most zones.
expect_either_way join "since <= year and $within"
expect_either_way join 'young <= age and age <= old and least <= cover and cover <= most'

# By way of the =, this compares each client's trade with each zone's sector.
awk -F, '{ print $1 ",z" substr($2, 2) % 2 }' zoned > expected
expect_join 'clients c join zones z on z.trade = c.trade and z.trade != sector'

# Most clients are above thousands of zones, and the first that's found has to be enough.
sed -n 's/,z0$/,/p' zoned > expected
expect_join 'clients left join zones on high < postal where zone is null'

# One band overlaps all the others, and thousands are empty or have a blank end.
awk -F, -v OFS=, 'BEGIN { print "all", 100000, 999999 }
  NR > 1 { print $1, $2, $3; print "empty", $3, $2; print "open", $2, ""; print "open", "", $3 }
' zones.csv | { echo zone,low,high; cat; } > odd.csv
"$PROGRAM" store add zones odd.csv --number low,high --replace
awk -F, '{ print $1 ",all"; print }' zoned > expected
expect_either_way join "$within"
