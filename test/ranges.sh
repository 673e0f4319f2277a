#!/bin/sh
# Puts 200,000 clients into 5,000 zones, each a range of postal codes, and compares with awk's answers.
# Each query takes a second or two, or minutes if it tries every client with every zone.
set -eu
export LC_ALL=C

# Every code has six digits, so the codes are in the same order as text and as numbers.
awk 'BEGIN {
  print "name,postal" > "clients.csv"
  for (i = 0; i < 200000; i++) {
    code = i * 7919 % 100000
    print "c" i "," 100020 + code > "clients.csv"
    print "c" i ",z" int(code / 20)
  }

  print "zone,low,high" > "zones.csv"
  for (i = 0; i < 5000; i++) {
    zone = i * 1237 % 5000
    low = 100020 + zone * 20
    print "z" zone "," low "," low + 19 > "zones.csv"
  }
}' | sort -t, -k1,1 > expected

expect_rows() {
  timeout 30 "$PROGRAM" store run q "select name, zone from $1" 2> bill | tail -n +2 |
    cmp -s - expected || { echo "too slow, or the wrong rows: $1"; exit 1; }
}

"$PROGRAM" store add clients clients.csv --number postal
"$PROGRAM" store add zones zones.csv --number low,high

# The second time, it's printed from its journal.
within='low <= postal and postal <= high'
expect_rows "clients join zones on $within"
expect_rows "clients join zones on $within"
