#!/bin/sh
# Joins 200,000 clients by 20 trades to 100,000 products, and compares two of the products' columns.
# Each query takes under a second, or minutes if it compares them again for each client.
set -eu
export LC_ALL=C

awk 'BEGIN { print "name,trade"; for (i = 0; i < 200000; i++) print "c" i "," 50 + i % 20 }' > clients.csv
awk 'BEGIN { for (i = 0; i < 200000; i++) print "c" i ",p" i % 20 }' | sort -t, -k1,1 > expected
"$PROGRAM" store add clients clients.csv

expect_rows() {
  timeout 20 "$PROGRAM" store run q "select name, product from $1" 2> bill | tail -n +2 |
    cmp -s - expected || { echo "too slow, or the wrong rows: $1"; exit 1; }
  "$PROGRAM" store forget q
}

awk 'BEGIN {
  print "trade,product,premium,was"
  for (i = 0; i < 100000; i++) print 50 + i % 20 ",p" i "," (i < 20 ? 90 : 110) ",100"
}' > products.csv
"$PROGRAM" store add products products.csv --lookup trade --batch 20 --number premium,was
expect_rows "clients c join products p on p.trade = c.trade where premium < was"
expect_rows "clients c left join products p on p.trade = c.trade and premium < was"
