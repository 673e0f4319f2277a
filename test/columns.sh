#!/bin/sh
# Joins 200,000 clients by 20 trades to 100,000 products, and compares two of the products' columns.
# Each query takes under a second, or minutes if it compares them again for each client.
set -eu
export LC_ALL=C
. "$(dirname "$0")/helpers.sh"
time_limit=20

awk 'BEGIN { print "name,trade"; for (i = 0; i < 200000; i++) print "c" i "," 50 + i % 20 }' > clients.csv
awk 'BEGIN { for (i = 0; i < 200000; i++) print "c" i ",p" i % 20 }' | sort -t, -k1,1 > expected
"$PROGRAM" store add clients clients.csv

# `premium` is $2 above `was` in one product of each trade, which passes, and $3 above it in the rest.
try_comparison() {
  awk -v passing="$2" -v failing="$3" 'BEGIN {
    print "trade,product,premium,was"
    for (i = 0; i < 100000; i++) {
      was = 50 + i % 20
      print was ",p" i "," was + (i < 20 ? passing : failing) "," was
    }
  }' > products.csv
  for numbers in premium,was ''; do
    "$PROGRAM" store add products products.csv --lookup trade --batch 20 --number "$numbers" --replace
    expect_rows "select name, product from clients c join products p on p.trade = c.trade where premium $1 was"
    expect_rows "select name, product from clients c left join products p on p.trade = c.trade and premium $1 was"
  done
}

try_comparison '=' 0 1
try_comparison '!=' 1 0
try_comparison '<' -1 0
try_comparison '<=' 0 1
try_comparison '>' 1 0
try_comparison '>=' 0 -1
