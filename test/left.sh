#!/bin/sh
# Left-joins 200,000 clients to two insurers with the built program, and compares with awk's answers.
set -eu
export LC_ALL=C
. "$(dirname "$0")/helpers.sh"

# Acme declines every third client, and Brio every fourth. Neither covers the trade j19.
awk 'BEGIN {
  print "name,postal,trade" > "clients.csv"
  print "insurer,postal,trade,premium" > "rates.csv"
  for (i = 0; i < 200000; i++) {
    key = "p" int(i / 20) ",j" (i % 20)
    acme = i % 3 && i % 20 < 19 ? i : ""
    brio = i % 4 && i % 20 < 19 ? i ".50" : ""
    print "c" i "," key > "clients.csv"
    if (acme != "") print "Acme," key "," acme > "rates.csv"
    if (brio != "") print "Brio," key "," brio > "rates.csv"
    print "c" i "," acme "," brio
  }
}' | sort -t, -k1,1 > quotes

acme="left join rates a on a.insurer = 'Acme' and a.postal = c.postal and a.trade = c.trade"
brio="left join rates b on b.insurer = 'Brio' and b.postal = c.postal and b.trade = c.trade"
"$PROGRAM" store add clients clients.csv
for lookup in insurer,postal,trade ''; do
  "$PROGRAM" store add rates rates.csv --lookup "$lookup" --batch 500 --number premium --replace
  cp quotes expected
  expect_rows "select name, a.premium, b.premium from clients c $acme $brio"

  awk -F, '{ print $1 "," ($2 == "" ? $3 : "") }' quotes > expected
  expect_rows "select name, b.premium from clients c $acme $brio and a.premium is null"
done

# Each of these would take billions of steps if it went through the pairs that share a trade.
by_trade='select name from clients c left join rates r on r.trade = c.trade'
awk -F, 'substr($1, 2) % 20 == 19 { print $1 }' quotes > expected
expect_rows "$by_trade where premium is null"
cut -d, -f1 quotes > expected
expect_rows "$by_trade and name is null"

# A run that stops halfway lists just the clients that Acme has been asked about.
"$PROGRAM" store add rates rates.csv --lookup insurer,postal,trade --batch 500 --charge 1 --replace
code=0
"$PROGRAM" store run q "select name, premium from clients c $acme" --limit 200 > rows 2> bill || code=$?
[ $code = 4 ]
tail -n +2 clients.csv | sort -t, -k2,2 -k3,3 | sed -n '1,100000p' > asked
awk -F, 'NR == FNR { asked[$1]; next } $1 in asked { print $1 "," $2 }' asked quotes > expected
tail -n +2 rows | cmp - expected
