#!/bin/sh
# Joins 20,000 clients to 200,000 rates with the built program, however the query lists its sources.
# Joining the two by their 20 trades alone would make 200 million pairs.
set -eu
export LC_ALL=C

awk 'BEGIN {
  print "name,town,trade"
  for (i = 0; i < 20000; i++) print "c" i ",t" (i * 7 % 10000) ",j" (i % 20)
}' > clients.csv
awk 'BEGIN { print "town,postal"; for (i = 0; i < 10000; i++) print "t" i ",p" i }' > towns.csv
awk 'BEGIN {
  print "postal,trade,premium"
  for (i = 0; i < 200000; i++) print "p" int(i / 20) ",j" (i % 20) "," i
}' > rates.csv
awk -F, 'NR > 1 { print $1 "," substr($2, 2) * 20 + substr($3, 2) }' clients.csv |
  sort -t, -k1,1 > expected

"$PROGRAM" store add clients clients.csv
"$PROGRAM" store add towns towns.csv --lookup town --batch 100 --charge 0.01
c='clients c' t='towns t' r='rates r'
for lookup in '' trade; do
  "$PROGRAM" store add rates rates.csv --lookup "$lookup" --replace
  for from in "$c, $t, $r" "$c, $r, $t" "$t, $c, $r" "$t, $r, $c" "$r, $c, $t" "$r, $t, $c"; do
    query="select name, premium from $from
      where t.town = c.town and r.postal = t.postal and r.trade = c.trade"
    "$PROGRAM" store explain "$query" | grep -q '^3\. rates'
    "$PROGRAM" store run q "$query" 2> bill | tail -n +2 | cmp - expected
    grep -q '^total  *1\.00$' bill
    "$PROGRAM" store forget q
  done
done
