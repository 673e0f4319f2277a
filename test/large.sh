#!/bin/sh
# Joins 200,000 clients to a million rates with the built program, and compares the answer with awk's.
set -eu
export LC_ALL=C

awk 'BEGIN {
  print "name,town,trade"
  for (i = 0; i < 200000; i++) print "c" i ",t" (i * 7919 % 10007) ",j" (i % 23)
}' > clients.csv
awk 'BEGIN { print "town,postal"; for (i = 0; i < 10007; i++) print "t" i ",p" i }' > towns.csv
awk 'BEGIN {
  print "postal,trade,insurer,premium"
  for (i = 0; i < 1000000; i++) {
    print "p" (i % 10000) ",j" (int(i / 10000) % 20) ",i" int(i / 200000) "," (i * 37 % 1999) ".50"
  }
}' > rates.csv

"$PROGRAM" store add clients clients.csv
"$PROGRAM" store add towns towns.csv --lookup town --batch 100 --charge 0.01
"$PROGRAM" store add rates rates.csv --lookup postal,trade --batch 500 --charge 1 --number premium
query='select premium, name, insurer from rates r, towns t, clients c
  where r.postal = t.postal and r.trade = c.trade and t.town = c.town and premium < 1000'
"$PROGRAM" store run q "$query" > rows 2> bill

awk -F, '
  FNR == 1 { next }
  FILENAME == "clients.csv" { sub("t", "p", $2); client[$2 "," $3] = $1; next }
  ($1 "," $2) in client && $4 < 1000 { print $4 "," client[$1 "," $2] "," $3 }
' clients.csv rates.csv | sort -t, -k1,1n -k2,2 -k3,3 > expected
[ "$(wc -l < expected)" -gt 400000 ]
tail -n +2 rows | cmp - expected

# That's 400 calls for the clients' 200,000 keys, and 101 for their 10,007 towns.
grep -q '^total  *401\.01$' bill
"$PROGRAM" store run q 2> /dev/null | cmp - rows

# A run that stops halfway prints only rows of the answer, and the query ends with the same journal.
code=0
"$PROGRAM" store run limited "$query" --limit 201.01 > part 2> bill || code=$?
[ $code = 4 ]
grep -q '^so far  *201\.01$' bill
[ "$(wc -l < part)" -gt 200000 ]
grep -Fxf part rows | cmp - part
"$PROGRAM" store run limited --limit 401.01 2> bill | cmp - rows
cmp store/queries/limited.journal store/queries/q.journal

# Rates that need no input could be joined to the clients by trade alone, in billions of pairs.
"$PROGRAM" store add rates rates.csv --number premium --replace
"$PROGRAM" store explain "$query" | grep -q '^3\. rates'
"$PROGRAM" store run whole "$query" 2> bill | cmp - rows
grep -q '^total  *1\.01$' bill

# The query names first a source that leads to no other. Starting there would make two billion pairs.
awk 'BEGIN { print "postal,risk"; for (i = 0; i < 10007; i++) print "p" i "," i % 7 }' > zones.csv
"$PROGRAM" store add zones zones.csv
query='select name, risk from zones z, clients c, towns t where t.town = c.town and t.postal = z.postal'
"$PROGRAM" store explain "$query" | grep -q '^1\. clients'
"$PROGRAM" store run risks "$query" > rows 2> bill
awk -F, 'NR > 1 { print $1 "," substr($2, 2) % 7 }' clients.csv | sort -t, -k1,1 > expected
tail -n +2 rows | cmp - expected
