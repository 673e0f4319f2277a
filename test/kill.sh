#!/bin/sh
# Kills the built program again and again in the middle of one query, and checks from the calls that
# it printed that none with a journaled reply was made again.
set -eu
export LC_ALL=C

keys=20000
awk -v n=$keys 'BEGIN { print "name,postal"; for (i = 0; i < n; i++) print "c" i ",p" i }' > clients.csv
awk -v n=$keys 'BEGIN { print "postal,premium"; for (i = 0; i < n; i++) print "p" i "," i }' > rates.csv
"$PROGRAM" store add clients clients.csv
"$PROGRAM" store add rates rates.csv --lookup postal --batch 20 --charge 0.01
query='select name, premium from rates r join clients c on c.postal = r.postal'

# Fails if the file `calls` has one of those in `journaled`.
expect_no_repeats() {
  sed -n 's/^calling //p' calls | sort | comm -12 - journaled > repeated
  [ ! -s repeated ] || { echo "requested again: $(head -n 1 repeated)"; exit 1; }
}

# The trace goes to a pipe that's read only as far as the 25th call. The program can't get more than
# a pipe's worth beyond that, so on any machine the first kills come before it's finished.
mkfifo trace
: > journaled
for round in 1 2 3 4 5 6 7 8; do
  "$PROGRAM" store run q "$query" --trace > rows 2> trace &
  process=$!
  exec 3< trace
  : > calls
  for _ in $(seq 25); do
    if read -r line <&3; then echo "$line" >> calls; fi
  done

  kill -9 $process 2> /dev/null || true
  wait $process 2> /dev/null || true
  cat <&3 >> calls
  exec 3<&-

  expect_no_repeats
  "$PROGRAM" store journal q | sed -n 's/^[0-9]*\. \(.*\) -> .*/\1/p' | sort > journaled
  if [ $round = 1 ]; then
    "$PROGRAM" store queries | grep -q '^q: unfinished'
    [ "$(wc -l < journaled)" -ge 24 ]
  fi
done

"$PROGRAM" store run q --trace > rows 2> calls
expect_no_repeats
awk -v n=$keys 'BEGIN { for (i = 0; i < n; i++) print "c" i "," i }' | sort > expected
tail -n +2 rows | cmp - expected
[ "$("$PROGRAM" store queries)" = 'q: finished, 1,001 calls, 10.00' ]
