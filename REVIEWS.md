# Reviews

## 2027-01-07, at 72b8956 (after `run --limit`)
One bug, which is about time. I found no wrong row, wrong bill, repeated request or panic, apart from
the gaps below that README.md and NOTES.md already name.

### Bug: a join on a range takes minutes
This puts 200,000 clients into 5,000 rating zones, each a range of postal codes. No two overlap.
```sh
awk 'BEGIN { print "name,postal"; for (i = 0; i < 200000; i++) print "c" i "," i % 100000 }' > clients.csv
awk 'BEGIN { print "low,high,zone"; for (i = 0; i < 5000; i++) print i*20 "," i*20+19 ",z" i }' > zones.csv
planner data add clients clients.csv --number postal
planner data add zones zones.csv --number low,high
planner data run q "select name, zone from clients join zones on low <= postal and postal <= high"
```
- **The right answer:** 200,000 rows, in seconds. Insurers' tables are often in bands, and README.md
  gives about 2 s for as many clients and a million rates, with no warning about ranges. With the zones
  written out as 100,000 codes and joined by `=`, the program prints the same bytes in 0.3 s.
- **What it did:** printed the right rows after 136 s, and 158 s on a second try, having made two free
  calls and used 80 MB. As a left join it took 144 s. Printing the finished query again took 134 s.

### Known gaps, for the owner to decide
1. **Should a range count as tying two sources together?** README.md says that a query can run out of
   memory if the smaller order pairs sources that `=` doesn't tie. Give 20,000 of the clients above one
   of 20 trades, and add 100,000 rates, by zone and trade, that need no input. Joining all three gives
   20,000 rows, and takes 38 s and 2.3 GB, since the rates go before the zones. With `--lookup
   zone,trade` it takes 27 MB.
2. **Should a stopped query still show its rows once a source is replaced?** After `--limit 3` had
   printed three rows, I replaced the paid source. `run --limit 0`, which would call nothing, then
   exited with 2, and `journal` only counts rows. So without the old CSV file, no command prints what
   was paid for. That refusal was accepted before `--limit` made it usual to leave a query unfinished.
3. **Is it enough that the limit counts only journaled calls?** These rules were also accepted before
   there was a limit. With calls that cost 1:
   - A query stopped at `--limit 100`. With its journal's last 4,000 bytes cut off, the same command
     made 39 calls again, and with the journal zeroed, all 100. It gave no warning, and the bill still
     said 100.00.
   - Over 24 kills, a query with `--limit 2000` traced 2,002 calls, and billed 2,000.

### What else was tried
- About 188,000 random queries, with shared sources, left joins, null tests, blanks and numbers spelled
  in several ways. A separate model agreed on which are answerable, and those 43,000 had SQLite's rows,
  sorted as NOTES.md says.
- Each of those again under rising limits (52,000 stops), and from a journal cut at a random byte. No
  limit was passed, no stopped run had a wrong row, and each ended with the same journal.
- Twenty spellings of AMOUNT, which is accepted just when a `--charge` is. Eight runs of one query at
  once with different limits, real kills, and a source replaced during a run.
- Unfinished queries from four earlier versions, resumed with a limit.
- 400 tables and journals with a flipped bit, or tables cut short. All were reported as damaged.
- Odd CSV (byte-order marks, CR, stray quotes, zeros, the journal's own marker, one blank column), an
  answer piped back into `add`, a full output device, and links to the store and within it. A link that
  leads out of the store is refused with exit code 3.
- A reply of three million rows, a left join of two million stopped and resumed, an `in` list of
  100,000 values, and 60 joins or 30 left joins of 300 columns. Each took under 5 s.
