# Reviews

## 2027-01-07, at 40305e2 (a second review)
Three bugs, about the bill, memory and time. I found no wrong row or repeated request. The bug and the
gaps of the first review, below, are still open. Each input here starts in an empty folder.

### Bug 1: a tie goes to the dear source, and the bill is nine times too high
```sh
awk 'BEGIN { print "name,broker,trade"; for (i = 0; i < 5000; i++) print "c" i ",b" i % 3 ",j" i % 20 }' > clients.csv
awk 'BEGIN { print "name,postal"; for (i = 0; i < 10000; i++) print "c" i * 10 ",p" i }' > homes.csv
awk 'BEGIN { print "name,score"; for (i = 0; i < 6000; i++) print "c" i "," i % 9 }' > credit.csv
awk 'BEGIN { print "postal,trade,premium"; for (i = 0; i < 200000; i++) print "p" int(i / 20) ",j" i % 20 "," i }' > rates.csv
planner data add clients clients.csv
planner data add homes homes.csv --lookup name --charge 0.01
planner data add credit credit.csv --lookup name --charge 1
planner data add rates rates.csv
planner data run q "select c.name, premium, score from clients c, homes h, credit k, rates r
  where broker = 'b1' and h.name = c.name and k.name = c.name and r.postal = h.postal and r.trade = c.trade"
```
- **The right answer:** the order clients, homes, rates, credit, and a bill of **183.67**. The usual
  order's peak is over a million, so NOTES.md's rule applies: the fewest expected combinations, "and a
  tie to the one that's usually earlier". By its formula, homes and credit each leave exactly as many
  as the clients did, and homes is usually earlier. At the next turn, rates ties with credit likewise.
- **What it did:** called clients, credit, homes, rates, and billed **1683.67** for the same 167 rows.
  With 5,038 rows of credit it follows the rule and bills 183.67, and with 5,037 it bills 1683.67,
  though no client has any of the rows that differ. Of 76 sizes of that table, 74 gave another order
  than the rule's, and 5 put credit before homes.

### Bug 2: a filter by `>=` runs out of memory, where `=` takes 0.3 s
Two of 10,000 products have the top score. This quotes those two to each client.
```sh
awk 'BEGIN { print "name,trade"; for (i = 0; i < 200000; i++) print "c" i ",j" i % 20 }' > clients.csv
awk 'BEGIN { print "trade,product,premium"; for (i = 0; i < 200000; i++) print "j" i % 20 ",p" int(i / 20) "," i }' > rates.csv
awk 'BEGIN { print "product,score"; for (i = 0; i < 10000; i++) print "p" i "," (i < 2 ? 100 : i % 90) }' > scores.csv
planner data add clients clients.csv
planner data add rates rates.csv
planner data add scores scores.csv --number score
planner data run q "select name, premium from clients c, rates r, scores s
  where r.trade = c.trade and s.product = r.product and score >= 100"
```
- **The right answer:** 400,000 rows, in seconds. With `score = 100`, or with the sources listed the
  other way round, the program prints them in 0.3 s and 160 MB. NOTES.md does say that the guess takes
  `>=` to pass every cell. But README.md's list of the queries that can run out of memory doesn't have
  this one: every source is free and tied by `=`, and the joined values are even and unrelated.
- **What it did:** with its address space capped at 12 GB, it crashed after 52 s with "The program ran
  out of memory", exit code 102 and no rows, and did so again when resumed. With 20,000 clients and no
  cap, it printed the right rows after 42 s, using 4.8 GB.

### Bug 3: comparing two columns of one source takes over a minute
Just 20 of 100,000 products, one in each trade, are cheaper than they were. Unlike the first review's
bug, this joins only by `=`.
```sh
awk 'BEGIN { print "name,trade"; for (i = 0; i < 200000; i++) print "c" i ",j" i % 20 }' > clients.csv
awk 'BEGIN { print "trade,product,premium,was"; for (i = 0; i < 100000; i++) print "j" i % 20 ",p" i "," (i < 20 ? 90 : 110) ",100" }' > products.csv
planner data add clients clients.csv
planner data add products products.csv --lookup trade --batch 20 --number premium,was
planner data run q "select name, product from clients c join products p on p.trade = c.trade where premium < was"
```
- **The right answer:** 200,000 rows, in seconds. With `premium < 100`, the program prints the same
  bytes in 0.2 s.
- **What it did:** printed the right rows after 85 s, having made two free calls. A release build took
  84 s, a left join 81 s, and printing the finished query again 80 s.

### Known gaps, for the owner to decide
1. **Should a query that's really small pay for saving memory?** The guess ignores `<=`. Join 200,000
   clients by 200 trades to 20,000 products, and those to a source of five grades (`--lookup product
   --batch 10 --charge 1`), keeping one grade. Picking two clients by `renewal in (0, 1)` costs 20.00.
   Picking the same two by `renewal <= 1` costs 2000.00, for the same 40 rows.
2. **Should null tests still play no part in the guess?** Bug 2's query, with 20,000 clients and its two
   products picked by `award is not null`, also takes 41 s and 4.8 GB.
3. **Should a source count as free when it's then paid for key by key?** A query joined 1,000 clients to
   rates (`--lookup postal --charge 1`) and to a free source that keeps 10 of them, and cost 10.00.
   Giving the rates `--lookup ''` as well raised that to 1000.00, or cut it to 1.00 if they're listed first.
4. **Should a finished query say that its sources have changed?** After `add --replace` with new rates,
   the same `run NAME QUERY` printed the old rates and the old bill, with exit code 0 and no warning.
5. **Should a damaged journal still give its good replies?** After one bit was flipped in the last of 300
   paid replies, `run`, `bill` and `journal` all exited with 3. The only way on is to pay for all 300 again.
6. **Should the rows be made safe for a spreadsheet or a terminal?** No page mentions this one. An
   insurer's cell that holds `=1+1`, or an escape sequence, is printed as it is.

### What else was tried
- `explain` of 198,000 random queries of three to five sources, against NOTES.md's rules for the order,
  worked in exact fractions. 27,000 had a peak over a million, and the rule reordered 3,100. It agreed
  on all but three, each of which had a tie, as in bug 1.
- 18,000 random queries against SQLite, with odd text in cells, keys, constants and column names: quotes,
  line breaks, control characters, SQL's own words, accents, and keys that are longer than a block. The
  rows and their order agreed, and were the same when printed again from the journal.
- 200 runs whose journal met a limit on file size, and 200 that were sent SIGINT, SIGTERM or SIGHUP. Each
  resumed with just the missing calls, and ended with the same journal. A table was always whole after
  `add --replace` was killed or met that limit.
- 27,000 commands from eight callers at once, among them `run`, `forget`, `add --replace` and `remove`.
  None hung, reported damage or mixed two editions of a source.
- Closed standard streams, a store inside another, a store that's moved, odd paths, long names, the
  largest batch and charge, misplaced or repeated options (the last `--limit` wins), and unsupported SQL.
- 3,000 columns, a cell of 100 MB, a number of five million digits, 5,000 `!=` conditions on 200,000
  clients, and a filter of 50,000 values sent in each of 20,000 calls. Each took under 6 s.

## 2027-01-07, at 72b8956 (after `run --limit`)
One bug, which is about time. I found no wrong row, wrong bill, repeated request or panic, apart from
the gaps below that README.md and NOTES.md already name.

### Bug: a join on a range takes minutes
This puts 200,000 clients into 5,000 rating zones, each a range of postal codes. No two overlap.
```sh
awk 'BEGIN { print "name,postal"; for (i = 0; i < 200000; i++) print "c" i "," i % 100000 }' > clients.csv
awk 'BEGIN { print "low,high,zone"; for (i = 0; i < 5000; i++) print i*20 "," i*20+19 ",z" i }' > zones.csv
planner data add clients clients.csv --number postal
planner data add zones zones.csv --number low,high
planner data run q "select name, zone from clients join zones on low <= postal and postal <= high"
```
- **The right answer:** 200,000 rows, in seconds. Insurers' tables are often in bands, and README.md
  gives about 2 s for as many clients and a million rates, with no warning about ranges. With the zones
  written out as 100,000 codes and joined by `=`, the program prints the same bytes in 0.3 s.
- **What it did:** printed the right rows after 136 s, and 158 s on a second try, having made two free
  calls and used 80 MB. As a left join it took 144 s. Printing the finished query again took 134 s.

### Known gaps, for the owner to decide
1. **Should a range count as tying two sources together?** README.md says that a query can run out of
   memory if the smaller order pairs sources that `=` doesn't tie. Give 20,000 of the clients above one
   of 20 trades, and add 100,000 rates, by zone and trade, that need no input. Joining all three gives
   20,000 rows, and takes 38 s and 2.3 GB, since the rates go before the zones. With `--lookup
   zone,trade` it takes 27 MB.
2. **Should a stopped query still show its rows once a source is replaced?** After `--limit 3` had
   printed three rows, I replaced the paid source. `run --limit 0`, which would call nothing, then
   exited with 2, and `journal` only counts rows. So without the old CSV file, no command prints what
   was paid for. That refusal was accepted before `--limit` made it usual to leave a query unfinished.
3. **Is it enough that the limit counts only journaled calls?** These rules were also accepted before
   there was a limit. With calls that cost 1:
   - A query stopped at `--limit 100`. With its journal's last 4,000 bytes cut off, the same command
     made 39 calls again, and with the journal zeroed, all 100. It gave no warning, and the bill still
     said 100.00.
   - Over 24 kills, a query with `--limit 2000` traced 2,002 calls, and billed 2,000.

### What else was tried
- About 188,000 random queries, with shared sources, left joins, null tests, blanks and numbers spelled
  in several ways. A separate model agreed on which are answerable, and those 43,000 had SQLite's rows,
  sorted as NOTES.md says.
- Each of those again under rising limits (52,000 stops), and from a journal cut at a random byte. No
  limit was passed, no stopped run had a wrong row, and each ended with the same journal.
- Twenty spellings of AMOUNT, which is accepted just when a `--charge` is. Eight runs of one query at
  once with different limits, real kills, and a source replaced during a run.
- Unfinished queries from four earlier versions, resumed with a limit.
- 400 tables and journals with a flipped bit, or tables cut short. All were reported as damaged.
- Odd CSV (byte-order marks, CR, stray quotes, zeros, the journal's own marker, one blank column), an
  answer piped back into `add`, a full output device, and links to the store and within it. A link that
  leads out of the store is refused with exit code 3.
- A reply of three million rows, a left join of two million stopped and resumed, an `in` list of
  100,000 values, and 60 joins or 30 left joins of 300 columns. Each took under 5 s.
