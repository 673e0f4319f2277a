# planner

This program is for independent brokers who combine insurers' tables. Each table is a *source*, which
answers only when it's given certain inputs, such as a postal code and a trade, and may charge for each
call. Here the sources are local CSV files, whose terms you declare.

You write a query in a small part of SQL. The planner finds an order in which earlier answers supply
later inputs, applies the filters that a source can't, and prints the joined rows and the bill. If no
order works, it says which input nothing can supply.

A *key* is one set of values for a source's inputs, such as the postal code 0101 with the trade baker.
A query sends each key once, and a call may take several. Each reply is *journaled*, which means that
it's saved in the query's own file, its *journal*, before the next call is made. So a query that's
killed goes on from where it was, and doesn't pay for those replies again.

## An example
Run these commands in the project's folder. They build the program, add three sources to a new store
in the folder `data`, and ask which of a broker's clients have a quote under 500.
```sh
stet release -o out/planner

printf 'name,broker,town,trade\nAnn,b1,Alton,baker\nBob,b1,Alton,baker\nCy,b1,Bree,smith\n' > clients.csv
printf 'town,postal\nAlton,0101\nBree,0202\n' > towns.csv
printf 'postal,trade,insurer,premium\n0101,baker,Acme,120.50\n0202,smith,Acme,1000\n' > rates.csv

out/planner data add clients clients.csv --lookup broker --lookup name
out/planner data add towns towns.csv --lookup town --batch 10 --charge 0.05
out/planner data add rates rates.csv --lookup postal,trade --batch 2 --charge 0.25 --number premium

out/planner data run quotes "select name, insurer, premium from rates r, towns t, clients c
  where r.postal = t.postal and r.trade = c.trade and t.town = c.town
  and broker = 'b1' and premium < 500"
```
The rows go to standard output as CSV, and the bill to standard error:
```
name,insurer,premium
Ann,Acme,120.50
Bob,Acme,120.50
source   calls  keys  rows  charge
rates        1     2     2    0.25
towns        1     2     2    0.05
clients      1     1     3    0.00
total                         0.30
```
This query gives the rates no trade, so the planner calls nothing and says why:
```sh
out/planner data run stuck "select premium from rates where postal = '0101'"
```
```
planner: no ordering of the query's sources works
  to call rates by postal and trade: nothing supplies rates.trade
```

## Commands
Each command is written as `out/planner STORE COMMAND`, where STORE is a folder that the first `add` creates.

| Command | What it does |
|-|-|
| `add NAME FILE` | Copies in a CSV file whose first line names its columns. `--replace` replaces a source |
| `sources`, `remove NAME` | Lists the sources and their terms, or removes one |
| `explain QUERY` | Prints the plan, and calls nothing |
| `run NAME [QUERY]` | Runs a query, resumes it or prints its answer again. `--trace` prints each call, and `--limit AMOUNT` caps the bill |
| `bill NAME`, `journal NAME` | Prints a query's bill, or each of its calls |
| `queries`, `forget NAME` | Lists the queries, or removes one's journal |

These options of `add` declare a source's terms:

| Option | What it declares |
|-|-|
| `--lookup A,B` | Inputs that have to be supplied together. Repeat it for alternatives, and the first whose inputs are supplied is used. With `--lookup ''`, or with none, the source needs no input |
| `--batch N` | The most keys in one call, 1 by default |
| `--charge N` | The price of one call, 0 by default |
| `--number A,B` | Columns that compare as numbers. The rest are text |
| `--filter A,B` | Columns that the source can filter on |

The exit code is 1 for an unanswerable query, 2 for a mistake in what was given, 3 for a damaged
file or a failing disk, and 4 for a run that was stopped by its limit.

### Limiting what a query spends
`run --limit AMOUNT` stops before the first paid call that would leave the query's bill above AMOUNT,
counting its earlier runs. AMOUNT is written as a `--charge` is, and may be 0. A stopped run makes no
further call. It prints the rows and the bill so far, and then a line such as:
```
planner: stopped by the limit of 0.20: the next call is to rates, and costs 0.25
```
Each of those rows is in the final answer too. So a left join leaves out a client whose quote is still
to be asked for, rather than show them as declined.

The query stays unfinished. `run` resumes it, with another limit or none, and it ends with the same
calls, rows and bill as if it had never been stopped.

An unfinished query can't go on once one of its sources has been replaced or removed, so `run` says
that the source has changed, and exits with 2. With `--limit`, of any amount, it first prints the rows
and the bill so far. It makes no call, even a free one.

## Queries
A query is a small part of SQL. Give `-` in its place to read it from standard input.
- `select` takes `*` or columns, each with an optional `as NAME`. Put an unusual name in double quotes.
- `from` takes sources with optional aliases, separated by commas or by `join … on` (or `inner join`).
  Any number of `left join … on` (or `left outer join`) may follow them.
- `where` and `on` take conditions joined by `and`. Each compares a column with another or with a
  constant, by `=`, `!=`, `<`, `<=`, `>` or `>=`, or is `column in (constants)`, `column is null` or
  `column is not null`.

Rows are sorted by the selected columns, and duplicates are kept. A blank cell meets no condition but
`is null`, and is never sent as an input. A null test supplies no input, and is never sent to a source.

The answer's cells are printed as they are, even spreadsheet formulas such as `=1+1` and a terminal's
escape sequences. So take care where you open or show the rows of a table that you don't trust.

### Left joins
A left join pairs each combination of the sources before it with every row that meets its whole `on`.
If there's none, the combination is kept once, with that source's cells blank. This lists all of a
broker's clients, and asks Brio only about those whom Acme declined:
```sql
select name, a.premium as acme, b.premium as brio from clients c
left join acme a on a.postal = c.postal and a.trade = c.trade
left join brio b on b.postal = c.postal and b.trade = c.trade and a.premium is null
where broker = 'b1'
```
- Left-joined sources are called last, as they're listed. Each takes its inputs from the `=` and `in`
  of its own `on`, and is asked for the keys that a plain join with that `on` would send. Its `on` never
  supplies or narrows an earlier source, and no `on` can name a left-joined source that's listed later.
- `where` can only name a left-joined column in a null test, which applies as soon as that source has
  answered. Adding `and a.premium is null and b.premium is null` above lists who got no quote.
- `explain` prints each condition of the `on` after `matches only if:`, and each of those null tests
  after `drops rows unless:`.

### Size
A call reads only the blocks of a source that have its keys, but a query holds its replies and joined
rows in memory. Joining 200,000 clients to a million rates takes about 2 s and 500 MB, with plain or
left joins.

A comparison of two columns of one source is made once for each of its rows. A join by comparisons
searches for its matches, with or without an `=` beside them. So putting 200,000 clients into 5,000
zones by `low <= postal and postal <= high` takes about a second, whichever is listed first, and even if
some zones overlap, are empty or have a blank end.

These joins still take time for every pair of rows, or for every pair that their `=` leaves:
- One with no other condition between its sources, or with only conditions that most pairs meet, as a
  lone `!=` or `<` usually is. Each of those pairs is held in memory, even if a later source then rules
  it out. But a left join doesn't make the pairs that `where`'s null tests of it would drop.
- At worst, one with three or more comparisons besides `=`, since the search can only skip rows that
  all fail the same one. It's usually far quicker: a second range that every pair meets takes the join
  above to 2.5 s, and a third to 7 s.

`add` counts each column's values. The usual order calls cheap sources first. If the counts suggest
that it would hold more than a million combinations of rows, the planner looks for one that holds far
fewer, even at a higher bill. NOTES.md has the rule.

That guess ignores what `<`, `<=`, `>`, `>=`, `!=` and null tests rule out. A query that leans on one
can run out of memory, or pay for an order that it didn't need. Listing the filtered source first can
help. In this query, just two of 10,000 products have such a score:
```sql
select name, premium from clients c, rates r, scores s
where r.trade = c.trade and s.product = r.product and score >= 100
```
With 5,000 clients and 200,000 rates in 20 trades, it takes 1.2 GB, or 98 MB with its sources listed in
reverse.

A query can also run out of memory if:
- its answer, one source's replies or the keys that its `in` lists make are too large in any order.
- a source was added by a version that didn't count. Add it again, with `--replace`. A query that has
  already started keeps its order until it's forgotten.
- each smaller order would move a paid source to another lookup, or pair sources that `=` doesn't tie.
- the counts mislead. They do if it joins on columns that go together, such as a trade and its sector,
  if the value that it joins on or lists is far more common than the others in a column of many, or if
  three or more sources meet on a column whose values are uneven.
- a smaller order exists, but taking the smallest join at each turn doesn't lead to it.

## What's proved, and what's only tested
The proofs start from a query that has been parsed, and end at its joined rows and the bill's charges.
They don't rule out a crash, a hang or a slow query. A *mention* is one use of a source in a query, and
a *combination* has one row from each mention so far. A *plain* join is one that isn't a left join.

### What the proofs assume
- What's proved about rows, and about which keys are needed, holds if each source returns just the rows
  that it's asked for.
- What's proved about the journal holds if the disk keeps what was synced.

### Proved
These rules are about what a query asks for and pays:
- **Calls.** Every call has at least one key and no more than the source's batch size, and every key
  has a value for each input of one of its lookups. For each mention, every call but the last is full.
- **Filters.** Those that are sent never drop a row that the answer needs, or that a left join would match.
- **No repeats.** No call has a key twice, or one that the journal already answers by that lookup.
- **No needless keys.** A key is sent only if it meets the query's constants, and a combination that
  isn't ruled out yet needs it. A left-joined mention goes by its own `on`, and the others by the query
  without its left joins.
- **The bill.** Its total has each journaled call once, at the charge that its source had when it was
  called. A call whose reply never reached the journal, or was lost from it, isn't in the bill, so the
  limit doesn't count it either.
- **The limit.** No paid call leaves the query's bill above the run's limit. The limit stops a run only
  if one more call to the source that it names would do so.
- **Stopping.** Once a run is stopped, by its limit or by a changed source, it makes no call, and the
  query stays unfinished.

These are about the order of the sources:
- **Unanswerable queries.** The planner only gives up if no ordering of the sources works, and any
  order that it chooses does work. For plain joins, it finds just the inputs that nothing can supply, of
  the sources that can't be called.
- **Inputs.** An input counts as supplied just when it, or a column that `=` ties it to, comes from an
  earlier source or is given values by `=` or `in`. For a left-joined source, only its own `on` counts.
- **Choosing the order of the plain joins.** If there's a workable order in which `=` ties each source
  after the first to an earlier one, the chosen order is like that too. Whatever the counts are, each
  paid source keeps the lookup that it has in the usual order. Neither rule bounds the size of a join.

These are about the rows:
- **Names.** Each name in the query stands for the one column that it could mean.
- **Plain joins.** Each combination is made of rows from the replies, and meets all of those joins'
  conditions. In a run that finishes, none that meets them is missing, however often the query was
  stopped before.
- **Left joins.** In a run that finishes, each earlier combination is paired with just the rows that
  meet the `on`, or else kept once with blanks, and only `where`'s null tests drop any. It gets blanks
  only if the source has no row that meets the `on`, even with shared replies or after a kill.
- **Contradictions.** No row or match is lost by skipping calls when constants contradict each other.
- **Stopped runs.** A stopped run may lack rows, but those that it has meet the conditions, and no match
  is wrongly shown as missing.
- **Ranges.** Searching for the rows that meet a join's comparisons finds just those that trying every
  row would.
- **Numbers.** They compare by their values, with any number of digits. Cells with equal numbers make
  the same key, however they're spelled. A blank cell meets no comparison.

These are about the journal:
- **Resuming.** Each reply is written and synced before the next call is made. Opening a journal gives
  back just the replies that were written to it, even if the last write was cut short at any byte. So a
  run that opens it after a kill requests none of them again.
- **Damage.** Reading a damaged journal either reports the damage, or drops only an end that looks like
  one unfinished write (see "Checked as it runs").

### Only tested
- **What goes in.** Tests cover parsing a query, accepting one that's valid, reading a CSV file, turning
  the options of `add` into a source's terms, and reading the AMOUNT of `--limit`. They check that the
  numbers in a query's `=` and `in` match however they're spelled.
- **Sources.** A source stores its rows, and returns just those that it's asked for.
- **The order.** Tests cover counting, guessing a join's size, keeping the usual order up to a million
  combinations, finding a smaller one beyond that, and putting the cheapest of the joined sources first
  in the usual order. Both orders are compared with a model of NOTES.md's rules that never rounds, on
  random terms and counts. A run follows the chosen order, and adding a left join leaves it as it was.
- **Contradictions.** A query or a left join whose constants contradict each other makes no call.
- **The limit.** A query that's stopped really needed one more call, and it ends with the same calls and
  bill as with no limit. A stopped run has every row that its replies give.
- **Changed sources.** A change is noticed, and the run then stops or refuses to go on.
- **What comes out.** Tests cover selecting, sorting and printing the rows, how many times a duplicate
  row appears, printing the bill with its counts of keys and rows, and the messages and exit codes. They
  check that a refusal lists the missing inputs, of both plain and left joins.
- **The store.** A query's name always leads to its journal and can't be used for a different query, and
  only `forget` removes a journal. A table and a journal from the version that didn't count still open.
- **Faults.** Power cuts, disk errors, kills and the locks that let commands run at once are tried on a
  simulated machine. A script also kills the real program.
- **Speed.** Scripts check that joins by comparisons are quick.

Whole runs are tested too. Random queries are compared with a model that tries every ordering, every key
and every combination of rows. It checks the rows and their order, each key that's sent, the number of
calls, the bill and each line of a refusal. Each is also stopped by random limits and by a changed source,
and has to end with the very same journal. Some large queries are compared with awk.

### Checked as it runs
- No input is blank, and a source is sent only filters that it can apply.
- The order that's saved in a journal has each source that isn't left-joined once, and supplies their
  inputs.
- Every block of a source and every record of a journal has a checksum, and damage is reported. But a
  journal whose end is lost or has become zeros looks like one whose last write was cut short, and so
  does one with a zero in its last record or without its last line break. Those records are dropped,
  and their calls are made again.
