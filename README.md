# planner

Joins sources that answer only when certain fields are supplied. It finds an order in which earlier
answers supply later inputs, sends each key once, applies the filters that a source can't, and
returns the rows and the bill. Every reply is journaled, so a query that's killed goes on from where
it was.

Build it with `stet release -o out/planner`.

## An example
```sh
printf 'name,broker,town,trade\nAnn,b1,Alton,baker\nBob,b1,Alton,baker\nCy,b1,Bree,smith\n' > clients.csv
printf 'town,postal\nAlton,0101\nBree,0202\n' > towns.csv
printf 'postal,trade,insurer,premium\n0101,baker,Acme,120.50\n0202,smith,Acme,1000\n' > rates.csv

planner data add clients clients.csv --lookup broker --lookup name
planner data add towns towns.csv --lookup town --batch 10 --charge 0.05
planner data add rates rates.csv --lookup postal,trade --batch 2 --charge 0.25 --number premium

planner data run quotes "select name, insurer, premium from rates r, towns t, clients c
  where r.postal = t.postal and r.trade = c.trade and t.town = c.town
  and broker = 'b1' and premium < 500"
```
The rows go to standard output as CSV, and the bill to standard error:
```
name,insurer,premium
Ann,Acme,120.50
Bob,Acme,120.50
source   calls  keys  rows  charge
rates        1     2     2    0.25
towns        1     2     2    0.05
clients      1     1     3    0.00
total                         0.30
```
If no order works, it calls nothing and says why:
```sh
planner data run stuck "select premium from rates where postal = '0101'"
```
```
planner: no ordering of the query's sources works
  to call rates by postal and trade: nothing supplies rates.trade
```

## Commands
Each is `planner STORE COMMAND`, where STORE is a folder that the first `add` creates.

| Command | What it does |
|-|-|
| `add NAME FILE` | Copies in a CSV file whose first line names its columns. `--replace` replaces a source |
| `sources`, `remove NAME` | Lists the sources and their terms, or removes one |
| `explain QUERY` | Prints the plan, and calls nothing |
| `run NAME [QUERY]` | Runs a query, resumes it or prints its answer again. `--trace` prints each call |
| `bill NAME`, `journal NAME` | Prints a query's bill, or each of its calls |
| `queries`, `forget NAME` | Lists the queries, or removes one's journal |

These options of `add` declare a source's terms:

| Option | What it declares |
|-|-|
| `--lookup A,B` | Inputs that have to be supplied together. Repeat it for alternatives, and the first whose inputs are supplied is used. With `--lookup ''`, or with none, the source needs no input |
| `--batch N` | The most keys in one call, 1 by default |
| `--charge N` | The price of one call, 0 by default |
| `--number A,B` | Columns that compare as numbers. The rest are text |
| `--filter A,B` | Columns that the source can filter on |

The exit code is 1 for an unanswerable query, 2 for a mistake in what was given, and 3 for a damaged
file or a failing disk.

## Queries
A query is a small part of SQL. Give `-` in its place to read it from standard input.
- `select` takes `*` or columns, each with an optional `as NAME`. Put an unusual name in double quotes.
- `from` takes sources with optional aliases, separated by commas or by `join … on`.
- `where` and `on` take conditions joined by `and`. Each compares a column with another or with a
  constant, by `=`, `!=`, `<`, `<=`, `>` or `>=`, or is `column in (constants)`.

Rows are sorted by the selected columns, and duplicates are kept. A blank cell meets no condition,
and is never sent as an input.

A call reads only the blocks of a source that have its keys, but a query holds its replies and joined
rows in memory. Joining 200,000 clients to a million rates takes about 2 s and 500 MB.

## What's proved, and what's only tested
Proved:
- Every call has at least one key and no more than the source's batch size, and every key has a value
  for each input of one of its lookups. That they're the right values is only tested.
- The planner only gives up if no ordering of the sources works, and any order that it returns does
  work. Reading the query, and working out which columns it equates or gives values to, is only tested.
- No call has a key twice, or one that the query's replies already answer by that lookup. Saving those
  replies and reading them back after a kill is only tested.
- The bill's total is the sum of the charges for the query's replies. Printing it is only tested.

Only tested:
- The rows are right. Random queries are compared with a model that tries every ordering and every
  combination of rows, and one large query with awk.
- Kills, power cuts, disk errors and commands that run at once, on a simulated machine. A script also
  kills the real program.

Checked as it runs:
- No input is blank.
- Every block of a source and every record of a journal has a checksum, and damage is reported. But
  damage that reaches the very end of a journal looks like a write that was cut short, so those
  records are dropped and their calls are made again.
