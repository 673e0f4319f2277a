# Notes

## Rules that must always hold
1. No source is called without its required inputs, or with too large a batch.
2. A query is declared unanswerable only when no ordering of its sources works.
3. A reply that's been journaled is never requested again during that query, even after a kill,
   and whichever version of the program began the query.
4. The answer has just the rows that joining and filtering the whole tables would give. A run that's
   stopped prints only rows of that answer.
5. The bill has each journaled call once, at its source's charge, and nothing else.
6. A kill, a power cut or a damaged file never leads to a wrong answer.
7. Counts never change a query's rows, or whether it's answerable.
8. Counts never move a paid source, which is one whose charge isn't 0, to a different lookup.
9. A left join never loses a combination of the sources before it, unless `where` drops it, and never
   changes the keys that they're asked for. A stopped run may hold one back until its keys are answered.
10. A match is shown as missing only if no row of the whole table meets the `on`, even with shared
    replies, after a kill or in a stopped run.
11. A run with a limit never makes a paid call that leaves the query's bill above that limit.
12. However often it was stopped, a query ends with the same calls, rows and bill as if it had never
    had a limit.
13. No run prints a row that mixes a source's old table with its new one.

## Other rules

### Names and values
- The name of a source or a query is a letter, and then letters, digits or `_`. Case matters in
  names, and not in keywords.
- A name without an alias has to mean one column of all the query's sources, even in an `on`.
- A number is written as `-12.50` is, with no exponent or separators. A charge has at most four decimal
  places.
- Text is compared by its bytes. Comparing text with a number, or with `''`, is refused.
- Rows are sorted by their numbers' values, with blanks first. Spelling, as in `1.5` and `1.50`, only
  decides between rows that tie in every column.
- Empty lines in a CSV file are skipped.

### Keys and calls
- A request is the same if its source, lookup and key are. So two mentions of a source share replies
  if they use the same lookup, though they never share a call. A reply by one lookup never stands in
  for another's, and another query pays again for the same keys.
- A row that's blank in a compared column supplies no key. A comparison such as `a.x < b.y` is made
  once both sources have answered, so it doesn't narrow the values that `in` lists for `b.y`.
- No call is made if a column's constants contradict each other. If those are in a left join's `on`,
  just that mention makes none.
- A null test is about its own column, and isn't a constant. So it isn't shared by `=`, and
  `x = 1 and x is null` still calls the source, and then drops every row. `x = null` isn't a null test,
  but compares x with a column that's called null.
- A call with no rows is billed like any other.

### Filters
- A source that's mentioned twice is sent only the filters that both mentions have, even if one is
  left-joined. So a left join can add to the rows that an earlier mention is sent.
- A left-joined mention has the filters that a plain join with its `on` would have. So `on a.trade =
  c.trade` gives `a.trade` the conditions that `where` puts on `c.trade`. It gets none from the `on`
  of another left join.

### The order of the sources
- In the usual order, of the sources that are ready, one that's joined to an earlier source goes
  first, then the one with the lowest charge per key, and then the first in the query. One counts as
  free if the lookup that it would use at that turn needs no earlier answer, because the query lists
  the values of all its inputs. If none is joined, the first in the query goes, unless joining on
  from a later one would get to it, and not the other way round.
- The usual order is used unless it's expected to hold more than a million combinations of rows after
  some turn. The most that an order is expected to hold is its peak. Above a million, memory comes
  before the bill:
  - Each source is tried as the first, in the usual order. Each later turn goes to the ready source
    that's expected to leave the fewest combinations, and a tie to the one that's usually earlier.
  - A source is passed over if it's paid and would use another lookup than in the usual order, or if
    it would complete the inputs of a lookup that an uncalled paid source lists before its usual one.
    If the usual order joins each source to an earlier one, one that isn't joined is passed over too.
    A try is dropped if it can't go on.
  - A try replaces the best order so far, which is at first the usual one, if its peak is under half
    of that one's.
- The combinations that are expected after a turn are the product of the rows of the mentions so far,
  adjusted as follows. Columns that `=` ties together share their conditions. `!=`, `<`, `<=`, `>`
  and `>=` are taken to pass every cell that isn't blank.
  - For each column that's in a condition, multiply by the share of its cells that aren't blank.
  - A column has V = n² / (f₁² + f₂² + …) values, where n of its cells aren't blank and each f is how
    many have one value. That's the number of different values if they're equally common, and fewer if
    they aren't. If n is 0, V is 1.
  - If `=` or `in` lists values for a column, k of them meet all of its constants and k < V, multiply
    by k / V, and take V to be k, or 1 if k is 0.
  - For each group of columns that `=` ties together, divide by each one's V except the smallest.
- Charges per key and expected combinations are compared exactly, with no rounding.
- Counting isn't a call, so it's never billed, traced or journaled. A query keeps the usual order if
  any of its sources was added by a version that didn't count. Left-joined sources play no part in
  that, or in the guess.
- `explain` prints the order that a new run would use, which may not be that of a query that has started.

### Stopped runs
- A free call never stops a run, even if the bill is already above the limit. `--trace` doesn't print
  the call that a run stops before.
- After a stop, later mentions still use the replies that they share with earlier ones.
- A stopped run shows each left-join match that its replies have. It shows a combination with blanks
  only once every key that it supplies to that mention is answered, or if it supplies none. Until then,
  one with no match is left out, so no null test or later left join takes it for unmatched.

### Changed sources
- An unfinished query whose source has changed stays unfinished, even if it has every reply that it
  needs. Adding the table again as it was lets it finish, even if another version first added it.
- A finished query keeps its rows and its bill, even if its sources are replaced or removed.

### Crashes and damage
- A reply is journaled once its sync has succeeded. A call that's killed before then is made again, and
  billed once. So is one that's lost from the journal's end, which can also happen in this way:
  - A record whose sync fails is cut off again. If a kill or a second error stops that, the record looks
    saved, so `journal` and `bill` list it, and a run may go on from it.
  - A power cut may then lose that record. If it began a new 4 KB block, the disk may zero the later
    replies in that block too. Whatever doesn't then look like a lost end is damage, as when the
    journal goes on past the block.
- Damage to a journal stops its query until it's forgotten. So does a power cut on a disk that leaves
  stale bytes, and not zeros, in a write that it loses.

### Commands
- A query's name is free again once the query is forgotten, and one that's unanswerable or invalid
  doesn't take the name. Spacing, the case of keywords, `inner` and `outer` don't make it a different query.
- `run`, `bill`, `journal` and `forget` wait for a run of the same query that's under way. A `forget`
  also waits for any other `forget`.
- `run` exits with 3 if it can't write the bill, unless its reader has gone away.
- `queries` lists a query as finished, unfinished, running or damaged, and exits with 0 for all four.
