# Notes

## Open questions about the spec
- **Is a call billed if a kill comes before its reply is journaled?** Here it isn't. That one call is
  made again and billed once, so a query's bill is the same however often it's killed. The sources
  are local, so nobody else has counted the lost call. A remote insurer might have.
- **What if a source is replaced while a query is unfinished?** Here the query refuses to go on,
  since its answer would mix two editions of a table. Adding the earlier table again lets it finish.
- **Does the order have to be the cheapest?** The spec asks for a workable one. The planner prefers
  cheap sources first, but doesn't promise the lowest bill.

## Rules that must always hold
1. No source is called without its required inputs, or with too large a batch.
2. A query is declared unanswerable only when no ordering of its sources works.
3. A reply that's been journaled is never requested again during that query, even after a kill.
4. The answer has just the rows that joining and filtering the whole tables would give.
5. The bill has each journaled call once, at its source's charge, and nothing else.
6. A kill, a power cut or a damaged file never leads to a wrong answer.
