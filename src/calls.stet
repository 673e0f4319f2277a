// The only place where a source is called.
import io
import ./budgets { Budget, billed, would_overspend }
import ./journals { Journal }
import ./replies { Reply, is_answered }
import ./reports
import ./sources { Filter, Key, Request }
import ./tables { Table }

fn call_and_record(edit journal: Journal, table: Table, request: Request, is_traced: Bool) {
  proved require journal.is_saved()

  // The bill will have this call at the charge that its source has now.
  proved require journal.history.start.has_source(table.source)
  proved require table.source.accepts(request)
  proved require every key in request.keys { request.keys.count_of(key) == 1 }
  proved require every key in request.keys {
    not is_answered(journal.history.replies.all, table.source.name, request.lookup, key)
  }

  claim journal.history.start == old journal.history.start

  // It makes just that call, and only returns once the reply is in the journal.
  claim Table.call.calls.size <= 1
  claim before Table.call(callee, sent) {
    callee.source == table.source
      and sent.lookup == request.lookup
      and sent.keys == request.keys
      and sent.filters == request.filters
  }

  claim before Journal.record(_, reply) { Table.call returned reply.answers }
  claim if succeeds { Journal.record returned _ and journal.is_saved() }
  claim if succeeds {
    billed(journal.history) == billed(old journal.history) + table.source.charge.units
  }

  claim if succeeds {
    journal.history.replies.all.last() is some(reply)
      and journal.history.replies.all == old journal.history.replies.all + [reply]
      and reply.answers.size == request.keys.size
  }

  claim if succeeds {
    every key: Key {
      is_answered(journal.history.replies.all, table.source.name, request.lookup, key)
        == (request.keys.has(key)
          or is_answered(old journal.history.replies.all, table.source.name, request.lookup, key))
    }
  }

  if is_traced {
    io.print_error("calling {reports.call_text(table.source, request.lookup, request.keys)}")
  }

  answers = table.call(request)
  journal.record(Reply { source: table.source.name, lookup: request.lookup, answers })
}

// Requests those of the keys that the journal has no answer for, in full batches, until the budget
// refuses one.
pub fn fetch(
  edit journal: Journal,
  edit budget: Budget,
  table: Table,
  lookup: Size,
  keys: [Key],
  filters: [Filter],
  is_traced: Bool,
) {
  proved require journal.is_saved() and journal.history.start.has_source(table.source)
  proved require table.source.lookups.get(lookup) is some(inputs)
    and every key in keys { key.size == inputs.size }
  proved require budget.spent == billed(journal.history)
  claim journal.history.start == old journal.history.start
  claim if succeeds { journal.is_saved() }
  claim if succeeds {
    (old journal.history.replies.all).is_prefix_of(journal.history.replies.all)
  }

  claim if succeeds and not budget.is_stopped() {
    every key in keys {
      is_answered(journal.history.replies.all, table.source.name, lookup, key)
    }
  }

  claim budget.limit == old budget.limit
  claim if succeeds { budget.spent == billed(journal.history) }
  claim before Table.call(_, _) { not Budget.spend returned false }
  claim if Budget.spend returned false { budget.is_stopped() }
  claim if (old budget).is_stopped() { Table.call never called and budget.stop == old budget.stop }

  claim before call_and_record(so_far, callee, _, _) {
    not would_overspend(old budget.limit, so_far.history, callee.source)
  }

  // It sends nothing else, and every call but its last is full. No key is sent twice, so no fewer
  // calls would do.
  claim before call_and_record(_, callee, request, _) {
    callee.source == table.source
      and request.lookup == lookup
      and request.filters == filters
      and every key in request.keys { keys.has(key) }
  }

  claim if succeeds {
    every at in (old journal.history.replies.all).size..journal.history.replies.all.size - 1 {
      journal.history.replies.all[at].answers.size == table.source.batch_size
    }
  }

  var batch = Set<Key>()
  for at, key in keys {
    invariant journal.is_saved() and budget.spent == billed(journal.history)
    invariant (old journal.history.replies.all).is_prefix_of(journal.history.replies.all)
    invariant every reply in journal.history.replies.all[(old journal.history.replies.all).size..] {
      reply.answers.size == table.source.batch_size
    }

    invariant batch.size < table.source.batch_size
    invariant every waiting in batch {
      keys.has(waiting)
        and waiting.size == table.source.lookups[lookup].size
        and not is_answered(journal.history.replies.all, table.source.name, lookup, waiting)
    }

    invariant every seen in keys[..at] {
      batch.has(seen) or is_answered(journal.history.replies.all, table.source.name, lookup, seen)
    }

    if journal.history.replies.has(table.source.name, lookup, key) { continue }
    batch.add(key)
    if batch.size < table.source.batch_size { continue }
    if not budget.spend(table.source) { return }
    call_and_record(edit journal, table, Request { lookup, keys: batch.keys(), filters }, is_traced)
    batch = Set()
  }

  if batch.is_empty() or not budget.spend(table.source) { return }
  call_and_record(edit journal, table, Request { lookup, keys: batch.keys(), filters }, is_traced)
}
