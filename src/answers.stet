// What it means for a query's calls and its answer to be right. Only claims use this.
import ./gates
import ./joins { Join, agree_on, extensions, left_extensions, shown_rows, widened, with_row }
import ./plans { Step, supplies }
import ./queries { Query }
import ./replies { Replies, Reply }
import ./scopes { Combination, Rule, meets_tests, obeys_all }
import ./sources { Key, Source, spelling }
import ./stages { LeftJoin, Stages }
import ./values { Row }

part proofs/answers, proofs/left_answers

// The source's replies have only rows that have the keys that were asked for.
spec fn gave_only_asked(source: Source, all: [Reply]) -> Bool {
  every reply in all {
    if reply.source == source.name and source.lookups.get(reply.lookup) is some(columns) {
      every answer in reply.answers {
        every row in answer.rows { source.values_in(row, columns) == spelling(answer.key) }
      }
    }
  }
}

// The source gave this row whenever it was asked for the row's key.
spec fn gave_when_asked(source: Source, all: [Reply], row: Row) -> Bool {
  every reply in all {
    if reply.source == source.name and source.lookups.get(reply.lookup) is some(columns) {
      every answer in reply.answers {
        if source.values_in(row, columns) == spelling(answer.key) { answer.rows.has(row) }
      }
    }
  }
}

spec fn all_gave_only_asked(query: Query, all: [Reply]) -> Bool {
  opaque
  every mention in query.mentions { gave_only_asked(mention.source, all) }
}

spec fn all_gave_when_asked(query: Query, all: [Reply], rows: [Row]) -> Bool {
  opaque
  rows.size == query.mentions.size
    and every at, mention in query.mentions { gave_when_asked(mention.source, all, rows[at]) }
}

// The combination's row of each called mention is in a reply from that mention's source.
spec fn was_returned(query: Query, all: [Reply], called: [Int], rows: [Row]) -> Bool {
  opaque
  every at in called {
    0 <= at < rows.size and at < query.mentions.size and any reply in all {
      reply.source == query.mentions[at].source.name
        and any answer in reply.answers { answer.rows.has(rows[at]) }
    }
  }
}

// If the sources answered what they were asked, these are the combinations that obey the query.
// A stopped run may lack some.
pub spec fn is_answer(combinations: [[Row]], query: Query, all: [Reply], is_stopped: Bool) -> Bool {
  opaque
  (every rows in combinations {
    was_returned(query, all, range_list(0, query.mentions.size), rows)
  })
    and (not all_gave_only_asked(query, all) or every rows in combinations { query.wants(rows) })
    and every rows: List<Row> {
      if query.wants(rows) and all_gave_when_asked(query, all, rows) {
        is_stopped or combinations.has(rows)
      }
    }
}

// The rows that were returned before this turn have a combination that's not ruled out, and that
// needs the key.
spec fn is_needed_in_turn(
  query: Query,
  all: [Reply],
  earlier: [Size],
  ids: [Int],
  key: Key,
) -> Bool {
  opaque
  any found: Combination {
    was_returned(query, all, earlier, found.rows)
      and query.fits(earlier, found.rows)
      and plans.is_needed(query, earlier, found.rows, ids, spelling(key))
  }
}

pub spec fn are_needed(
  query: Query,
  all: [Reply],
  order: [Size],
  source: Source,
  lookup: Size,
  keys: [Key],
) -> Bool {
  opaque
  not all_gave_only_asked(query, all) or any turn, at in order {
    query.mentions.get(at)?.source == source and every key in keys {
      is_needed_in_turn(query, all, order[..turn], plans.input_ids(query, at, lookup), key)
    }
  }
}

spec fn meets_on(left: LeftJoin, start: [Row], row: Row) -> Bool {
  left.query.wants(with_row(start, left.mention, row))
}

spec fn gave(source: Source, all: [Reply], row: Row) -> Bool {
  any reply in all {
    reply.source == source.name and any answer in reply.answers { answer.rows.has(row) }
  }
}

// `waiting` has the combinations that may have more matches than these rows.
spec data Returned { rows: List<Row>, waiting: List<List<Row>> }

// The source gave each of the rows, and it has no other that meets the `on`.
spec fn has_all_matches(left: LeftJoin, starts: [[Row]], all: [Reply], returned: Returned) -> Bool {
  opaque
  (every row in returned.rows { gave(left.source(), all, row) }) and every start in starts {
    every row: Row {
      if meets_on(left, start, row) and gave_when_asked(left.source(), all, row) {
        returned.waiting.has(start) or returned.rows.has(row)
      }
    }
  }
}

// What a left join with these rows makes of one combination.
spec fn left_joined(left: LeftJoin, start: [Row], returned: Returned) -> [[Row]] {
  matches = returned.rows.filter(row => meets_on(left, start, row))
  shown_rows(left.source(), matches, left.null_tests, returned.waiting.has(start))
    .map(row => with_row(start, left.mention, row))
}

// If the source answered what it was asked, `after` is what the left join makes of `starts`.
pub spec fn is_left_join(
  left: LeftJoin,
  starts: [[Row]],
  after: [[Row]],
  all: [Reply],
  is_stopped: Bool,
) -> Bool {
  opaque
  not gave_only_asked(left.source(), all) or any returned: Returned {
    (is_stopped or returned.waiting.is_empty())
      and has_all_matches(left, starts, all, returned)
      and after == starts.flat_map(start => left_joined(left, start, returned))
  }
}

// The combinations that each stage of a query has left.
spec data Trail { results: List<List<List<Row>>> }

pub spec fn is_trail(results: [[[Row]]], stages: Stages, all: [Reply], is_stopped: Bool) -> Bool {
  opaque
  1 <= results.size <= stages.left_joins.size + 1
    and is_answer(results[0], stages.plain, all, is_stopped)
    and every at in 0..results.size - 1 {
      is_left_join(stages.left_joins[at], widened(results[at]), results[at + 1], all, is_stopped)
    }
}

// These are what the left joins, one after another, make of the plain joins' answer.
pub spec fn is_whole_answer(
  combinations: [[Row]],
  stages: Stages,
  all: [Reply],
  is_stopped: Bool,
) -> Bool {
  any trail: Trail {
    is_trail(trail.results, stages, all, is_stopped)
      and trail.results.get(stages.left_joins.size) == combinations
  }
}

// Each key is needed by a combination that the `on` doesn't rule out, as a plain join's is.
pub spec fn are_needed_by_on(left: LeftJoin, starts: [[Row]], lookup: Size, keys: [Key]) -> Bool {
  opaque
  ids = plans.input_ids(left.query, left.mention, lookup)
  every key in keys {
    any start in starts {
      left.query.fits(left.earlier, start)
        and plans.is_needed(left.query, left.earlier, start, ids, spelling(key))
    }
  }
}

spec fn has_same_start(left: LeftJoin, longer: [Row], start: [Row]) -> Bool {
  every at in 0..left.mention { longer.get(at) == start.get(at) }
}

// A client only goes if `where` drops each of its matches, or the blanks if it has none.
pub proof fn no_combination_is_lost(
  left: LeftJoin,
  starts: [[Row]],
  after: [[Row]],
  all: [Reply],
  start: [Row],
) {
  require is_left_join(left, starts, after, all, is_stopped: false),
    gave_only_asked(left.source(), all),
    starts.has(start)

  spec source = left.source()
  claim if left.null_tests.is_empty() {
    any longer in after { has_same_start(left, longer, start) }
  }

  claim every row: Row {
    if meets_on(left, start, row)
        and gave_when_asked(source, all, row)
        and meets_tests(row, left.null_tests) {
      after.has(with_row(start, left.mention, row))
    }
  }

  claim after.has(with_row(start, left.mention, source.blanks()))
    or not meets_tests(source.blanks(), left.null_tests)
    or any returned: Returned {
      any row in returned.rows { gave(source, all, row) and meets_on(left, start, row) }
    }

  prove every returned: Returned {
    if returned.waiting.is_empty()
        and after == starts.flat_map(each => left_joined(left, each, returned)) {
      keeps_start(left, start, after, returned.rows)
    }
  } by {
    start_is_kept(left, starts, start, returned)
  }

  prove has_same_start(left, with_row(start, left.mention, source.blanks()), start)
  prove every returned: Returned {
    every row in returned.rows {
      has_same_start(left, with_row(start, left.mention, row), start)
    }
  }
}

// Nobody is shown without a quote, if the source has one for them, even in a stopped run.
pub proof fn no_match_is_missed(
  left: LeftJoin,
  starts: [[Row]],
  after: [[Row]],
  all: [Reply],
  is_stopped: Bool,
  shown: [Row],
) {
  require is_left_join(left, starts, after, all, is_stopped),
    gave_only_asked(left.source(), all),
    after.has(shown)
  claim every row: Row {
    if meets_on(left, shown, row)
        and gave_when_asked(left.source(), all, row)
        and left.mention < shown.size {
      gave(left.source(), all, shown[left.mention]) and left.query.wants(shown)
    }
  }

  prove every returned: Returned {
    every start in starts {
      if has_all_matches(left, starts, all, returned)
          and left_joined(left, start, returned).has(shown) {
        hides_no_match(left, all, shown)
      }
    }
  } by {
    start_hides_no_match(left, starts, all, returned, start, shown)
  }
}
