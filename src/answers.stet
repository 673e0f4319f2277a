// What it means for a query's calls and its answer to be right. Only claims use this.
import ./joins { Join, agree_on, extensions, with_row }
import ./plans { Step, supplies }
import ./queries { Query }
import ./replies { Replies, Reply }
import ./scopes { Combination, is_wanted }
import ./sources { Key, Source, spelling }
import ./values { Row }

part proofs/answers

// The source's replies have only rows that have the keys that were asked for.
spec fn gave_only_asked(source: Source, all: [Reply]) -> Bool {
  every reply in all {
    if reply.source == source.name and source.lookups.get(reply.lookup) is some(columns) {
      every answer in reply.answers {
        every row in answer.rows { source.values_in(row, columns) == spelling(answer.key) }
      }
    }
  }
}

// The source gave this row whenever it was asked for the row's key.
spec fn gave_when_asked(source: Source, all: [Reply], row: Row) -> Bool {
  every reply in all {
    if reply.source == source.name and source.lookups.get(reply.lookup) is some(columns) {
      every answer in reply.answers {
        if source.values_in(row, columns) == spelling(answer.key) { answer.rows.has(row) }
      }
    }
  }
}

spec fn all_gave_only_asked(query: Query, all: [Reply]) -> Bool {
  opaque
  every relation in query.relations { gave_only_asked(relation.source, all) }
}

spec fn all_gave_when_asked(query: Query, all: [Reply], rows: [Row]) -> Bool {
  opaque
  rows.size == query.relations.size
    and every at, relation in query.relations { gave_when_asked(relation.source, all, rows[at]) }
}

// The combination's row of each called relation is in a reply from that relation's source.
spec fn was_returned(query: Query, all: [Reply], called: [Int], rows: [Row]) -> Bool {
  opaque
  every at in called {
    0 <= at < rows.size and at < query.relations.size and any reply in all {
      reply.source == query.relations[at].source.name
        and any answer in reply.answers { answer.rows.has(rows[at]) }
    }
  }
}

// If the sources answered what they were asked, these are the combinations that obey the query.
pub spec fn is_answer(combinations: [[Row]], query: Query, all: [Reply]) -> Bool {
  opaque
  (every rows in combinations {
    was_returned(query, all, range_list(0, query.relations.size), rows)
  })
    and (not all_gave_only_asked(query, all)
      or every rows in combinations { is_wanted(query.scope, rows) })
    and every rows: List<Row> {
      if is_wanted(query.scope, rows) and all_gave_when_asked(query, all, rows) {
        combinations.has(rows)
      }
    }
}

// The rows that were returned before this turn have a combination that's not ruled out, and that
// needs the key.
spec fn is_needed_in_turn(
  query: Query,
  all: [Reply],
  earlier: [Size],
  ids: [Int],
  key: Key,
) -> Bool {
  opaque
  any found: Combination {
    was_returned(query, all, earlier, found.rows)
      and query.fits(earlier, found.rows)
      and plans.is_needed(query, earlier, found.rows, ids, spelling(key))
  }
}

pub spec fn are_needed(
  query: Query,
  all: [Reply],
  order: [Size],
  source: Source,
  lookup: Size,
  keys: [Key],
) -> Bool {
  opaque
  not all_gave_only_asked(query, all) or any turn, at in order {
    query.relations.get(at)?.source == source and every key in keys {
      is_needed_in_turn(query, all, order[..turn], plans.input_ids(query, at, lookup), key)
    }
  }
}
