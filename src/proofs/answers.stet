// Why each turn keeps the join right, so that the last one leaves the answer.
part of answers

// How far a run has got, at some moment.
pub spec data Progress { replies: Replies, is_stopped: Bool }

// `after` is what `before` becomes when the step asks for these keys, and is given these rows.
spec fn is_turn(
  before: Join,
  after: Join,
  earlier: [Size],
  step: Step,
  keys: [Key],
  rows: [Row],
) -> Bool {
  plans.is_plan(before.query, earlier, step)
    and step.mention < before.query.mentions.size
    and step.columns(before.query).size <= Size.max_items()
    and identical(after.query, before.query)
    and (every key: Key {
      keys.has(key) == before.asks_for(before.count, step.inputs, [], key)
    })
    and after.combinations()
      == before.combinations().flat_map(each => extensions(before.query, step, each, rows))
}

proof fn each_is_a_kept_pair(query: Query, step: Step, starts: [[Row]], rows: [Row]) {
  claim every longer in starts.flat_map(each => extensions(query, step, each, rows)) {
    step.keeps(query, longer) and any start in starts {
      any row in rows { identical(longer, with_row(start, step.mention, row)) }
    }
  }
}

proof fn kept_pair_fits(
  query: Query,
  earlier: [Size],
  step: Step,
  start: [Row],
  row: Row,
  asker: [Row],
) {
  require plans.is_plan(query, earlier, step),
    query.fits(earlier, start),
    start.size == query.mentions.size
  require supplies(query, asker, step.inputs, step.key_of(query, row))
  require step.keeps(query, with_row(start, step.mention, row))
  claim query.fits(earlier + [step.mention], with_row(start, step.mention, row))

  longer = with_row(start, step.mention, row)
  queries.only_called_rows_matter(query, earlier, start, longer)
  plans.kept_rows_fit(query, earlier, step, longer, step.key_of(query, row), asker)
}

proof fn wanted_pair_is_kept(
  query: Query,
  earlier: [Size],
  step: Step,
  start: [Row],
  wanted: [Row],
) {
  require plans.is_plan(query, earlier, step), query.wants(wanted), step.mention < wanted.size
  require start.size == query.mentions.size, wanted.size == query.mentions.size
  require agree_on(earlier, start, wanted)
  claim step.keeps(query, with_row(start, step.mention, wanted[step.mention]))
  claim supplies(query, start, step.inputs, step.key_of(query, wanted[step.mention]))

  (called, row) = (earlier + [step.mention], wanted[step.mention])
  longer = with_row(start, step.mention, row)
  plans.inputs_come_from_earlier(query, earlier, step)
  queries.fits_as_written(query, called, wanted)
  queries.only_called_rows_matter(query, called, wanted, longer)
  plans.fitting_rows_are_kept(query, earlier, step, longer, step.key_of(query, row))
}

proof fn wanted_row_has_a_key(query: Query, earlier: [Size], step: Step, wanted: [Row]) {
  require plans.is_plan(query, earlier, step), query.wants(wanted)
  require step.mention < wanted.size, wanted.size == query.mentions.size
  require step.columns(query).size <= Size.max_items(),
    every cell in wanted[step.mention] { cell.size <= Size.max_items() }
  claim any key: Key { spelling(key) == step.key_of(query, wanted[step.mention]) }

  queries.fits_as_written(query, earlier + [step.mention], wanted)
  plans.fitting_rows_have_a_key(query, earlier, step, wanted)
  source = query.mentions[step.mention].source
  sources.values_make_a_key(source, wanted[step.mention], step.columns(query))
}

// If each of the rows has one of the keys, the step lets in no combination that it shouldn't.
proof fn turn_adds_nothing_wrong(
  before: Join,
  after: Join,
  earlier: [Size],
  step: Step,
  keys: [Key],
  rows: [Row],
) {
  require is_turn(before, after, earlier, step, keys, rows), before.has_only_fitting(earlier)
  require every row in rows {
    any key in keys { step.key_of(before.query, row) == spelling(key) }
  }

  claim after.has_only_fitting(earlier + [step.mention])

  query = before.query
  each_is_a_kept_pair(query, step, before.combinations(), rows)
  prove every start in before.combinations() {
    every row in rows {
      if step.keeps(query, with_row(start, step.mention, row)) {
        query.fits(earlier + [step.mention], with_row(start, step.mention, row))
      }
    }
  } by {
    if before.combinations()
          .first_where(asker => supplies(query, asker, step.inputs, step.key_of(query, row)))
        is some(asker) {
      kept_pair_fits(query, earlier, step, start, row, asker)
    } else {
      prove not any key in keys { step.key_of(query, row) == spelling(key) }
    }
  }
}

// A wanted combination's key is among the keys. If its row is then among the rows, it's kept.
proof fn turn_loses_nothing(
  before: Join,
  after: Join,
  earlier: [Size],
  step: Step,
  keys: [Key],
  rows: [Row],
  wanted: [Row],
) {
  require is_turn(before, after, earlier, step, keys, rows), before.has_start_of(wanted, earlier)
  require wanted.size == before.query.mentions.size, before.query.wants(wanted)
  require every cell in wanted[step.mention] { cell.size <= Size.max_items() }
  claim any key in keys {
    step.key_of(before.query, wanted[step.mention]) == spelling(key)
  }

  claim if rows.has(wanted[step.mention]) { after.has_start_of(wanted, earlier + [step.mention]) }

  row = wanted[step.mention]
  wanted_row_has_a_key(before.query, earlier, step, wanted)
  prove every start in before.combinations() {
    if agree_on(earlier, start, wanted) {
      (any key in keys { step.key_of(before.query, row) == spelling(key) })
        and (not rows.has(row) or after.has_start_of(wanted, earlier + [step.mention]))
    }
  } by {
    wanted_pair_is_kept(before.query, earlier, step, start, wanted)
    if rows.has(row) {
      longer = with_row(start, step.mention, row)
      prove extensions(before.query, step, start, rows).has(longer)
      prove after.combinations().has(longer) and agree_on(earlier + [step.mention], longer, wanted)
    }
  }
}

// After the turns of `called`, the join has no combination that's ruled out, and lacks none that's
// wanted unless the run has stopped.
pub spec fn is_right(join: Join, called: [Size], all: [Reply], is_stopped: Bool) -> Bool {
  opaque
  (every rows in join.combinations() { was_returned(join.query, all, called, rows) })
    and (not all_gave_only_asked(join.query, all) or join.has_only_fitting(called))
    and every rows: List<Row> {
      if join.query.wants(rows) and all_gave_when_asked(join.query, all, rows) {
        is_stopped or join.has_start_of(rows, called)
      }
    }
}

proof fn more_replies_keep_it_right(
  join: Join,
  called: [Size],
  fewer: [Reply],
  all: [Reply],
  is_stopped: Bool,
) {
  require is_right(join, called, fewer, is_stopped), fewer.is_prefix_of(all)
  claim is_right(join, called, all, is_stopped)
}

pub proof fn turn_keeps_it_right(
  before: Join,
  after: Join,
  earlier: [Size],
  step: Step,
  keys: [Key],
  then: Progress,
  now: Progress,
) {
  require is_right(before, earlier, then.replies.all, then.is_stopped)
  require then.replies.all.is_prefix_of(now.replies.all), now.is_stopped or not then.is_stopped
  require before.query.mentions.get(step.mention)?.source is some(source)
    and step.lookup < source.lookups.size
    and is_turn(
      before,
      after,
      earlier,
      step,
      keys,
      now.replies.rows_for_all(source.name, step.lookup, keys),
    )
    and (now.is_stopped or every key in keys {
      replies.is_answered(now.replies.all, source.name, step.lookup, key)
    })

  claim is_right(after, earlier + [step.mention], now.replies.all, now.is_stopped)

  Progress { replies: had, is_stopped } = now
  more_replies_keep_it_right(before, earlier, then.replies.all, had.all, then.is_stopped)
  query = before.query
  source = query.mentions[step.mention].source
  rows = had.rows_for_all(source.name, step.lookup, keys)
  prove rows == keys.flat_map(key => had.rows_for(source.name, step.lookup, key))
  prove every row in rows {
    any reply in had.all {
      reply.source == source.name and any answer in reply.answers { answer.rows.has(row) }
    }
  }

  each_is_a_kept_pair(query, step, before.combinations(), rows)

  if all_gave_only_asked(query, had.all) {
    prove every key in keys {
      every row in had.rows_for(source.name, step.lookup, key) {
        step.key_of(query, row) == spelling(key)
      }
    }

    turn_adds_nothing_wrong(before, after, earlier, step, keys, rows)
  }

  prove every wanted: List<Row> {
    if not is_stopped and query.wants(wanted) and all_gave_when_asked(query, had.all, wanted) {
      after.has_start_of(wanted, earlier + [step.mention])
    }
  } by {
    turn_loses_nothing(before, after, earlier, step, keys, rows, wanted)
    prove any key in keys {
      had.rows_for(source.name, step.lookup, key).has(wanted[step.mention])
    }

    prove rows.has(wanted[step.mention])
  }
}

pub proof fn last_turn_is_the_answer(join: Join, order: [Size], now: Progress) {
  require is_right(join, order, now.replies.all, now.is_stopped),
    every at in 0..join.query.mentions.size { order.has(at) }
  claim is_answer(join.combinations(), join.query, now.replies.all, now.is_stopped)

  prove every rows in join.combinations() {
    if all_gave_only_asked(join.query, now.replies.all) { join.query.wants(rows) }
  } by {
    queries.fits_as_written(join.query, order, rows)
  }
}

pub proof fn turn_asks_rightly(
  join: Join,
  order: [Size],
  turn: Int,
  step: Step,
  keys: [Key],
  now: Progress,
) {
  require 0 <= turn < order.size,
    step.mention == order[turn],
    step.mention < join.query.mentions.size
  require is_right(join, order[..turn], now.replies.all, now.is_stopped),
    plans.is_plan(join.query, order[..turn], step)
  require every key in keys { join.asks_for(join.count, step.inputs, [], key) }
  claim are_needed(
    join.query,
    now.replies.all,
    order,
    join.query.mentions[step.mention].source,
    step.lookup,
    keys,
  )

  (query, earlier) = (join.query, order[..turn])
  ids = plans.input_ids(query, step.mention, step.lookup)
  prove every key in keys {
    every number in 0..join.count {
      if all_gave_only_asked(query, now.replies.all)
          and supplies(query, join.combination(number), step.inputs, spelling(key)) {
        is_needed_in_turn(query, now.replies.all, earlier, ids, key)
      }
    }
  } by {
    found = Combination { rows: join.combinations()[number] }
    plans.supplied_keys_are_needed(query, earlier, step, found.rows, spelling(key))
  }
}
