// Why a left join's gate and step together test just its `on`, and its keys miss no match.
part of answers

spec fn is_left_plan(left: LeftJoin, step: Step, gate: [Rule]) -> Bool {
  step.mention == left.mention
    and (every at: Size { left.earlier.has(at) == (at < left.mention) })
    and step.lookup < left.source().lookups.size
    and step.columns(left.query).size <= Size.max_items()
    and plans.is_plan(left.query, left.earlier, step)
    and gates.is_gate(left.query, left.earlier, gate)
}

// The keys are those that the join asks for.
spec fn are_left_keys(left: LeftJoin, join: Join, step: Step, gate: [Rule], keys: [Key]) -> Bool {
  identical(join.query, left.query) and every key: Key {
    keys.has(key) == join.asks_for(join.count, step.inputs, gate, key)
  }
}

proof fn match_is_kept(left: LeftJoin, step: Step, gate: [Rule], start: [Row], row: Row) {
  require is_left_plan(left, step, gate), start.size == left.mention + 1, meets_on(left, start, row)
  claim obeys_all(left.query.mentions, start, gate)
  claim step.keeps(left.query, with_row(start, step.mention, row))
  claim supplies(left.query, start, step.inputs, step.key_of(left.query, row))

  longer = with_row(start, step.mention, row)
  wanted_pair_is_kept(left.query, left.earlier, step, start, longer)
  queries.fits_as_written(left.query, left.earlier, longer)
  queries.only_called_rows_matter(left.query, left.earlier, longer, start)
}

proof fn kept_row_is_a_match(
  left: LeftJoin,
  step: Step,
  gate: [Rule],
  start: [Row],
  row: Row,
  asker: [Row],
) {
  require is_left_plan(left, step, gate), start.size == left.mention + 1
  require obeys_all(left.query.mentions, start, gate)
  require step.keeps(left.query, with_row(start, step.mention, row))
  require supplies(left.query, asker, step.inputs, step.key_of(left.query, row))
  claim meets_on(left, start, row)

  kept_pair_fits(left.query, left.earlier, step, start, row, asker)
  queries.fits_as_written(
    left.query,
    left.earlier + [step.mention],
    with_row(start, step.mention, row),
  )
}

spec fn were_asked_for(query: Query, step: Step, askers: [[Row]], rows: [Row]) -> Bool {
  every row in rows {
    any asker in askers { supplies(query, asker, step.inputs, step.key_of(query, row)) }
  }
}

proof fn step_finds_the_matches(
  left: LeftJoin,
  step: Step,
  gate: [Rule],
  askers: [[Row]],
  start: [Row],
  rows: [Row],
) {
  require is_left_plan(left, step, gate), start.size == left.mention + 1
  require were_asked_for(left.query, step, askers, rows)

  spec can_match = obeys_all(left.query.mentions, start, gate)
  claim rows.filter(row => meets_on(left, start, row))
    == if can_match { joins.matching_rows(left.query, step, start, rows) } else { [] }

  if rows.last() is some(last) {
    step_finds_the_matches(left, step, gate, askers, start, rows[..rows.size - 1])
    if meets_on(left, start, last) { match_is_kept(left, step, gate, start, last) }
    key = step.key_of(left.query, last)
    if can_match
        and step.keeps(left.query, with_row(start, step.mention, last))
        and askers.first_where(asker => supplies(left.query, asker, step.inputs, key))
          is some(asker) {
      kept_row_is_a_match(left, step, gate, start, last, asker)
    }
  }
}

spec fn waits(left: LeftJoin, step: Step, gate: [Rule], start: [Row], unanswered: [Key]) -> Bool {
  obeys_all(left.query.mentions, start, gate) and joins.awaits(left.query, step, start, unanswered)
}

proof fn step_makes_the_left_join(
  left: LeftJoin,
  step: Step,
  gate: [Rule],
  askers: [[Row]],
  starts: [[Row]],
  returned: Returned,
  unanswered: [Key],
) {
  require is_left_plan(left, step, gate), every start in starts { start.size == left.mention + 1 }
  require were_asked_for(left.query, step, askers, returned.rows)
  require every start in starts {
    returned.waiting.has(start) == waits(left, step, gate, start, unanswered)
  }

  claim starts.flat_map(
    each => left_extensions(
      left.query, step, gate, left.null_tests, each, returned.rows, unanswered,
    )
  ) == starts.flat_map(start => left_joined(left, start, returned))

  if starts.last() is some(last) {
    step_makes_the_left_join(
      left,
      step,
      gate,
      askers,
      starts[..starts.size - 1],
      returned,
      unanswered,
    )
    step_finds_the_matches(left, step, gate, askers, last, returned.rows)
  }
}

proof fn match_is_asked_for(
  left: LeftJoin,
  join: Join,
  step: Step,
  gate: [Rule],
  keys: [Key],
  number: Int,
  row: Row,
) {
  require is_left_plan(left, step, gate), are_left_keys(left, join, step, gate, keys)
  require 0 <= number < join.count, meets_on(left, join.combination(number), row)
  require every cell in row { cell.size <= Size.max_items() }
  claim any key in keys { step.key_of(left.query, row) == spelling(key) }
  claim obeys_all(left.query.mentions, join.combination(number), gate)
  claim supplies(left.query, join.combination(number), step.inputs, step.key_of(left.query, row))

  longer = Combination { rows: with_row(join.combination(number), step.mention, row) }
  match_is_kept(left, step, gate, join.combination(number), row)
  wanted_row_has_a_key(left.query, left.earlier, step, longer.rows)
}

pub proof fn left_turn_asks_rightly(
  left: LeftJoin,
  join: Join,
  step: Step,
  gate: [Rule],
  keys: [Key],
) {
  require is_left_plan(left, step, gate), are_left_keys(left, join, step, gate, keys)
  claim are_needed_by_on(left, join.combinations(), step.lookup, keys)

  query = left.query
  ids = plans.input_ids(query, left.mention, step.lookup)
  prove every key in keys {
    every number in 0..join.count {
      if obeys_all(query.mentions, join.combination(number), gate)
          and supplies(query, join.combination(number), step.inputs, spelling(key)) {
        any start in join.combinations() {
          query.fits(left.earlier, start)
            and plans.is_needed(query, left.earlier, start, ids, spelling(key))
        }
      }
    }
  } by {
    found = Combination { rows: join.combinations()[number] }
    plans.supplied_keys_are_needed(query, left.earlier, step, found.rows, spelling(key))
  }
}

pub proof fn left_turn_is_right(
  left: LeftJoin,
  join: Join,
  after: [[Row]],
  step: Step,
  gate: [Rule],
  keys: [Key],
  unanswered: [Key],
  now: Progress,
) {
  require is_left_plan(left, step, gate), are_left_keys(left, join, step, gate, keys)
  require now.is_stopped or unanswered.is_empty()

  spec had = now.replies

  require every key in keys {
    unanswered.has(key) or replies.is_answered(had.all, left.source().name, step.lookup, key)
  }

  spec rows = had.rows_for_all(left.source().name, step.lookup, keys)

  require after == join.combinations().flat_map(
    each => left_extensions(left.query, step, gate, left.null_tests, each, rows, unanswered)
  )

  claim is_left_join(left, join.combinations(), after, had.all, now.is_stopped)

  (source, starts) = (left.source(), join.combinations())
  prove rows == keys.flat_map(key => had.rows_for(source.name, step.lookup, key))
  returned = Returned {
    rows,
    waiting: starts.filter(start => waits(left, step, gate, start, unanswered)),
  }

  prove every row in rows { gave(source, had.all, row) }
  prove every number in 0..join.count {
    every row: Row {
      if meets_on(left, join.combination(number), row)
          and gave_when_asked(source, had.all, row)
          and not waits(left, step, gate, join.combination(number), unanswered) {
        rows.has(row)
      }
    }
  } by {
    match_is_asked_for(left, join, step, gate, keys, number, row)
    prove any key in keys { had.rows_for(source.name, step.lookup, key).has(row) }
  }

  prove has_all_matches(left, starts, had.all, returned)
  if gave_only_asked(source, had.all) {
    prove every row in rows {
      any key in keys { step.key_of(left.query, row) == spelling(key) }
    }

    step_makes_the_left_join(left, step, gate, starts, starts, returned, unanswered)
  }
}

proof fn more_replies_keep_the_matches(
  left: LeftJoin,
  starts: [[Row]],
  after: [[Row]],
  fewer: [Reply],
  all: [Reply],
  was_stopped: Bool,
  is_stopped: Bool,
) {
  require is_left_join(left, starts, after, fewer, was_stopped), fewer.is_prefix_of(all)
  require is_stopped or not was_stopped
  claim is_left_join(left, starts, after, all, is_stopped)
}

pub proof fn trail_goes_on(
  results: [[[Row]]],
  after: [[Row]],
  stages: Stages,
  then: Progress,
  now: Progress,
) {
  spec fewer = then.replies.all
  spec all = now.replies.all

  require 1 <= results.size <= stages.left_joins.size, fewer.is_prefix_of(all)
  require is_trail(results, stages, fewer, then.is_stopped), now.is_stopped or not then.is_stopped
  require is_left_join(
    stages.left_joins[results.size - 1],
    widened(results[results.size - 1]),
    after,
    all,
    now.is_stopped,
  )

  claim is_trail(results + [after], stages, all, now.is_stopped)

  prove is_answer(results[0], stages.plain, all, now.is_stopped)
  prove every at in 0..results.size - 1 {
    is_left_join(stages.left_joins[at], widened(results[at]), results[at + 1], all, now.is_stopped)
  } by {
    more_replies_keep_the_matches(
      stages.left_joins[at],
      widened(results[at]),
      results[at + 1],
      fewer,
      all,
      then.is_stopped,
      now.is_stopped,
    )
  }
}

spec fn keeps_start(left: LeftJoin, start: [Row], after: [[Row]], rows: [Row]) -> Bool {
  (every row in rows {
    if meets_on(left, start, row) and meets_tests(row, left.null_tests) {
      after.has(with_row(start, left.mention, row))
    }
  })
    and (after.has(with_row(start, left.mention, left.source().blanks()))
      or not meets_tests(left.source().blanks(), left.null_tests)
      or any row in rows { meets_on(left, start, row) })
}

proof fn start_is_kept(left: LeftJoin, starts: [[Row]], start: [Row], returned: Returned) {
  require starts.has(start), returned.waiting.is_empty()
  claim keeps_start(
    left,
    start,
    starts.flat_map(each => left_joined(left, each, returned)),
    returned.rows,
  )

  prove keeps_start(left, start, left_joined(left, start, returned), returned.rows)
  prove every longer in left_joined(left, start, returned) {
    starts.flat_map(each => left_joined(left, each, returned)).has(longer)
  }
}

spec fn hides_no_match(left: LeftJoin, all: [Reply], shown: [Row]) -> Bool {
  every row: Row {
    if meets_on(left, shown, row)
        and gave_when_asked(left.source(), all, row)
        and left.mention < shown.size {
      gave(left.source(), all, shown[left.mention]) and left.query.wants(shown)
    }
  }
}

proof fn start_hides_no_match(
  left: LeftJoin,
  starts: [[Row]],
  all: [Reply],
  returned: Returned,
  start: [Row],
  shown: [Row],
) {
  require has_all_matches(left, starts, all, returned), starts.has(start)
  require left_joined(left, start, returned).has(shown)
  claim hides_no_match(left, all, shown)

  prove every row: Row {
    with_row(shown, left.mention, row) == with_row(start, left.mention, row)
  }
}
