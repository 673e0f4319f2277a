// Why looking a combination up on both sides finds what trying every row would.
part of joins

spec fn Index.is_for(self, query: Query, step: Step) -> Bool {
  relation = query.relations.get(step.relation) else return false
  columns = step.matches.map(each => each.column)
  @places == step.matches.map(each => each.earlier)
    and (every row in @rows { step.lets_through(query, row) })
    and every key: Key {
      (@by_key.get(key) else []) == positions_of(relation.source, @rows, columns, spelling(key))
    }
}

spec fn side(query: Query, step: Step, tests: [NullTest], rows: [Row], is_shown: Bool) -> [Row] {
  rows.filter(row => step.lets_through(query, row) and meets_tests(row, tests) == is_shown)
}

spec fn Sides.are_for(self, query: Query, step: Step) -> Bool {
  relation = query.relations.get(step.relation) else return false
  @shown.is_for(query, step)
    and @hidden.is_for(query, step)
    and @shown.rows == side(query, step, @tests, @rows, true)
    and @hidden.rows == side(query, step, @tests, @rows, false)
    and @shows_blank == meets_tests(relation.source.blanks(), @tests)
}

spec fn Sides.with_blank(self, query: Query, step: Step) -> [Row] {
  relation = query.relations.get(step.relation) else return []
  @shown.rows + [relation.source.blanks()]
}

spec fn are_earlier_inputs(inputs: [Input], positions: [Size], places: [Place]) -> Bool {
  positions.size == places.size
    and (every at, position in positions { inputs.get(position) == :earlier(places[at]) })
    and every position, input in inputs { input is not :earlier(_) or positions.has(position) }
}

spec fn Awaited.holds(self, query: Query, combination: [Row]) -> Bool {
  any values in @values {
    spelling(values) == @places.map(place => value_at(query.scope.mentions, combination, place))
  }
}

spec fn Awaited.is_for(self, step: Step) -> Bool {
  every query: Query, each: scopes.Combination {
    @holds(query, each.rows) == awaits(query, step, each.rows, @keys)
  }
}

spec fn rows_at(rows: [Row], positions: [Int]) -> [Row] {
  positions.map(at => rows.get(at) else [])
}

spec fn passing(
  query: Query,
  step: Step,
  combination: [Row],
  rows: [Row],
  positions: [Int],
) -> [Int] {
  positions.filter(
    at => step.passes_checks(query, with_row(combination, step.relation, rows.get(at) else []))
  )
}

proof fn same_rows_pass(
  query: Query,
  step: Step,
  combination: [Row],
  rows: [Row],
  others: [Row],
  positions: [Int],
) {
  require every at in positions { rows.get(at) == others.get(at) }
  claim passing(query, step, combination, rows, positions)
    == passing(query, step, combination, others, positions)

  if positions.size > 0 {
    same_rows_pass(query, step, combination, rows, others, positions[..positions.size - 1])
  }
}

proof fn candidates_are_enough(
  query: Query,
  step: Step,
  combination: [Row],
  rows: [Row],
  key: Key,
) {
  require step.matches_alike(query), combination.size == query.relations.size
  require spelling(key)
    == step.matches.map(each => value_at(query.scope.mentions, combination, each.earlier))
  require every row in rows { step.lets_through(query, row) }

  spec source = query.relations[step.relation].source
  spec columns = step.matches.map(each => each.column)
  claim matching_rows(query, step, combination, rows) == rows_at(
    rows,
    passing(query, step, combination, rows, positions_of(source, rows, columns, spelling(key))),
  )

  if rows.last() is some(last) {
    others = rows[..rows.size - 1]
    candidates_are_enough(query, step, combination, others, key)
    keeps_by_parts(query, step, combination, last, key)
    positions = positions_of(source, others, columns, spelling(key))
    passed = passing(query, step, combination, others, positions)
    prove every at in positions { rows.get(at) == others.get(at) }
    same_rows_pass(query, step, combination, rows, others, positions)
    prove passing(query, step, combination, rows, positions) == passed
    prove rows_at(rows, passed) == rows_at(others, passed)
  }
}

proof fn sides_have_the_matches(
  query: Query,
  step: Step,
  tests: [NullTest],
  combination: [Row],
  rows: [Row],
) {
  require step.relation < query.relations.size, combination.size == query.relations.size

  spec matches = matching_rows(query, step, combination, rows)
  spec shown = matching_rows(query, step, combination, side(query, step, tests, rows, true))
  spec hidden = matching_rows(query, step, combination, side(query, step, tests, rows, false))
  claim shown == matches.filter(row => meets_tests(row, tests))
  claim matches.size == shown.size + hidden.size

  if rows.size > 0 {
    sides_have_the_matches(query, step, tests, combination, rows[..rows.size - 1])
  }
}
