// Why looking a combination up on both sides finds what trying every row would.
part of joins

spec fn side(query: Query, step: Step, tests: [NullTest], rows: [Row], is_shown: Bool) -> [Row] {
  rows.filter(row => step.lets_through(query, row) and meets_tests(row, tests) == is_shown)
}

spec fn Sides.are_for(self, query: Query, step: Step) -> Bool {
  mention = query.mentions.get(step.mention) else return false
  @shown.is_for(query, step)
    and @hidden.is_for(query, step)
    and @shown.rows == side(query, step, @tests, @rows, true)
    and @hidden.rows == side(query, step, @tests, @rows, false)
    and @shows_blank == meets_tests(mention.source.blanks(), @tests)
}

spec fn Sides.with_blank(self, query: Query, step: Step) -> [Row] {
  mention = query.mentions.get(step.mention) else return []
  @shown.rows + [mention.source.blanks()]
}

spec fn are_earlier_inputs(inputs: [Input], positions: [Size], places: [Place]) -> Bool {
  positions.size == places.size
    and (every at, position in positions { inputs.get(position) == :earlier(places[at]) })
    and every position, input in inputs { input is not :earlier(_) or positions.has(position) }
}

spec fn Awaited.holds(self, query: Query, combination: [Row]) -> Bool {
  any values in @values {
    spelling(values) == @places.map(place => value_at(query.mentions, combination, place))
  }
}

spec fn Awaited.is_for(self, step: Step) -> Bool {
  every query: Query, each: scopes.Combination {
    @holds(query, each.rows) == awaits(query, step, each.rows, @keys)
  }
}

proof fn sides_have_the_matches(
  query: Query,
  step: Step,
  tests: [NullTest],
  combination: [Row],
  rows: [Row],
) {
  require step.mention < query.mentions.size, combination.size == query.mentions.size

  spec matches = matching_rows(query, step, combination, rows)
  spec shown = matching_rows(query, step, combination, side(query, step, tests, rows, true))
  spec hidden = matching_rows(query, step, combination, side(query, step, tests, rows, false))
  claim shown == matches.filter(row => meets_tests(row, tests))
  claim matches.size == shown.size + hidden.size

  if rows.size > 0 {
    sides_have_the_matches(query, step, tests, combination, rows[..rows.size - 1])
  }
}
