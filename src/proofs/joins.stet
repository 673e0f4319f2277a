// Why looking rows up by their matched columns finds what trying every row would.
part of joins

spec fn positions_of(source: Source, rows: [Row], columns: [Size], values: [[u8]]) -> [Int] {
  claim every at in result { 0 <= at < rows.size }

  last = rows.last() else return []
  others = positions_of(source, rows[..rows.size - 1], columns, values)
  if source.values_in(last, columns) == values { others + [rows.size - 1] } else { others }
}

// Tries the combination with the rows at these positions, by the step's checks alone.
spec fn checked(
  query: Query,
  step: Step,
  combination: [Row],
  rows: [Row],
  positions: [Int],
) -> [[Row]] {
  positions
    .map(at => with_row(combination, step.relation, rows.get(at) else []))
    .filter(longer => step.passes_checks(query, longer))
}

spec fn are_pairs(
  join: Join,
  step: Step,
  rows: [Row],
  kept: [Size],
  partners: [Size],
  made: [[Row]],
) -> Bool {
  kept.size == made.size and partners.size == made.size and every number in 0..made.size {
    partners[number] < rows.size
      and made[number]
        == with_row(join.combination(kept[number]), step.relation, rows[partners[number]])
  }
}

proof fn keeps_by_parts(query: Query, step: Step, combination: [Row], row: Row, key: Key) {
  require step.matches_alike(query), combination.size == query.relations.size
  require spelling(key)
    == step.matches.map(each => value_at(query.scope.mentions, combination, each.earlier))
  require step.lets_through(query, row)
  claim step.keeps(query, with_row(combination, step.relation, row))
    == (query.relations[step.relation].source.values_in(row, step.matches.map(each => each.column))
        == spelling(key)
      and step.passes_checks(query, with_row(combination, step.relation, row)))
}

proof fn matching_rows_are_enough(
  query: Query,
  step: Step,
  combination: [Row],
  rows: [Row],
  key: Key,
) {
  require step.matches_alike(query), combination.size == query.relations.size
  require spelling(key)
    == step.matches.map(each => value_at(query.scope.mentions, combination, each.earlier))
  require every row in rows { step.lets_through(query, row) }

  claim extensions(query, step, combination, rows) == checked(
    query,
    step,
    combination,
    rows,
    positions_of(
      query.relations[step.relation].source,
      rows,
      step.matches.map(each => each.column),
      spelling(key),
    ),
  )

  if rows.last() is some(last) {
    others = rows[..rows.size - 1]
    matching_rows_are_enough(query, step, combination, others, key)
    keeps_by_parts(query, step, combination, last, key)
    positions = positions_of(
      query.relations[step.relation].source,
      others,
      step.matches.map(each => each.column),
      spelling(key),
    )
    prove positions.map(at => with_row(combination, step.relation, rows.get(at) else []))
      == positions.map(at => with_row(combination, step.relation, others.get(at) else []))
  }
}

proof fn filtering_one(query: Query, step: Step, combination: [Row], rows: [Row]) {
  require step.relation < query.relations.size, combination.size == query.relations.size
  claim extensions(query, step, combination, rows)
    == extensions(query, step, combination, rows.filter(row => step.lets_through(query, row)))

  if rows.size > 0 {
    filtering_one(query, step, combination, rows[..rows.size - 1])
  }
}

proof fn filtering_first(query: Query, step: Step, combinations: [[Row]], rows: [Row]) {
  require step.relation < query.relations.size
  require every each in combinations { each.size == query.relations.size }
  claim combinations.flat_map(each => extensions(query, step, each, rows)) == combinations.flat_map(
    each => extensions(query, step, each, rows.filter(row => step.lets_through(query, row)))
  )

  if combinations.last() is some(last) {
    filtering_first(query, step, combinations[..combinations.size - 1], rows)
    filtering_one(query, step, last, rows)
  }
}
