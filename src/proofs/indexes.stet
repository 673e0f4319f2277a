// Why looking rows up by their matched columns finds what trying every row would.
part of joins

spec fn positions_of(source: Source, rows: [Row], columns: [Size], values: [[u8]]) -> [Int] {
  claim every at in result { 0 <= at < rows.size }

  last = rows.last() else return []
  others = positions_of(source, rows[..rows.size - 1], columns, values)
  if source.values_in(last, columns) == values { others + [rows.size - 1] } else { others }
}

spec fn Index.is_for(self, query: Query, step: Step) -> Bool {
  relation = query.relations.get(step.relation) else return false
  columns = step.matches.map(each => each.column)
  @places == step.matches.map(each => each.earlier)
    and (every row in @rows { step.lets_through(query, row) })
    and every key: Key {
      (@by_key.get(key) else []) == positions_of(relation.source, @rows, columns, spelling(key))
    }
}

proof fn keeps_by_parts(query: Query, step: Step, combination: [Row], row: Row, key: Key) {
  require step.matches_alike(query), combination.size == query.relations.size
  require spelling(key)
    == step.matches.map(each => value_at(query.scope.mentions, combination, each.earlier))
  require step.lets_through(query, row)
  claim step.keeps(query, with_row(combination, step.relation, row))
    == (query.relations[step.relation].source.values_in(row, step.matches.map(each => each.column))
        == spelling(key)
      and step.passes_checks(query, with_row(combination, step.relation, row)))
}

spec fn rows_at(rows: [Row], positions: [Int]) -> [Row] {
  positions.map(at => rows.get(at) else [])
}

spec fn passing(
  query: Query,
  step: Step,
  combination: [Row],
  rows: [Row],
  positions: [Int],
) -> [Int] {
  positions.filter(
    at => step.passes_checks(query, with_row(combination, step.relation, rows.get(at) else []))
  )
}

proof fn same_rows_pass(
  query: Query,
  step: Step,
  combination: [Row],
  rows: [Row],
  others: [Row],
  positions: [Int],
) {
  require every at in positions { rows.get(at) == others.get(at) }
  claim passing(query, step, combination, rows, positions)
    == passing(query, step, combination, others, positions)

  if positions.size > 0 {
    same_rows_pass(query, step, combination, rows, others, positions[..positions.size - 1])
  }
}

proof fn candidates_are_enough(
  query: Query,
  step: Step,
  combination: [Row],
  rows: [Row],
  key: Key,
) {
  require step.matches_alike(query), combination.size == query.relations.size
  require spelling(key)
    == step.matches.map(each => value_at(query.scope.mentions, combination, each.earlier))
  require every row in rows { step.lets_through(query, row) }

  spec source = query.relations[step.relation].source
  spec columns = step.matches.map(each => each.column)
  claim matching_rows(query, step, combination, rows) == rows_at(
    rows,
    passing(query, step, combination, rows, positions_of(source, rows, columns, spelling(key))),
  )

  if rows.last() is some(last) {
    others = rows[..rows.size - 1]
    candidates_are_enough(query, step, combination, others, key)
    keeps_by_parts(query, step, combination, last, key)
    positions = positions_of(source, others, columns, spelling(key))
    passed = passing(query, step, combination, others, positions)
    prove every at in positions { rows.get(at) == others.get(at) }
    same_rows_pass(query, step, combination, rows, others, positions)
    prove passing(query, step, combination, rows, positions) == passed
    prove rows_at(rows, passed) == rows_at(others, passed)
  }
}
