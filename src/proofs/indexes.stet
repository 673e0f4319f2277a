// Why looking rows up by their matched columns finds what trying every row would.
part of joins

spec fn positions_of(source: Source, rows: [Row], columns: [Size], values: [[u8]]) -> [Int] {
  claim every at in result { 0 <= at < rows.size }
  claim result.sorted((a, b) => a < b)

  last = rows.last() else return []
  others = positions_of(source, rows[..rows.size - 1], columns, values)
  if source.values_in(last, columns) == values { others + [rows.size - 1] } else { others }
}

spec fn Index.has_right_trees(self) -> Bool {
  (every _, positions in @by_key { positions.sorted((a, b) => a < b) })
    and every key, tree in @trees {
      tree.is_for(@rows, @bounds)
        and @by_key.get(key) is some(positions)
        and is_permutation(tree.positions(), positions)
    }
}

spec fn Index.is_like(self, other: Index) -> Bool {
  identical(self, Index { ..other, tries: @tries, trees: @trees })
}

spec fn Index.is_for(self, query: Query, step: Step) -> Bool {
  mention = query.mentions.get(step.mention) else return false
  columns = step.matches.map(each => each.column)
  @places == step.matches.map(each => each.earlier)
    and @bounds == step.bounds
    and @has_right_trees()
    and (every row in @rows { step.lets_through(query, row) })
    and every key: Key {
      (@by_key.get(key) else []) == positions_of(mention.source, @rows, columns, spelling(key))
    }
}

proof fn keeps_by_parts(query: Query, step: Step, combination: [Row], row: Row, key: Key) {
  require step.is_joinable(query), combination.size == query.mentions.size
  require spelling(key)
    == step.matches.map(each => value_at(query.mentions, combination, each.earlier))
  require step.lets_through(query, row)
  claim step.keeps(query, with_row(combination, step.mention, row))
    == (query.mentions[step.mention].source.values_in(row, step.matches.map(each => each.column))
        == spelling(key)
      and plans.is_in_bounds(row, step.bounds, combination))
}

spec fn rows_at(rows: [Row], positions: [Int]) -> [Row] {
  positions.map(at => rows.get(at) else [])
}

spec fn are_compared(step: Step, combination: [Row], cells: [Str]) -> Bool {
  cells.map(cell => cell.bytes) == step.bounds.map(bound => cell_at(combination, bound.earlier))
}

proof fn cells_stand_for_earlier_rows(step: Step, combination: [Row], row: Row, cells: [Str]) {
  require are_compared(step, combination, cells)
  claim plans.is_in_bounds(row, step.bounds, combination) == meets_bounds(row, step.bounds, cells)
}

proof fn index_finds_the_matches(
  query: Query,
  step: Step,
  combination: [Row],
  rows: [Row],
  key: Key,
  cells: [Str],
) {
  require step.is_joinable(query), combination.size == query.mentions.size
  require spelling(key)
    == step.matches.map(each => value_at(query.mentions, combination, each.earlier))
  require are_compared(step, combination, cells)
  require every row in rows { step.lets_through(query, row) }

  spec source = query.mentions[step.mention].source
  spec columns = step.matches.map(each => each.column)
  spec bounds = step.bounds
  claim matching_rows(query, step, combination, rows)
    == rows_at(rows, tried(rows, bounds, cells, positions_of(source, rows, columns, spelling(key))))

  if rows.last() is some(last) {
    others = rows[..rows.size - 1]
    index_finds_the_matches(query, step, combination, others, key, cells)
    keeps_by_parts(query, step, combination, last, key)
    cells_stand_for_earlier_rows(step, combination, last, cells)
    positions = positions_of(source, others, columns, spelling(key))
    passed = tried(others, bounds, cells, positions)
    prove every at in positions { rows.get(at) == others.get(at) }
    filter_same(
      positions,
      at => meets_bounds(rows.get(at) else [], bounds, cells),
      at => meets_bounds(others.get(at) else [], bounds, cells),
    )
    prove tried(rows, bounds, cells, positions) == passed
    prove rows_at(rows, passed) == rows_at(others, passed)
  }
}
