// Finds a combination's matches among the rows of a step's source, without trying them all.
part of joins

// Returns the positions of the rows, by their values in these columns.
fn index_rows(source: Source, rows: [Row], columns: [Size]) -> Map<Key, List<Size>> {
  claim every key: Key {
    (result.get(key) else []) == positions_of(source, rows, columns, spelling(key))
  }

  var by_key = Map<Key, List<Size>>()
  for at, row in rows {
    invariant every key: Key {
      (by_key.get(key) else []) == positions_of(source, rows[..at], columns, spelling(key))
    }

    if source.key(row, columns) is some(key) { by_key.get_or_insert(key, []).push(at) }
  }

  by_key
}

// Some rows of a step's source, by the values that they have to share with these earlier places.
data Index { rows: List<Row>, places: List<Place>, by_key: Map<Key, List<Size>> }

fn Index.new(query: Query, step: Step, take rows: List<Row>) -> Index {
  proved require step.relation < query.relations.size
    and every row in rows { step.lets_through(query, row) }
  claim result.rows == old rows and result.is_for(query, step)

  source = query.relations[step.relation].source
  by_key = index_rows(source, rows, step.matches.map(each => each.column))
  Index { rows, places: step.matches.map(each => each.earlier), by_key }
}

// Returns whether a combination and a row of the step's source meet the step's comparisons.
fn Join.passes_checks(self, step: Step, combination: Size, row: Row) -> Bool {
  proved require step.relation < @rows.size
  claim result
    == step.passes_checks(@query, with_row(@combination(combination), step.relation, row))

  step.checks.all(check => {
    left = @cell_beside(combination, step.relation, row, check.left)
    right = @cell_beside(combination, step.relation, row, check.right)
    check.comparison.holds(@query.kind_at(check.left), left, right)
  })
}

fn Join.cell_beside(self, combination: Size, relation: Size, row: Row, place: Place) -> Str {
  proved require relation < @rows.size
  claim result.bytes == cell_at(with_row(@combination(combination), relation, row), place)

  if place.relation == relation { row[place.column] } else { @cell(combination, place) }
}

// Returns the positions of the rows that have the combination's values.
fn Join.candidates(self, step: Step, combination: Size, index: Index) -> [Size] {
  proved require step.matches_alike(@query) and index.is_for(@query, step)
  claim every at in result { at < index.rows.size }
  claim matching_rows(@query, step, @combination(combination), index.rows)
    == rows_at(index.rows, passing(@query, step, @combination(combination), index.rows, result))

  key = @values_at(combination, index.places)
  proof candidates_are_enough(@query, step, @combination(combination), index.rows, key)
  index.by_key.get(key) else []
}

fn Join.matches(self, step: Step, combination: Size, index: Index) -> List<Size> {
  proved require step.matches_alike(@query) and index.is_for(@query, step)
  claim every at in result { at < index.rows.size }
  claim rows_at(index.rows, result)
    == matching_rows(@query, step, @combination(combination), index.rows)

  found = @candidates(step, combination, index)
  passed = found.filter(at => @passes_checks(step, combination, index.rows[at]))
  prove passed == passing(@query, step, @combination(combination), index.rows, found)
  passed
}

fn Join.has_match(self, step: Step, combination: Size, index: Index) -> Bool {
  proved require step.matches_alike(@query) and index.is_for(@query, step)
  claim result != matching_rows(@query, step, @combination(combination), index.rows).is_empty()

  @candidates(step, combination, index).any(at => @passes_checks(step, combination, index.rows[at]))
}
