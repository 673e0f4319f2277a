// Joins in a left-joined source. A missing match is a row of blanks, so that nothing else has to
// tell it from a row of the table.
part of joins

// Some rows of a step's source, by the values that they have to share with these earlier places.
data Index { rows: List<Row>, places: List<Place>, by_key: Map<Key, List<Size>> }

fn Index.new(query: Query, step: Step, take rows: List<Row>) -> Index {
  source = query.relations[step.relation].source
  by_key = index_rows(source, rows, step.matches.map(each => each.column))
  Index { rows, places: step.matches.map(each => each.earlier), by_key }
}

// `where` drops the rows in `hidden`, so all that matters is whether one of them matches. Keeping
// them apart saves making every pair, only to find who has none.
data Sides { shown: Index, hidden: Index, shows_blank: Bool }

fn Sides.new(query: Query, step: Step, tests: [NullTest], take rows: List<Row>) -> Sides {
  source = query.relations[step.relation].source
  var shown = List<Row>(), hidden = List<Row>()
  for row in take rows {
    if not source.passes(row, step.filters) or not passes_tests(row, step.null_tests) { continue }
    if passes_tests(row, tests) { shown.push(row) } else { hidden.push(row) }
  }

  Sides {
    shown: Index(query, step, shown),
    hidden: Index(query, step, hidden),
    shows_blank: passes_tests(source.blank_row(), tests),
  }
}

// Returns the positions of the rows that match the combination.
fn Join.matches(self, step: Step, combination: Size, index: Index) -> List<Size> {
  found = index.by_key.get(@values_at(combination, index.places)) else return []
  found.filter(at => @passes_checks(step, combination, index.rows[at]))
}

fn Join.has_match(self, step: Step, combination: Size, index: Index) -> Bool {
  found = index.by_key.get(@values_at(combination, index.places)) else return false
  found.any(at => @passes_checks(step, combination, index.rows[at]))
}

// Returns positions among the shown rows, which the blank one follows.
fn Join.left_partners(
  self,
  step: Step,
  gate: [Rule],
  combination: Size,
  sides: Sides,
) -> List<Size> {
  if @passes_gate(combination, gate) {
    found = @matches(step, combination, sides.shown)
    if not found.is_empty() or not sides.shows_blank { return found }
    if @has_match(step, combination, sides.hidden) { return [] }
  }

  if sides.shows_blank { [sides.shown.rows.size] } else { [] }
}

// Joins in the rows that the step's source has for its keys, and applies `where`'s tests of them.
pub fn Join.add_left(edit self, step: Step, gate: [Rule], tests: [NullTest], take rows: List<Row>) {
  sides = Sides(@query, step, tests, rows)
  var kept = List<Size>(), partners = List<Size>()
  for combination in 0..@count {
    found = @left_partners(step, gate, combination, sides)
    kept.grow_by(found.size, combination)
    partners += found
  }

  var shown = take sides.shown.rows
  shown.push(@query.relations[step.relation].source.blank_row())
  @keep_pairs(step, shown, kept, partners)
}
