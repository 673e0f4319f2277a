// Joins in a left-joined source. A missing match is a row of blanks, so that nothing else has to
// tell it from a row of the table.
part of joins

// Returns the matches, or else one blank row, less those that `where` drops by these tests. A
// combination that's waiting for an answer may yet have a match, so it gets no blank row.
pub spec fn shown_rows(
  source: Source,
  matches: [Row],
  tests: [NullTest],
  is_waiting: Bool,
) -> [Row] {
  if is_waiting or not matches.is_empty() { return matches.filter(row => meets_tests(row, tests)) }
  if meets_tests(source.blanks(), tests) { [source.blanks()] } else { [] }
}

pub spec fn matching_rows(query: Query, step: Step, combination: [Row], rows: [Row]) -> [Row] {
  rows.filter(row => step.keeps(query, with_row(combination, step.mention, row)))
}

// The key has the combination's values for the inputs that earlier sources supply.
spec fn has_earlier_values(query: Query, step: Step, combination: [Row], key: Key) -> Bool {
  every at, input in step.inputs {
    if input is :earlier(place) {
      key.get(at)?.bytes == value_at(query.mentions, combination, place)
    }
  }
}

pub spec fn awaits(query: Query, step: Step, combination: [Row], keys: [Key]) -> Bool {
  any key in keys { has_earlier_values(query, step, combination, key) }
}

// Tries the combination with each of the rows, if it passes the gate.
pub spec fn left_extensions(
  query: Query,
  step: Step,
  gate: [Rule],
  tests: [NullTest],
  combination: [Row],
  rows: [Row],
  unanswered: [Key],
) -> [[Row]] {
  mention = query.mentions.get(step.mention) else return []
  can_match = obeys_all(query.mentions, combination, gate)
  matches = if can_match { matching_rows(query, step, combination, rows) } else { [] }
  is_waiting = can_match and awaits(query, step, combination, unanswered)
  shown_rows(mention.source, matches, tests, is_waiting)
    .map(row => with_row(combination, step.mention, row))
}

// `where` drops the rows in `hidden`, so all that matters is whether one of them matches. Keeping
// them apart saves making every pair, only to find who has none.
data Sides {
  shown: Index,
  hidden: Index,
  shows_blank: Bool,
  tests: ProofOnly<List<NullTest>>,
  rows: ProofOnly<List<Row>>,
}

fn Sides.new(query: Query, step: Step, tests: [NullTest], take rows: List<Row>) -> Sides {
  claim result.are_for(query, step) and result.tests == tests and result.rows == old rows

  source = query.mentions[step.mention].source
  var shown = List<Row>(), hidden = List<Row>()
  for at, row in take rows {
    invariant shown == side(query, step, tests, (old rows)[..at], true)
    invariant hidden == side(query, step, tests, (old rows)[..at], false)

    if not step.passes_alone(query, row) { continue }
    if passes_tests(row, tests) { shown.push(row) } else { hidden.push(row) }
  }

  Sides {
    shown: Index(query, step, shown),
    hidden: Index(query, step, hidden),
    shows_blank: passes_tests(source.blank_row(), tests),
    tests: proof_only(tests),
    rows: proof_only(old rows),
  }
}

// The values that a step's unanswered keys took from these earlier places. Their listed values are
// left out, so that a combination is looked up once, however many keys it supplies.
data Awaited { places: List<Place>, values: Set<Key>, keys: ProofOnly<List<Key>> }

fn Awaited.new(step: Step, unanswered: [Key]) -> Awaited {
  claim result.keys == unanswered and result.is_for(step)

  var places = List<Place>(), positions = List<Size>()
  for position, input in step.inputs {
    invariant are_earlier_inputs(step.inputs[..position], positions, places)

    :earlier(place) = input else continue
    places.push(place)
    positions.push(position)
  }

  supplied = unanswered.map(key => positions.map(at => key[at]))
  prove every query: Query, each: scopes.Combination {
    every at, key in unanswered {
      has_earlier_values(query, step, each.rows, key)
        == (spelling(supplied[at])
          == places.map(place => value_at(query.mentions, each.rows, place)))
    }
  }

  Awaited { places, values: Set.of(supplied), keys: proof_only(unanswered) }
}

fn Join.is_waiting(self, combination: Size, awaited: Awaited) -> Bool {
  claim result == awaited.holds(@query, @combination(combination))

  not awaited.values.is_empty() and awaited.values.has(@values_at(combination, awaited.places))
}

// Returns positions among the shown rows, which the blank one follows.
fn Join.left_partners(
  self,
  step: Step,
  gate: [Rule],
  combination: Size,
  edit sides: Sides,
  awaited: Awaited,
) -> List<Size> {
  proved require step.is_joinable(@query) and sides.are_for(@query, step) and awaited.is_for(step)
  claim sides.are_for(@query, step)
    and sides.tests == old sides.tests
    and sides.rows == old sides.rows
  claim every at in result { at <= sides.shown.rows.size }
  claim left_extensions(
    @query,
    step,
    gate,
    sides.tests,
    @combination(combination),
    sides.rows,
    awaited.keys,
  )
    == rows_at(sides.with_blank(@query, step), result)
      .map(row => with_row(@combination(combination), step.mention, row))

  proof sides_have_the_matches(@query, step, sides.tests, @combination(combination), sides.rows)
  if @passes_gate(combination, gate) {
    found = @matches(step, combination, edit sides.shown)
    if not found.is_empty() or not sides.shows_blank { return found }
    if @has_match(step, combination, edit sides.hidden) or @is_waiting(combination, awaited) {
      return []
    }
  }

  if sides.shows_blank { [sides.shown.rows.size] } else { [] }
}

// Joins in the rows that the step's source has for its keys, and applies `where`'s tests of them.
// `unanswered` has those of the keys that the source hasn't been asked for.
pub fn Join.add_left(
  edit self,
  step: Step,
  gate: [Rule],
  tests: [NullTest],
  take rows: List<Row>,
  unanswered: [Key],
) {
  proved require step.is_joinable(@query)
  claim identical(@query, old @query)
  claim @combinations() == (old self).combinations()
    .flat_map(each => left_extensions(@query, step, gate, tests, each, old rows, unanswered))

  var sides = Sides(@query, step, tests, rows)
  awaited = Awaited(step, unanswered)
  var kept = List<Size>(), partners = List<Size>()
  for combination in 0..@count {
    invariant sides.are_for(@query, step) and sides.tests == tests and sides.rows == old rows
    invariant are_pairs(
      self,
      step,
      sides.with_blank(@query, step),
      kept,
      partners,
      @combinations()[..combination]
        .flat_map(each => left_extensions(@query, step, gate, tests, each, old rows, unanswered)),
    )

    found = @left_partners(step, gate, combination, edit sides, awaited)
    kept.grow_by(found.size, combination)
    partners += found
  }

  var shown = take sides.shown.rows
  shown.push(@query.mentions[step.mention].source.blank_row())
  @keep_pairs(step, shown, kept, partners)
}
