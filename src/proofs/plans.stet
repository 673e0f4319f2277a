// What each part of a step holds, and why that tests just what the query asks.
part of plans

spec fn holds_id(query: Query, called: [Size], place: Place, id: Int) -> Bool {
  query.has_called(called, place) and id_at(query.ids, place) == id
}

spec fn is_held(query: Query, called: [Size], id: Int) -> Bool {
  any place: Place { holds_id(query, called, place, id) }
}

// The last mention to be called is the origin only if no other holds the variable.
spec fn is_origin(query: Query, called: [Size], id: Int, found: Place?) -> Bool {
  place = found else return not is_held(query, called, id)
  holds_id(query, called, place, id)
    and query.ids[place.mention].find_where(each => each == id) == place.column
    and every turn in 0..called.size {
      called[..turn].has(place.mention) or not is_held(query, called[..turn], id)
    }
}

spec fn is_input(query: Query, earlier: [Size], ids: [Size], position: Int, input: Input) -> Bool {
  id = ids.get(position) else return false
  match input {
    :earlier(place) => holds_id(query, earlier, place, id)
    :same_as(other) => not is_held(query, earlier, id)
      and other < position
      and ids[other] == id
      and not ids[..other].has(id)
    :listed(choices) => not is_held(query, earlier, id)
      and not ids[..position].has(id)
      and query.variables.get(id) is some(variable)
      and variable.has_choices(choices)
  }
}

spec fn is_filter(query: Query, at: Size, filter: Filter) -> Bool {
  place = Place { mention: at, column: filter.column }
  has_place(query.mentions, place)
    and query.variables.get(id_at(query.ids, place)) is some(variable)
    and variable.conditions.has(filter.condition)
}

spec fn has_filters(query: Query, filters: [Filter], column: Size, id: Int) -> Bool {
  query.variables.get(id) is some(variable) and every condition in variable.conditions {
    any filter in filters {
      filter.column == column and identical(filter.condition, condition)
    }
  }
}

spec fn names(check: Check, mention: Size) -> Bool {
  check.left.mention == mention or check.right.mention == mention
}

spec fn is_check(query: Query, called: [Size], check: Check) -> Bool {
  (left, right) = (id_at(query.ids, check.left), id_at(query.ids, check.right))
  query.has_called(called, check.left)
    and query.has_called(called, check.right)
    and ((check.comparison is :equal
        and left == right
        and query.variables.get(left) is some(variable)
        and variable.needs_value)
      or any link in query.links {
        link.left == left and link.comparison == check.comparison and link.right == right
      })
}

// A new variable's other columns are all compared with its first.
spec fn ties_column(query: Query, earlier: [Size], checks: [Check], place: Place) -> Bool {
  id = id_at(query.ids, place)
  if query.variables.get(id) is some(variable)
      and variable.needs_value
      and not is_held(query, earlier, id) {
    first = query.ids[place.mention].find_where(each => each == id)
    first == place.column or any check in checks {
      check.comparison is :equal
        and check.right == place
        and check.left.mention == place.mention
        and first == check.left.column
    }
  } else {
    true
  }
}

spec fn checks_link(
  query: Query,
  earlier: [Size],
  at: Size,
  checks: [Check],
  link: queries.Link,
) -> Bool {
  called = earlier + [at]
  not is_held(query, called, link.left)
    or not is_held(query, called, link.right)
    or (is_held(query, earlier, link.left) and is_held(query, earlier, link.right))
    or any check in checks {
      id_at(query.ids, check.left) == link.left
        and check.comparison == link.comparison
        and id_at(query.ids, check.right) == link.right
    }
}

spec fn are_checks(query: Query, earlier: [Size], at: Size, checks: [Check]) -> Bool {
  opaque
  at < query.mentions.size
    and (every check in checks { is_check(query, earlier + [at], check) and names(check, at) })
    and (every column in 0..query.ids[at].size {
      ties_column(query, earlier, checks, Place { mention: at, column })
    })
    and every link in query.links { checks_link(query, earlier, at, checks, link) }
}

spec fn all_hold(query: Query, rows: [Row], checks: [Check]) -> Bool {
  every check in checks {
    holds(query, rows, check.left, check.comparison, check.right)
  }
}

spec fn test_the_same(
  query: Query,
  at: Size,
  checks: [Check],
  row_checks: [RowCheck],
  bounds: [Bound],
) -> Bool {
  opaque
  every each: Combination {
    row = each.rows.get(at) else []
    all_hold(query, each.rows, checks)
      == (meets_checks(row, row_checks) and is_in_bounds(row, bounds, each.rows))
  }
}

spec fn are_filled(query: Query, earlier: [Size], at: Size, filled: [Size]) -> Bool {
  opaque
  every column: Size {
    id = id_at(query.ids, Place { mention: at, column })
    filled.has(column)
      == (query.variables.get(id) is some(variable)
        and variable.needs_value
        and not is_held(query, earlier, id))
  }
}

spec fn are_matches(query: Query, earlier: [Size], at: Size, matches: [Match]) -> Bool {
  opaque
  ids = query.ids.get(at) else return false
  (every each in matches {
    ids.get(each.column) is some(id) and holds_id(query, earlier, each.earlier, id)
  })
    and every column, id in ids {
      if is_held(query, earlier, id) {
        any each in matches { each.column == column }
      }
    }
}

spec fn are_filters(
  query: Query,
  earlier: [Size],
  at: Size,
  inputs: [Size],
  filters: [Filter],
) -> Bool {
  opaque
  ids = query.ids.get(at) else return false
  (every filter in filters { is_filter(query, at, filter) }) and every column, id in ids {
    inputs.has(column) or is_held(query, earlier, id) or has_filters(query, filters, column, id)
  }
}

spec fn are_inputs(query: Query, earlier: [Size], at: Size, lookup: Size, inputs: [Input]) -> Bool {
  opaque
  mention = query.mentions.get(at) else return false
  columns = mention.source.lookups.get(lookup) else return false
  ids = columns.map(column => query.ids[at][column])
  inputs.size == ids.size
    and every position, input in inputs { is_input(query, earlier, ids, position, input) }
}

pub spec fn is_plan(query: Query, earlier: [Size], step: Step) -> Bool {
  opaque
  not earlier.has(step.mention)
    and are_inputs(query, earlier, step.mention, step.lookup, step.inputs)
    and are_filters(query, earlier, step.mention, step.columns(query), step.filters)
    and step.null_tests == query.null_tests.filter(test => test.place.mention == step.mention)
    and are_matches(query, earlier, step.mention, step.matches)
    and are_checks(query, earlier, step.mention, step.written_checks)
    and test_the_same(query, step.mention, step.written_checks, step.row_checks, step.bounds)
    and are_filled(query, earlier, step.mention, step.filled)
}

proof fn checks_are_as_written(query: Query, earlier: [Size], step: Step, rows: [Row]) {
  require is_plan(query, earlier, step)

  spec row = rows.get(step.mention) else []
  claim all_hold(query, rows, step.written_checks)
    == (meets_checks(row, step.row_checks) and is_in_bounds(row, step.bounds, rows))
}

proof fn input_is_needed(
  query: Query,
  earlier: [Size],
  step: Step,
  rows: [Row],
  key: [[u8]],
  position: Int,
) {
  require are_inputs(query, earlier, step.mention, step.lookup, step.inputs),
    query.fits(earlier, rows)
  require supplies(query, rows, step.inputs, key), 0 <= position < key.size
  claim is_needed_at(
    query,
    earlier,
    rows,
    input_ids(query, step.mention, step.lookup),
    key,
    position,
  )

  ids = step.columns(query).map(column => query.ids[step.mention][column])
  prove every at, input in step.inputs { is_input(query, earlier, ids, at, input) }

  match step.inputs[position] {
    :earlier(place) => {
      values.value_stands_for_cell(kind_of(query.mentions, place), cell_at(rows, place))
    }
    :same_as(other) => prove step.inputs[other] is :listed(_)
    :listed(_) => {}
  }
}

proof fn fitting_key_is_supplied(
  query: Query,
  earlier: [Size],
  step: Step,
  rows: [Row],
  key: [[u8]],
) {
  require are_inputs(query, earlier, step.mention, step.lookup, step.inputs),
    query.fits(earlier + [step.mention], rows)
  require step.has_key(query, rows, key)
  claim supplies(query, rows, step.inputs, key)

  columns = step.columns(query)
  ids = columns.map(column => query.ids[step.mention][column])
  prove every position, input in step.inputs {
    here = step.place(columns[position])
    is_input(query, earlier, ids, position, input)
      and query.has_called(earlier + [step.mention], here)
      and query.cell_fits(rows, here)
      and match input {
        :earlier(there) => query.cells_agree(rows, here, there)
        :same_as(other) => query.cells_agree(rows, here, step.place(columns[other]))
        :listed(choices) => any choice in choices { choice.bytes == key[position] }
      }
  } by {
    place = step.place(columns[position])
    if input is :listed(choices) {
      queries.no_choice_is_missing(query.variables[ids[position]], choices, cell_at(rows, place))
    }
  }
}

proof fn fitting_rows_pass(query: Query, earlier: [Size], step: Step, rows: [Row]) {
  require is_plan(query, earlier, step), query.fits(earlier + [step.mention], rows)
  claim step.keeps(query, rows)

  prove every filter in step.filters {
    is_filter(query, step.mention, filter) and query.cell_fits(rows, step.place(filter.column))
  }

  prove passes(query, rows, step.mention, step.filters)
  prove every column in step.filled { query.cell_fits(rows, step.place(column)) }
  prove all_hold(query, rows, step.written_checks)

  checks_are_as_written(query, earlier, step, rows)
}

// A column of the step's source equals an earlier one, or else it's tied to the first of its own.
proof fn kept_cell_is_tied(query: Query, earlier: [Size], step: Step, rows: [Row], place: Place) {
  require is_plan(query, earlier, step), step.keeps(query, rows)
  require has_place(query.mentions, place), place.mention == step.mention
  claim if is_held(query, earlier, id_at(query.ids, place)) {
    any other: Place {
      holds_id(query, earlier, other, id_at(query.ids, place))
        and holds(query, rows, place, :equal, other)
    }
  } else if query.variables.get(id_at(query.ids, place)) is some(variable)
      and variable.needs_value {
    query.ids[place.mention].find_where(each => each == id_at(query.ids, place)) is some(first)
      and holds(query, rows, step.place(first), :equal, place)
  } else {
    true
  }

  checks_are_as_written(query, earlier, step, rows)
}

proof fn kept_cell_fits(
  query: Query,
  earlier: [Size],
  step: Step,
  rows: [Row],
  key: [[u8]],
  asker: [Row],
  place: Place,
) {
  require is_plan(query, earlier, step), query.fits(earlier, rows), step.keeps(query, rows)
  require step.has_key(query, rows, key), supplies(query, asker, step.inputs, key)
  require query.has_called(earlier + [step.mention], place)
  claim query.cell_fits(rows, place)

  if place.mention == step.mention {
    id = id_at(query.ids, place)
    (kind, cell) = (kind_of(query.mentions, place), cell_at(rows, place))
    kept_cell_is_tied(query, earlier, step, rows, place)
    if is_held(query, earlier, id) {
      prove every other: Place {
        if holds_id(query, earlier, other, id) and holds(query, rows, place, :equal, other) {
          query.cell_fits(rows, place)
        }
      } by {
        values.only_values_matter(kind, cell, cell_at(rows, other))
      }
    } else if step.columns(query).find(place.column) is some(position) {
      ids = step.columns(query).map(column => query.ids[step.mention][column])
      prove is_input(query, earlier, ids, position, step.inputs[position])

      values.value_stands_for_cell(kind, cell)
    } else {
      prove has_filters(query, step.filters, place.column, id)
    }
  }
}

proof fn kept_cells_are_equal(
  query: Query,
  earlier: [Size],
  step: Step,
  rows: [Row],
  a: Place,
  b: Place,
) {
  require is_plan(query, earlier, step), query.fits(earlier, rows), step.keeps(query, rows)
  require query.has_called(earlier + [step.mention], a),
    query.has_called(earlier + [step.mention], b)
  require id_at(query.ids, a) == id_at(query.ids, b)
  claim value_at(query.mentions, rows, a) == value_at(query.mentions, rows, b)

  id = id_at(query.ids, a)
  if a.mention == step.mention { kept_cell_is_tied(query, earlier, step, rows, a) }
  if b.mention == step.mention { kept_cell_is_tied(query, earlier, step, rows, b) }

  prove every c: Place, d: Place {
    if holds_id(query, earlier, c, id) and holds_id(query, earlier, d, id) {
      query.cells_agree(rows, c, d)
    }
  }
}

proof fn kept_cells_agree(
  query: Query,
  earlier: [Size],
  step: Step,
  rows: [Row],
  a: Place,
  b: Place,
) {
  require is_plan(query, earlier, step), query.fits(earlier, rows), step.keeps(query, rows)
  require query.has_called(earlier + [step.mention], a),
    query.has_called(earlier + [step.mention], b)
  claim query.cells_agree(rows, a, b)

  called = earlier + [step.mention]
  (left, right) = (id_at(query.ids, a), id_at(query.ids, b))
  checks_are_as_written(query, earlier, step, rows)
  if left == right { kept_cells_are_equal(query, earlier, step, rows, a, b) }
  prove every link in query.links {
    if link.left == left and link.right == right { holds(query, rows, a, link.comparison, b) }
  } by {
    prove checks_link(query, earlier, step.mention, step.written_checks, link)
    prove any c: Place, d: Place {
      holds_id(query, called, c, left)
        and holds_id(query, called, d, right)
        and holds(query, rows, c, link.comparison, d)
    } by {
      prove every check in step.written_checks { is_check(query, called, check) }
    }

    prove every c: Place, d: Place {
      if holds_id(query, called, c, left) and holds_id(query, called, d, right) {
        holds(query, rows, c, link.comparison, d) == holds(query, rows, a, link.comparison, b)
      }
    } by {
      kind = kind_of(query.mentions, a)
      queries.about_links(query)
      kept_cells_are_equal(query, earlier, step, rows, a, c)
      kept_cells_are_equal(query, earlier, step, rows, b, d)
      values.only_values_are_compared(kind, cell_at(rows, a), link.comparison, cell_at(rows, b))
      values.only_values_are_compared(kind, cell_at(rows, c), link.comparison, cell_at(rows, d))
    }
  }
}
