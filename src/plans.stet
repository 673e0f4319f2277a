// Works out what each source is asked, and what's done with its rows, for one order of calls.
import ./ordering
import ./queries { Query, id_at }
import ./scopes { Combination, NullTest, Place, cell_at, has_place, kind_of, value_at }
import ./sources { Filter, cell_of }
import ./values { Comparison, Kind, Row, Value, compares, meets, mirrored }

part proofs/plans

// Where one of a lookup's inputs comes from.
pub type Input =
  | earlier(Place)       // a column of an earlier source
  | listed(List<Value>)  // the query itself
  | same_as(Size)        // another of this lookup's inputs, which the query equates with it

// A column that has to equal one of an earlier source.
pub data Match { column: Size, earlier: Place }

// A column, on the left, that's compared in some other way with one of an earlier source.
pub data Bound { column: Size, kind: Kind, comparison: Comparison, earlier: Place }

// Compares two columns of one row.
pub data RowCheck { left: Size, kind: Kind, comparison: Comparison, right: Size }

// A bound or a row check, with its sides as the query has them.
pub data Check { left: Place, comparison: Comparison, right: Place }

pub data Step {
  mention: Size,
  lookup: Size,
  inputs: List<Input>,

  // These test a row alone.
  filters: List<Filter>,  // for the planner, which doesn't rely on what the source applied
  null_tests: List<NullTest>,
  filled: List<Size>,  // columns that can't be blank, since they're compared now or at a later turn
  row_checks: List<RowCheck>,

  // These test it against the earlier sources' rows.
  matches: List<Match>,
  bounds: List<Bound>,

  written_checks: List<Check>,  // in the query's order, for `explain`
}

// Returns the columns of the step's lookup.
pub spec fn Step.columns(self, query: Query) -> [Size] {
  mention = query.mentions.get(@mention) else return []
  mention.source.lookups.get(@lookup) else []
}

pub spec fn Step.place(self, column: Size) -> Place { Place { mention: @mention, column } }

// The combination's row of the step's source has this key. A claim spells a key in bytes.
pub spec fn Step.has_key(self, query: Query, rows: [Row], key: [[u8]]) -> Bool {
  key.size == @columns(query).size and every position, column in @columns(query) {
    key[position] == value_at(query.mentions, rows, @place(column))
  }
}

pub spec fn Step.key_of(self, query: Query, row: Row) -> [[u8]] {
  mention = query.mentions.get(@mention) else return []
  mention.source.values_in(row, @columns(query))
}

pub spec fn lists_each_once(inputs: [Input]) -> Bool {
  every input in inputs {
    if input is :listed(choices) { choices.all_distinct(choice => choice) }
  }
}

pub spec fn supplies(query: Query, rows: [Row], inputs: [Input], key: [[u8]]) -> Bool {
  key.size == inputs.size and every position, input in inputs {
    match input {
      :earlier(place) => key[position] == value_at(query.mentions, rows, place)
      :listed(choices) => any choice in choices { choice.bytes == key[position] }
      :same_as(other) => other < position and key[position] == key[other]
    }
  }
}

// Each of the key's values meets the query's constants, and is in every earlier column and other
// input that the query equates it with. If there's no such column, the query itself lists it.
// `ids` has the variables of the lookup's columns.
pub spec fn is_needed(query: Query, earlier: [Size], rows: [Row], ids: [Int], key: [[u8]]) -> Bool {
  key.size == ids.size
    and every position in 0..key.size { is_needed_at(query, earlier, rows, ids, key, position) }
}

spec fn is_needed_at(
  query: Query,
  earlier: [Size],
  rows: [Row],
  ids: [Int],
  key: [[u8]],
  position: Int,
) -> Bool {
  id = ids.get(position) else return false
  variable = query.variables.get(id) else return false
  position < key.size
    and variable.admits(key[position])
    and (every other in 0..position { ids[other] != id or key[other] == key[position] })
    and (every place: Place {
      if holds_id(query, earlier, place, id) {
        key[position] == value_at(query.mentions, rows, place)
      }
    })
    and (variable.is_given() or is_held(query, earlier, id))
}

// Returns the variables of the columns of one of a mention's lookups.
pub spec fn input_ids(query: Query, at: Size, lookup: Size) -> [Int] {
  columns = query.mentions.get(at)?.source.lookups.get(lookup) else []
  columns.map(column => id_at(query.ids, Place { mention: at, column }))
}

pub spec fn passes(query: Query, rows: [Row], mention: Size, filters: [Filter]) -> Bool {
  every filter in filters {
    place = Place { mention, column: filter.column }
    meets(kind_of(query.mentions, place), cell_at(rows, place), filter.condition)
  }
}

pub spec fn holds(
  query: Query,
  rows: [Row],
  left: Place,
  comparison: Comparison,
  right: Place,
) -> Bool {
  compares(kind_of(query.mentions, left), cell_at(rows, left), comparison, cell_at(rows, right))
}

spec fn is_filled(row: Row, columns: [Size]) -> Bool {
  every column in columns { not cell_of(row, column).is_empty() }
}

spec fn meets_checks(row: Row, checks: [RowCheck]) -> Bool {
  every check in checks {
    compares(check.kind, cell_of(row, check.left), check.comparison, cell_of(row, check.right))
  }
}

// `rows` has the earlier sources' rows.
pub spec fn is_in_bounds(row: Row, bounds: [Bound], rows: [Row]) -> Bool {
  every bound in bounds {
    compares(bound.kind, cell_of(row, bound.column), bound.comparison, cell_at(rows, bound.earlier))
  }
}

// The combination passes all of the step's tests.
pub spec fn Step.keeps(self, query: Query, rows: [Row]) -> Bool {
  row = rows.get(@mention) else []
  passes(query, rows, @mention, @filters)
    and scopes.meets_tests(row, @null_tests)
    and is_filled(row, @filled)
    and meets_checks(row, @row_checks)
    and (every each in @matches {
      holds(query, rows, @place(each.column), :equal, each.earlier)
    })
    and is_in_bounds(row, @bounds, rows)
}

// The row passes those of the step's tests that need no other row.
pub spec fn Step.lets_through(self, query: Query, row: Row) -> Bool {
  query.mentions.get(@mention) is some(mention)
    and mention.source.lets_through(row, @filters)
    and scopes.meets_tests(row, @null_tests)
    and is_filled(row, @filled)
    and meets_checks(row, @row_checks)
}

pub fn Step.passes_alone(self, query: Query, row: Row) -> Bool {
  claim result == @lets_through(query, row)

  query.mentions[@mention].source.passes(row, @filters)
    and scopes.passes_tests(row, @null_tests)
    and @filled.all(column => not row[column].is_empty())
    and @row_checks.all(each => each.comparison.holds(each.kind, row[each.left], row[each.right]))
}

// Each column of the step's source is matched with one of another source, which is of its kind. And
// each bound compares with another source.
pub spec fn Step.is_joinable(self, query: Query) -> Bool {
  @mention < query.mentions.size
    and (every each in @matches {
      each.earlier.mention != @mention
        and kind_of(query.mentions, each.earlier) == kind_of(query.mentions, @place(each.column))
    })
    and every bound in @bounds { bound.earlier.mention != @mention }
}

// Returns the first column that holds the variable, among the sources that have been called.
fn origin(query: Query, called: [Size], id: Size) -> Place? {
  claim is_origin(query, called, id, result)

  for mention in called {
    if query.ids[mention].find(id) is some(column) { return Place { mention, column } }
  }

  none
}

fn input_for(query: Query, earlier: [Size], ids: [Size], position: Size) -> Input {
  claim is_input(query, earlier, ids, position, result)

  id = ids[position]
  if origin(query, earlier, id) is some(place) { return :earlier(place) }
  if ids[..position].find(id) is some(first) { return :same_as(first) }
  :listed(query.variables[id].choices() else panic("the lookup's inputs are all supplied"))
}

pub fn filters_on(query: Query, at: Size) -> List<Filter> {
  claim every filter in result { is_filter(query, at, filter) }
  claim every column, id in query.ids[at] { has_filters(query, result, column, id) }

  var filters = List<Filter>()
  for column, id in query.ids[at] {
    for condition in query.variables[id].conditions { filters.push(Filter { column, condition }) }
  }

  filters
}

fn matches_at(query: Query, earlier: [Size], at: Size) -> List<Match> {
  claim are_matches(query, earlier, at, result)

  var matches = List<Match>()
  for column, id in query.ids[at] {
    if origin(query, earlier, id) is some(place) { matches.push(Match { column, earlier: place }) }
  }

  matches
}

// A column that's matched with an earlier one is left out, since a blank matches nothing.
fn filled_at(query: Query, earlier: [Size], at: Size) -> List<Size> {
  claim are_filled(query, earlier, at, result)

  var filled = List<Size>()
  for column, id in query.ids[at] {
    if query.variables[id].needs_value and origin(query, earlier, id) is none {
      filled.push(column)
    }
  }

  filled
}

// Returns the comparisons whose last column comes from this source.
fn checks_at(query: Query, earlier: [Size], at: Size) -> List<Check> {
  claim are_checks(query, earlier, at, result)

  called = earlier + [at]
  var checks = List<Check>()
  for column, id in query.ids[at] {
    invariant every done in 0..column {
      ties_column(query, earlier, checks, Place { mention: at, column: done })
    }

    // A new variable's other columns have to equal its first.
    if query.variables[id].needs_value
        and origin(query, called, id) is some(left)
        and left.mention == at
        and left.column != column {
      checks.push(Check { left, comparison: :equal, right: Place { mention: at, column } })
    }
  }

  for position, link in query.links {
    invariant every check in checks { is_check(query, called, check) and names(check, at) }

    invariant every done in query.links[..position] {
      checks_link(query, earlier, at, checks, done)
    }

    left = origin(query, called, link.left) else continue
    right = origin(query, called, link.right) else continue
    if left.mention == at or right.mention == at {
      checks.push(Check { left, comparison: link.comparison, right })
    }
  }

  checks
}

fn split_checks(query: Query, at: Size, checks: [Check]) -> (List<RowCheck>, List<Bound>) {
  proved require every check in checks { names(check, at) }
  claim test_the_same(query, at, checks, result.0, result.1)

  var row_checks = List<RowCheck>(), bounds = List<Bound>()
  for position, Check { left, comparison, right } in checks {
    invariant test_the_same(query, at, checks[..position], row_checks, bounds)

    kind = query.kind_at(left)
    if left.mention == right.mention {
      row_checks.push(RowCheck { left: left.column, kind, comparison, right: right.column })
    } else if left.mention == at {
      bounds.push(Bound { column: left.column, kind, comparison, earlier: right })
    } else {
      bounds.push(Bound {
        column: right.column,
        kind,
        comparison: mirrored(comparison),
        earlier: left,
      })
    }
  }

  (row_checks, bounds)
}

// Plans the call of the mention at `at`, after those in `earlier`.
pub fn step(query: Query, earlier: [Size], at: Size) -> Step {
  claim result.mention == at and ordering.lookup_after(query, earlier, at) == result.lookup
  claim query.mentions[at].source.lookups.get(result.lookup) is some(columns)
    and result.inputs.size == columns.size
  claim lists_each_once(result.inputs)
  claim if not earlier.has(at) { is_plan(query, earlier, result) }
  claim if not earlier.has(at) { result.is_joinable(query) }

  mention = query.mentions[at]
  lookup = ordering.usable_lookup(query, earlier, at) else panic("the order works")
  input_columns = mention.source.lookups[lookup]
  ids = input_columns.map(column => query.ids[at][column])

  matches = matches_at(query, earlier, at)

  // The keys have passed the filters on the inputs, and an earlier source those on what's matched.
  filters = filters_on(query, at).filter(filter => {
    not input_columns.has(filter.column) and not matches.any(each => each.column == filter.column)
  })

  null_tests = query.null_tests.filter(test => test.place.mention == at)
  inputs = List.filled_by(ids.size, position => input_for(query, earlier, ids, position))
  filled = filled_at(query, earlier, at)
  written_checks = checks_at(query, earlier, at)
  (row_checks, bounds) = split_checks(query, at, written_checks)
  prove are_inputs(query, earlier, at, lookup, inputs)
  Step {
    mention: at,
    lookup,
    inputs,
    filters,
    null_tests,
    filled,
    row_checks,
    matches,
    bounds,
    written_checks,
  }
}

pub proof fn inputs_come_from_earlier(query: Query, earlier: [Size], step: Step) {
  require is_plan(query, earlier, step)
  claim every input in step.inputs {
    if input is :earlier(place) { earlier.has(place.mention) }
  }

  claim not earlier.has(step.mention)
}

// A key that a combination supplies is needed.
pub proof fn supplied_keys_are_needed(
  query: Query,
  earlier: [Size],
  step: Step,
  rows: [Row],
  key: [[u8]],
) {
  require is_plan(query, earlier, step), query.fits(earlier, rows)
  require supplies(query, rows, step.inputs, key)
  claim is_needed(query, earlier, rows, input_ids(query, step.mention, step.lookup), key)

  prove every position in 0..key.size {
    is_needed_at(query, earlier, rows, input_ids(query, step.mention, step.lookup), key, position)
  } by {
    input_is_needed(query, earlier, step, rows, key, position)
  }
}

// A combination that still fits once the step's source is called is never missed. Its key is asked
// for, and the step keeps it.
pub proof fn fitting_rows_are_kept(
  query: Query,
  earlier: [Size],
  step: Step,
  rows: [Row],
  key: [[u8]],
) {
  require is_plan(query, earlier, step), query.fits(earlier + [step.mention], rows)
  require step.has_key(query, rows, key)
  claim query.fits(earlier, rows)
  claim supplies(query, rows, step.inputs, key) by {
    fitting_key_is_supplied(query, earlier, step, rows, key)
  }

  claim step.keeps(query, rows) by { fitting_rows_pass(query, earlier, step, rows) }
}

// A row that fits isn't blank in any of the lookup's columns.
pub proof fn fitting_rows_have_a_key(query: Query, earlier: [Size], step: Step, rows: [Row]) {
  require is_plan(query, earlier, step), query.fits(earlier + [step.mention], rows)
  claim every column in step.columns(query) { not cell_at(rows, step.place(column)).is_empty() }
}

pub proof fn filter_loses_nothing(query: Query, at: Size, filter: Filter) {
  require is_filter(query, at, filter)
  claim every rows: List<Row> {
    if at < rows.size and query.wants(rows) {
      query.mentions[at].source.lets_through(rows[at], [filter])
    }
  } by {
    queries.fits_as_written(query, [at], rows)
    prove query.cell_fits(rows, Place { mention: at, column: filter.column })
  }
}

// The step keeps only combinations that still fit, as long as the source answers the keys that it's
// asked. `asker` is the combination that the row's key came from.
pub proof fn kept_rows_fit(
  query: Query,
  earlier: [Size],
  step: Step,
  rows: [Row],
  key: [[u8]],
  asker: [Row],
) {
  require is_plan(query, earlier, step), query.fits(earlier, rows), step.keeps(query, rows)
  require step.has_key(query, rows, key), supplies(query, asker, step.inputs, key)
  claim query.fits(earlier + [step.mention], rows)

  called = earlier + [step.mention]
  prove every place: Place {
    if query.has_called(called, place) { query.cell_fits(rows, place) }
  } by {
    kept_cell_fits(query, earlier, step, rows, key, asker, place)
  }

  prove every a: Place, b: Place {
    if query.has_called(called, a) and query.has_called(called, b) { query.cells_agree(rows, a, b) }
  } by {
    kept_cells_agree(query, earlier, step, rows, a, b)
  }
}
