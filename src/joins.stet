// The combinations of rows that still meet the query, among the sources that have been called.
import ./plans { Input, Step }
import ./queries { Query }
import ./scopes { Place }
import ./sources { Key }
import ./values { Kind, Row }

// Both lists have an item for each relation, which is empty until it's called. Combination n has
// the row `rows[relation][picks[relation][n]]` of each.
pub type Join { query: read Query, rows: List<List<Row>>, picks: List<List<Size>>, count: Size }

// Starts with the one combination of no sources. If the query's constants contradict each other it
// starts with none, so that nothing is paid for an answer that has to be empty.
pub fn Join.new(query: Query) -> Join {
  is_hopeless = query.variables.any(variable => variable.is_contradictory())
  size = query.relations.size
  Join {
    query,
    rows: List.filled(size, List<Row>()),
    picks: List.filled(size, List<Size>()),
    count: if is_hopeless { 0 } else { 1 },
  }
}

fn Join.cell(self, combination: Size, place: Place) -> Str {
  @rows[place.relation][@picks[place.relation][combination]][place.column]
}

fn Join.values_at(self, combination: Size, places: [Place]) -> Key {
  places.map(place => {
    @query.kind_at(place).value(@cell(combination, place))
      else panic("a row is dropped if it's blank in a joined column")
  })
}

// Returns each key that has these values for the inputs that earlier sources supply.
fn complete_keys(inputs: [Input], supplied: Key) -> List<Key> {
  claim every key in result { key.size == inputs.size }

  var keys: List<Key> = [[]], used = 0
  for position, input in inputs {
    invariant every key in keys { key.size == position }

    var longer = List<Key>()
    for key in keys {
      match input {
        :earlier(_) => longer.push(key + [supplied[used]])
        :listed(choices) => for choice in choices { longer.push(key + [choice]) }
        :same_as(other) => longer.push(key + [key[other]])
      }
    }

    if input is :earlier(_) { used += 1 }
    keys = longer
  }

  keys
}

// Returns the keys that the step needs, in order and each once.
pub fn Join.keys(self, step: Step) -> List<Key> {
  claim every key in result { key.size == step.inputs.size }

  places = step.inputs.filter_map(input => if input is :earlier(place) { place } else { none })
  var distinct = Set<Key>()
  for combination in 0..@count { distinct.add(@values_at(combination, places)) }

  var keys = List<Key>()
  for supplied in distinct { keys += complete_keys(step.inputs, supplied) }
  keys.sort()
  keys
}

// Returns whether a combination and a row of the step's source meet the step's comparisons.
fn Join.passes_checks(self, step: Step, combination: Size, row: Row) -> Bool {
  step.checks.all(check => {
    left = @cell_beside(combination, step.relation, row, check.left)
    right = @cell_beside(combination, step.relation, row, check.right)
    check.comparison.holds(@query.kind_at(check.left), left, right)
  })
}

fn Join.cell_beside(self, combination: Size, relation: Size, row: Row, place: Place) -> Str {
  if place.relation == relation { row[place.column] } else { @cell(combination, place) }
}

// Joins in the rows that the step's source has for its keys.
pub fn Join.add(edit self, step: Step, take rows: List<Row>) {
  source = @query.relations[step.relation].source
  rows.retain(row => source.passes(row, step.filters))

  columns = step.matches.map(each => each.column)
  var by_key = Map<Key, List<Size>>()
  for at, row in rows {
    if source.key(row, columns) is some(key) { by_key.get_or_insert(key, []).push(at) }
  }

  places = step.matches.map(each => each.earlier)
  var kept = List<Size>(), partners = List<Size>()
  for combination in 0..@count {
    for at in by_key.get(@values_at(combination, places)) else continue {
      if not @passes_checks(step, combination, rows[at]) { continue }
      kept.push(combination)
      partners.push(at)
    }
  }

  for edit picks in @picks {
    if not picks.is_empty() { picks = kept.map(combination => picks[combination]) }
  }

  @count = kept.size
  @picks[step.relation] = partners
  @rows[step.relation] = rows
}

// Numbers the rows of the place's relation, so that they sort as their cells there do, when those
// are compared as `kind`. Equal cells have the same number, however they're spelled.
fn Join.ranks(self, place: Place, kind: Kind) -> List<Size> {
  rows = @rows[place.relation]
  var cells = Set.of(rows.map(row => row[place.column])).keys()
  if kind is :text { cells.sort() } else { cells.sort_with((a, b) => kind.is_less(a, b)) }

  var rank_of = Map<Text, Size>(), rank: Size = 0
  for at, cell in cells {
    if kind.is_less(cells[rank], cell) { rank = at }
    rank_of[cell] = rank
  }

  rows.map(row => rank_of[row[place.column]])
}

// Passes on the selected cells of each combination, sorted by the first, then the second and so on.
// How its numbers are spelled only places a row among those that it ties with in every column.
pub fn Join.each_row<E>(self, handle: fn([Str]) fails E) {
  by_value = @query.outputs.map(output => (output.place, @query.kind_at(output.place)))
  by_spelling = by_value.filter(key => key.1 is :number).map(key => (key.0, Kind.text))
  var order: List<Size> = List.filled_by(@count, combination => combination)
  for (place, kind) in reverse by_value + by_spelling {
    (ranks, picks) = (@ranks(place, kind), @picks[place.relation])
    order.sort_by_int(combination => ranks[picks[combination]])
  }

  for combination in order {
    handle(@query.outputs.map(output => @cell(combination, output.place)))
  }
}
