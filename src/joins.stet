// The combinations of rows that still meet the query, among the sources that have been called.
import ./plans { Bound, Input, Step, supplies }
import ./queries { Query }
import ./scopes {
  NullTest, Output, Place, Rule, cell_at, meets_tests, obeys_all, passes_tests, value_at,
}
import ./sources { Key, Source, spelling }
import ./trees { Tree, is_within, meets_bounds, tried }
import ./values { Kind, Row, Value }

part indexes, left_joins, proofs/indexes, proofs/joins, proofs/left_joins

// Both lists have an item for each mention, which is empty until it's called. Combination n has
// the row `rows[mention][picks[mention][n]]` of each.
pub type Join {
  pub readonly query: read Query,
  rows: List<List<Row>>,
  picks: List<List<Size>>,
  pub readonly count: Size,
  is_contradictory: Bool,  // whether the query's constants contradict each other
}
  claim @rows.size == @query.mentions.size and @picks.size == @query.mentions.size
  claim every each: scopes.Combination {
    if @is_contradictory { not @query.wants(each.rows) }
  }

spec fn picked(rows: [Row], picks: [Size], combination: Int) -> Row {
  pick = picks.get(combination) else return []
  rows.get(pick) else []
}

// Returns its row of each mention, which is empty for one that hasn't been called.
pub spec fn Join.combination(self, number: Int) -> [Row] {
  range_list(0, @rows.size).map(at => picked(@rows[at], @picks[at], number))
}

pub spec fn Join.combinations(self) -> [[Row]] {
  range_list(0, @count).map(number => @combination(number))
}

pub spec fn Join.has_only_fitting(self, called: [Size]) -> Bool {
  every combination in @combinations() { @query.fits(called, combination) }
}

// Some combination has these rows of the mentions in `called`.
pub spec fn Join.has_start_of(self, rows: [Row], called: [Size]) -> Bool {
  any combination in @combinations() { agree_on(called, combination, rows) }
}

pub spec fn agree_on(called: [Size], rows: [Row], others: [Row]) -> Bool {
  every at in called { rows.get(at) == others.get(at) }
}

// Tries the combination with each of the rows.
pub spec fn extensions(query: Query, step: Step, combination: [Row], rows: [Row]) -> [[Row]] {
  rows
    .map(row => with_row(combination, step.mention, row))
    .filter(longer => step.keeps(query, longer))
}

pub spec fn with_row(combination: [Row], mention: Int, row: Row) -> [Row] {
  if 0 <= mention < combination.size { combination.with_item_at(mention, row) } else { combination }
}

// Starts with the one combination of no sources.
pub fn Join.new(query: Query) -> Join {
  claim identical(result.query, query)
  claim result.count == 1 and result.has_only_fitting([])
  claim every rows: List<Row> {
    if query.wants(rows) { result.has_start_of(rows, []) }
  }

  size = query.mentions.size
  Join {
    query,
    rows: List.filled(size, List<Row>()),
    picks: List.filled(size, List<Size>()),
    count: 1,
    is_contradictory: query.is_contradictory(),
  }
}

pub spec fn widened(combinations: [[Row]]) -> [[Row]] { combinations.map(each => each + [[]]) }

// Goes on to a query that has one more mention.
pub fn Join.widen(take self, query: Query) -> Join {
  require query.mentions.size == @query.mentions.size + 1
  claim identical(result.query, query)
  claim result.combinations() == widened((old self).combinations())

  var rows = take @rows, picks = take @picks
  rows.push([])
  picks.push([])
  Join { query, rows, picks, count: @count, is_contradictory: query.is_contradictory() }
}

fn Join.cell(self, combination: Size, place: Place) -> Str {
  claim result.bytes == cell_at(@combination(combination), place)

  @rows[place.mention][@picks[place.mention][combination]][place.column]
}

fn Join.value(self, combination: Size, place: Place) -> Value {
  claim result.bytes == value_at(@query.mentions, @combination(combination), place)

  @query.kind_at(place).value(@cell(combination, place))
    else panic("a row is dropped if it's blank in a joined column")
}

spec fn Join.spelled_at(self, combination: Int, places: [Place]) -> [[u8]] {
  places.map(place => value_at(@query.mentions, @combination(combination), place))
}

fn Join.values_at(self, combination: Size, places: [Place]) -> Key {
  claim spelling(result) == @spelled_at(combination, places)

  places.map(place => @value(combination, place))
}

// Returns each key with each value that can come next in it.
fn Join.lengthen(self, keys: [Key], combination: Size, input: Input) -> List<Key> {
  claim every key: Key {
    result.has(key)
      == (key.size > 0 and keys.has(key[..key.size - 1]) and @can_end(combination, input, key))
  }

  claim if keys.all_distinct(key => key) and plans.lists_each_once([input]) {
    result.all_distinct(key => key)
  }

  var longer = List<Key>()
  for start in keys {
    match input {
      :earlier(place) => longer.push(start + [@value(combination, place)])
      :listed(choices) => longer += choices.map(choice => start + [choice])
      :same_as(other) => longer.push(start + [start[other]])
    }
  }

  longer
}

spec fn Join.can_end(self, combination: Int, input: Input, key: [Value]) -> Bool {
  last = key.last() else return false
  match input {
    :earlier(place) => last.bytes == value_at(@query.mentions, @combination(combination), place)
    :listed(choices) => choices.has(last)
    :same_as(other) => other < key.size - 1 and last == key[other]
  }
}

// Returns each key that has this combination's values for the inputs that earlier sources supply.
fn Join.keys_from(self, combination: Size, inputs: [Input]) -> List<Key> {
  claim every key: Key {
    result.has(key) == supplies(@query, @combination(combination), inputs, spelling(key))
  }

  claim if plans.lists_each_once(inputs) { result.all_distinct(key => key) }

  var keys: List<Key> = [[]]
  for position, input in inputs {
    invariant every key: Key {
      keys.has(key)
        == supplies(@query, @combination(combination), inputs[..position], spelling(key))
    }

    keys = @lengthen(keys, combination, input)
  }

  keys
}

fn Join.obeys(self, combination: Size, rule: Rule) -> Bool {
  claim result == scopes.obeys(@query.mentions, @combination(combination), rule)

  match rule {
    :between(left, comparison, right) =>
      comparison.holds(@query.kind_at(left), @cell(combination, left), @cell(combination, right))
    :on(place, condition) => condition.holds(@query.kind_at(place), @cell(combination, place))
    :null_test(test) => @cell(combination, test.place).is_empty() == test.is_null
  }
}

fn Join.passes_gate(self, combination: Size, gate: [Rule]) -> Bool {
  claim result == obeys_all(@query.mentions, @combination(combination), gate)

  gate.all(rule => @obeys(combination, rule))
}

// The constants allow some row, and one of the first `count` combinations passes the gate, and
// supplies the key.
pub spec fn Join.asks_for(self, count: Int, inputs: [Input], gate: [Rule], key: [Value]) -> Bool {
  not @is_contradictory and any combination in 0..count {
    obeys_all(@query.mentions, @combination(combination), gate)
      and supplies(@query, @combination(combination), inputs, spelling(key))
  }
}

// Returns the keys that the step needs, in order and each once. Only a left join has a gate.
pub fn Join.keys(self, step: Step, gate: [Rule] = []) -> List<Key> {
  claim every key in result { key.size == step.inputs.size }
  claim every key: Key { result.has(key) == @asks_for(@count, step.inputs, gate, key) }
  claim if plans.lists_each_once(step.inputs) { result.all_distinct(key => key) }

  if @is_contradictory { return [] }  // No row could match, so none is paid for.

  places = step.inputs.filter_map(input => if input is :earlier(place) { place } else { none })
  var seen = Set<Key>(), keys = List<Key>()
  for combination in 0..@count {
    invariant every key: Key {
      keys.has(key) == @asks_for(combination, step.inputs, gate, key)
    }

    invariant every values: Key {
      seen.has(values) == any done in 0..combination {
        obeys_all(@query.mentions, @combination(done), gate)
          and spelling(values) == @spelled_at(done, places)
      }
    }

    invariant if plans.lists_each_once(step.inputs) { keys.all_distinct(key => key) }

    if not @passes_gate(combination, gate) { continue }
    if not seen.add(@values_at(combination, places)) { continue }
    more = @keys_from(combination, step.inputs)
    prove every key in more { not keys.has(key) } by {
      prove every done in 0..combination {
        not obeys_all(@query.mentions, @combination(done), gate)
          or not supplies(@query, @combination(done), step.inputs, spelling(key))
      } by {
        prove if supplies(@query, @combination(done), step.inputs, spelling(key)) {
          @spelled_at(done, places) == @spelled_at(combination, places)
        }
      }
    }

    keys += more
  }

  keys.sort()
  keys
}

// Returns the combinations that have a partner among the rows, once for each, and those partners.
fn Join.pair_up(self, step: Step, edit index: Index) -> (List<Size>, List<Size>) {
  proved require step.is_joinable(@query) and index.is_for(@query, step)
  claim index.rows == old index.rows
  claim are_pairs(
    self,
    step,
    index.rows,
    result.0,
    result.1,
    @combinations().flat_map(each => extensions(@query, step, each, index.rows)),
  )

  var kept = List<Size>(), partners = List<Size>()
  for combination in 0..@count {
    invariant are_pairs(
      self,
      step,
      index.rows,
      kept,
      partners,
      @combinations()[..combination].flat_map(each => extensions(@query, step, each, index.rows)),
    )

    found = @matches(step, combination, edit index)
    proof matches_make_the_extensions(@query, step, @combination(combination), index.rows)
    kept.grow_by(found.size, combination)
    partners += found
  }

  (kept, partners)
}

fn keep_picks(edit picks: List<Size>, kept: [Size]) {
  claim every at, combination in kept { picks.get(at) == (old picks).get(combination) }

  if not picks.is_empty() { picks = kept.map(combination => picks[combination]) }
}

fn Join.keep_pairs(
  edit self,
  step: Step,
  take rows: List<Row>,
  kept: [Size],
  take partners: List<Size>,
) {
  proved require kept.size == partners.size and every at in partners { at < rows.size }
  claim identical(@query, old @query) and @count == kept.size
  claim every number in 0..@count {
    @combination(number) == with_row(
      (old self).combination(kept[number]),
      step.mention,
      (old rows)[(old partners)[number]],
    )
  }

  for edit picks in @picks { keep_picks(edit picks, kept) }
  @count = kept.size
  @picks[step.mention] = partners
  @rows[step.mention] = rows
}

// Joins in the rows that the step's source has for its keys.
pub fn Join.add(edit self, step: Step, take rows: List<Row>) {
  proved require step.is_joinable(@query)
  claim identical(@query, old @query)

  // It's as if every combination were tried with every row.
  claim @combinations()
    == (old self).combinations().flat_map(each => extensions(@query, step, each, old rows))

  rows.retain(row => step.passes_alone(@query, row))
  prove rows == (old rows).filter(row => step.lets_through(@query, row))
  proof filtering_first(@query, step, @combinations(), old rows)

  var index = Index(@query, step, rows)
  (kept, partners) = @pair_up(step, edit index)
  @keep_pairs(step, take index.rows, kept, partners)
}

// Passes on the selected cells of each combination, sorted by the first, then the second and so on.
// How its numbers are spelled only places a row among those that it ties with in every column.
pub fn Join.each_row<E>(self, outputs: [Output], handle: fn([Str]) fails E) {
  by_value = outputs.map(output => (output.place, @query.kind_at(output.place)))
  by_spelling = by_value.filter(key => key.1 is :number).map(key => (key.0, Kind.text))
  var order: List<Size> = List.filled_by(@count, combination => combination)
  for (place, kind) in reverse by_value + by_spelling {
    ranks = kind.ranks(@rows[place.mention].map(row => row[place.column][..]))
    picks = @picks[place.mention]
    order.sort_by_int(combination => ranks[picks[combination]])
  }

  for combination in order {
    handle(outputs.map(output => @cell(combination, output.place)))
  }
}
