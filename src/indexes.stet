// Finds a combination's matches among the rows of a step's source, without trying them all.
part of joins

// Returns the positions of the rows, by their values in these columns.
fn index_rows(source: Source, rows: [Row], columns: [Size]) -> Map<Key, List<Size>> {
  claim every key: Key {
    (result.get(key) else []) == positions_of(source, rows, columns, spelling(key))
  }

  var by_key = Map<Key, List<Size>>()
  for at, row in rows {
    invariant every key: Key {
      (by_key.get(key) else []) == positions_of(source, rows[..at], columns, spelling(key))
    }

    if source.key(row, columns) is some(key) { by_key.get_or_insert(key, []).push(at) }
  }

  by_key
}

// Some rows of a step's source, by the values that they have to share with earlier `places`.
data Index {
  rows: List<Row>,
  places: List<Place>,
  by_key: Map<Key, List<Size>>,
  bounds: List<Bound>,
  tries: Map<Key, Int> = Map(),  // how many rows have been tried one by one
  trees: Map<Key, Tree> = Map(),
}

fn Index.new(query: Query, step: Step, take rows: List<Row>) -> Index {
  proved require step.mention < query.mentions.size
    and every row in rows { step.lets_through(query, row) }
  claim result.rows == old rows and result.is_for(query, step)

  source = query.mentions[step.mention].source
  by_key = index_rows(source, rows, step.matches.map(each => each.column))
  Index { rows, places: step.matches.map(each => each.earlier), by_key, bounds: step.bounds }
}

// Making a tree takes about as long as trying all of its rows this many times. So a key only gets
// one after that, and a join that's quick without one never pays for it.
const passes_for_a_tree = 64

// A tree would be no quicker than trying this many rows.
const few_tries = 16

fn Index.count_tries(edit self, key: Key, count: Size) {
  proved require @has_right_trees()
  claim @has_right_trees() and @is_like(old self)

  if count <= few_tries or @bounds.is_empty() { return }
  @tries.get_or_insert(key, 0) += count
  positions = @by_key[key]
  if @tries[key] / positions.size >= passes_for_a_tree {
    @trees[key] = Tree(@rows, @bounds, positions)
  }
}

fn Index.matches(edit self, key: Key, cells: [Str]) -> List<Size> {
  proved require @has_right_trees()
  claim @has_right_trees() and @is_like(old self)
  claim result == tried(@rows, @bounds, cells, @by_key.get(key) else [])

  if @trees.get(key) is some(tree) { return tree.matches(@rows, @bounds, cells) }
  positions = @by_key.get(key) else return []
  found = positions.filter(at => is_within(@rows[at], @bounds, cells))
  prove found == tried(@rows, @bounds, cells, positions)
  @count_tries(key, positions.size)
  found
}

fn Index.has_match(edit self, key: Key, cells: [Str]) -> Bool {
  proved require @has_right_trees()
  claim @has_right_trees() and @is_like(old self)
  claim result != tried(@rows, @bounds, cells, @by_key.get(key) else []).is_empty()

  if @trees.get(key) is some(tree) { return tree.has_match(@rows, @bounds, cells) }
  positions = @by_key.get(key) else return false
  first = positions.find_where(at => is_within(@rows[at], @bounds, cells))
  @count_tries(key, first else positions.size)
  first is not none
}

// Returns the positions of the rows that the step keeps with this combination.
fn Join.matches(self, step: Step, combination: Size, edit index: Index) -> List<Size> {
  proved require step.is_joinable(@query) and index.is_for(@query, step)
  claim index.rows == old index.rows and index.is_for(@query, step)
  claim every at in result { at < index.rows.size }
  claim rows_at(index.rows, result)
    == matching_rows(@query, step, @combination(combination), index.rows)

  key = @values_at(combination, index.places)
  cells = index.bounds.map(bound => @cell(combination, bound.earlier))
  proof index_finds_the_matches(@query, step, @combination(combination), index.rows, key, cells)
  index.matches(key, cells)
}

fn Join.has_match(self, step: Step, combination: Size, edit index: Index) -> Bool {
  proved require step.is_joinable(@query) and index.is_for(@query, step)
  claim index.rows == old index.rows and index.is_for(@query, step)
  claim result != matching_rows(@query, step, @combination(combination), index.rows).is_empty()

  key = @values_at(combination, index.places)
  cells = index.bounds.map(bound => @cell(combination, bound.earlier))
  proof index_finds_the_matches(@query, step, @combination(combination), index.rows, key, cells)
  index.has_match(key, cells)
}
