// A slow model of a run: whether its query is answerable, its rows, and the keys that it asks for.
// It's written from the spec's words, and calls none of the program's code. A combination is a list
// that has the position of a row for each mention.
import ./replies { Reply }
import ./worlds {
  Cell, Conditions, ModelLeftJoin, ModelNullTest, Palette, Spot, World, column_count, is_number,
  plain_number,
}

// Cells are in the order of these, in which a blank comes first.
fn Cell.sort_key(self, column: Int) -> (Bool, Int, Text) {
  (not @text.is_empty(), @thousandths, if is_number(column) { "" } else { @text })
}

fn compares(column: Int, left: Cell, symbol: Str, right: Cell) -> Bool {
  if left.text.is_empty() or right.text.is_empty() { return false }
  (a, b) = (left.sort_key(column), right.sort_key(column))
  if a == b {
    symbol.has('=') and symbol != "!="
  } else {
    symbol == "!=" or symbol.has(if a < b { '<' } else { '>' })
  }
}

// Returns the palette's values for the column, as a key spells them.
fn Palette.values(self, column: Int) -> List<Cell> {
  if is_number(column) { return @numbers.map(number => plain_number(number)) }
  @texts.map(text => Cell { text })
}

// Returns the column, and those that a chain of = leads to.
fn Conditions.group(self, spot: Spot) -> List<Spot> {
  var group: List<Spot> = [spot]
  for _ in @clauses {
    for clause in @clauses {
      :spot(right) = clause.right else continue
      if clause.symbol == "=" and (group.has(clause.left) or group.has(right)) {
        group.push_unique(clause.left)
        group.push_unique(right)
      }
    }
  }

  group
}

// A column is known if one in its group has been returned, or is given constants by = or `in`.
fn Conditions.is_known(self, spot: Spot, called: [Int]) -> Bool {
  group = @group(spot)
  group.any(member => called.has(member.mention)) or @clauses.any(clause => {
    clause.symbol == "=" and clause.right is :constants(_) and group.has(clause.left)
  })
}

// Returns whether the cell meets the constants of each column in the group.
fn Conditions.allows(self, group: [Spot], cell: Cell) -> Bool {
  @clauses.all(clause => {
    :constants(constants) = clause.right else return true
    not group.has(clause.left)
      or constants.any(constant => compares(clause.left.column, cell, clause.symbol, constant))
  })
}

// Returns whether some column's constants allow no value at all. This tries each value of the
// palette, one that's just above each, and one that's below them all.
fn Conditions.are_contradictory(self, palette: Palette) -> Bool {
  @clauses.any(clause => {
    listed = palette.values(clause.left.column)
    step = Int(is_number(clause.left.column))
    above = listed.map(cell => Cell { text: "{cell.text} ", thousandths: cell.thousandths + step })
    lowest = Cell { text: " ", thousandths: -99_999 * step }
    group = @group(clause.left)
    not (listed + above + [lowest]).any(cell => @allows(group, cell))
  })
}

// Returns the conditions that may supply the mention's inputs.
fn World.suppliers(self, mention: Int) -> read Conditions {
  if mention < @plain_count() { @plain } else { @left_joins[mention - @plain_count()].on }
}

fn World.usable_lookup(self, mention: Int, called: [Int]) -> Int? {
  @sources[@mentions[mention]].lookups.find_where(lookup => {
    lookup.all(column => @suppliers(mention).is_known(Spot { mention, column }, called))
  })
}

pub fn paid_lookups(world: World, order: [Size]) -> Map<Int, Int?> {
  var lookups = Map<Int, Int?>()
  for turn, mention in order {
    if world.sources[world.mentions[mention]].charge == 0 { continue }
    lookups[mention] = world.usable_lookup(mention, order[..turn].map(earlier => Int(earlier)))
  }

  lookups
}

// Tries every ordering of the plain joins that starts with `called`.
fn World.has_order(self, called: [Int]) -> Bool {
  if called.size == @plain_count() { return true }
  for mention in 0..@plain_count() {
    if called.has(mention) or @usable_lookup(mention, called) is none { continue }
    if @has_order(called + [mention]) { return true }
  }

  false
}

fn mentions_before(mention: Int) -> List<Int> { List.filled_by(mention, at => Int(at)) }

pub fn is_answerable(world: World) -> Bool {
  world.has_order([]) and world.left_joins.all(left => {
    world.usable_lookup(left.mention, mentions_before(left.mention)) is not none
  })
}

// Returns each sequence of calls that starts with `called`, whether or not it gets to every
// plain join.
fn World.sequences(self, called: [Int]) -> List<List<Int>> {
  var found: List<List<Int>> = [copy called]
  for mention in 0..@plain_count() {
    if called.has(mention) or @usable_lookup(mention, called) is none { continue }
    found += @sequences(called + [mention])
  }

  found
}

// Returns a line for each of the mention's inputs that none of the sequences supplies.
fn World.missing_inputs(self, mention: Int, sequences: [List<Int>]) -> List<Text> {
  conditions = @suppliers(mention)
  var lines = List<Text>()
  for lookup in @sources[@mentions[mention]].lookups {
    for column in lookup {
      spot = Spot { mention, column }
      if sequences.any(called => conditions.is_known(spot, called)) { continue }
      others =
        conditions.group(spot).filter(other => other.mention != mention).map(other => other.text())
      reason = if others.is_empty() {
        "nothing supplies {spot.text()}"
      } else {
        columns = others.sorted().join(" or ")
        "{spot.text()} could only come from {columns}, whose source can't be called either"
      }

      inputs = lookup.map(input => "c{input}").join(" and ")
      lines.push("  to call m{mention} by {inputs}: {reason}")
    }
  }

  lines
}

// The refusal has the missing inputs of each mention that no sequence calls.
pub fn refusal(world: World) -> Text {
  var sequences = world.sequences([])
  var lines: List<Text> = ["no ordering of the query's sources works"]
  for mention in 0..world.mentions.size {
    is_left_joined = mention >= world.plain_count()
    for edit called in sequences {
      if is_left_joined and world.usable_lookup(mention, called) is not none {
        called.push(mention)
      }
    }

    if sequences.any(called => called.has(mention)) { continue }
    lines += world.missing_inputs(mention, sequences)
  }

  lines.join("\n")
}

pub const no_match = -1
const blank = Cell { text: "" }

fn World.cell(self, chosen: [Int], spot: Spot) -> read Cell {
  if chosen[spot.mention] == no_match { return blank }
  @sources[@mentions[spot.mention]].rows[chosen[spot.mention]][spot.column]
}

fn World.passes(self, chosen: [Int], test: ModelNullTest) -> Bool {
  @cell(chosen, test.spot).text.is_empty() == test.is_null
}

// Tries every combination of `count` rows that starts with `chosen`, which has each row's position.
fn World.meeting(
  self,
  conditions: Conditions,
  count: Int,
  edit chosen: List<Int>,
) -> List<List<Int>> {
  if chosen.size < count {
    var found = List<List<Int>>()
    for row in 0..@sources[@mentions[chosen.size]].rows.size {
      chosen.push(row)
      found += @meeting(conditions, count, edit chosen)
      _ = chosen.pop()
    }

    return found
  }

  Conditions { clauses, null_tests } = conditions
  is_kept = null_tests.all(test => @passes(chosen, test)) and clauses.all(clause => {
    column = clause.left.column
    left = @cell(chosen, clause.left)
    match clause.right {
      :spot(spot) => compares(column, left, clause.symbol, @cell(chosen, spot))
      :constants(constants) => constants.any(cell => compares(column, left, clause.symbol, cell))
    }
  })

  if is_kept { [copy chosen] } else { [] }
}

fn World.plain_combinations(self) -> List<List<Int>> {
  var chosen = List<Int>()
  @meeting(@plain, @plain_count(), edit chosen)
}

// Tries each combination with every row of the whole table.
fn World.left_joined(self, left: ModelLeftJoin, starts: [List<Int>]) -> List<List<Int>> {
  longer = starts.flat_map(start => {
    var chosen = copy start
    matches = @meeting(left.on, left.mention + 1, edit chosen)
    if matches.is_empty() { [start + [no_match]] } else { matches }
  })

  longer.filter(chosen => left.where_tests.all(test => @passes(chosen, test)))
}

// Returns the combinations that the whole tables give.
pub fn answer_of(world: World) -> List<List<Int>> {
  var combinations = world.plain_combinations()
  for left in world.left_joins { combinations = world.left_joined(left, combinations) }
  combinations
}

fn World.outputs(self) -> List<Spot> {
  if not @selected.is_empty() { return @selected }
  List.filled_by(@mentions.size * column_count, at => Spot {
    mention: at / column_count,
    column: at % column_count,
  })
}

// Rows are sorted by their values, and those that tie in every column by their spellings.
pub fn printed(world: World, combinations: [List<Int>]) -> List<List<Text>> {
  outputs = world.outputs()
  keyed = combinations.map(chosen => {
    row = outputs.map(spot => world.cell(chosen, spot))
    keys = List.filled_by(row.size, at => row[at].sort_key(outputs[at].column))
    (keys, row.map(cell => cell.text))
  })

  keyed.sorted().map(entry => entry.1)
}

fn World.narrowed(
  self,
  conditions: Conditions,
  take left: List<List<Int>>,
  called: [Int],
) -> List<List<Int>> {
  for test in conditions.null_tests {
    if called.has(test.spot.mention) { left.retain(chosen => @passes(chosen, test)) }
  }

  for clause in conditions.clauses {
    column = clause.left.column
    firsts = conditions.group(clause.left).filter(spot => called.has(spot.mention))
    match clause.right {
      :constants(constants) => left.retain(chosen => firsts.all(first => {
        constants.any(cell => compares(column, @cell(chosen, first), clause.symbol, cell))
      }))
      :spot(right) => {
        seconds = conditions.group(right).filter(spot => called.has(spot.mention))
        named = firsts + seconds
        left.retain(chosen => named.all(spot => not @cell(chosen, spot).text.is_empty()))
        left.retain(chosen => firsts.all(first => seconds.all(second => {
          compares(column, @cell(chosen, first), clause.symbol, @cell(chosen, second))
        })))
      }
    }
  }

  left
}

// Returns the combinations of the called mentions' rows that no clause rules out yet, where a
// column stands for all of its group. Each has the position of a row for every mention.
fn World.rows_left(self, called: [Int]) -> List<List<Int>> {
  if @plain.are_contradictory(@palette) { return [] }
  var left: List<List<Int>> = [List.filled(@plain_count(), 0)]
  for mention in called {
    count = @sources[@mentions[mention]].rows.size
    left = left.flat_map(chosen => List.filled_by(count, row => {
      var longer = copy chosen
      longer[mention] = row
      longer
    }))
  }

  @narrowed(@plain, left, called)
}

// Tries every key that the palette can make. One is needed if its values are allowed by the
// constants, and agree with each other and with some combination of rows that's left.
fn World.needed_keys(
  self,
  conditions: Conditions,
  mention: Int,
  lookup: [Int],
  called: [Int],
  left: [List<Int>],
) -> List<List<Text>> {
  groups = lookup.map(column => conditions.group(Spot { mention, column }))
  var keys: List<List<Cell>> = [[]]
  for at, column in lookup {
    allowed = @palette.values(column).filter(cell => conditions.allows(groups[at], cell))
    keys = keys.flat_map(key => allowed.map(cell => key + [cell]))
    for other in 0..at {
      if groups[other].has(Spot { mention, column }) { keys.retain(key => key[at] == key[other]) }
    }
  }

  keys.retain(key => left.any(chosen => {
    for at, column in lookup {
      for spot in groups[at] {
        if not called.has(spot.mention) { continue }
        if not compares(column, key[at], "=", @cell(chosen, spot)) { return false }
      }
    }

    true
  }))

  keys.map(key => key.map(cell => cell.text))
}

pub data Turn { source: Int, lookup: Int, keys: List<List<Text>> }

// `left` has the combinations that are left once `called` have answered.
fn World.turn(
  self,
  conditions: Conditions,
  mention: Int,
  called: [Int],
  left: [List<Int>],
) -> Turn {
  source = @mentions[mention]
  lookup = @usable_lookup(mention, called) else panic("the order doesn't work")
  inputs = @sources[source].lookups[lookup]
  Turn { source, lookup, keys: @needed_keys(conditions, mention, inputs, called, left) }
}

// The keys are those of a plain join with the same `on`.
fn World.left_turn(self, left: ModelLeftJoin, starts: [List<Int>]) -> Turn {
  called = mentions_before(left.mention)
  both = Conditions { ..left.on, clauses: @plain.clauses + left.on.clauses }
  if both.are_contradictory(@palette) { return @turn(both, left.mention, called, []) }
  @turn(both, left.mention, called, @narrowed(both, starts, called))
}

// The model takes the order of the plain joins from the program.
pub fn turns_of(world: World, order: [Int]) -> List<Turn> {
  var turns = List.filled_by(order.size, turn => {
    world.turn(world.plain, order[turn], order[..turn], world.rows_left(order[..turn]))
  })

  if world.left_joins.is_empty() { return turns }
  var combinations = world.plain_combinations()
  for left in world.left_joins {
    turns.push(world.left_turn(left, combinations))
    combinations = world.left_joined(left, combinations)
  }

  turns
}

fn has_answer(replies: [Reply], source: Int, lookup: Int, key: List<Text>) -> Bool {
  replies.any(reply => {
    keys = reply.answers.map(answer => answer.key.map(value => "{value}"))
    reply.source == "s{source}" and reply.lookup == lookup and keys.has(key)
  })
}

// Returns whether the replies answer the key of the mention's row, if it's called after these.
fn World.has_row(self, replies: [Reply], chosen: [Int], mention: Int, called: [Int]) -> Bool {
  lookup = @usable_lookup(mention, called) else panic("the order doesn't work")
  key = @sources[@mentions[mention]].lookups[lookup].map(column => {
    cell = @cell(chosen, Spot { mention, column })
    if is_number(column) { plain_number(cell.thousandths).text } else { cell.text }
  })

  has_answer(replies, @mentions[mention], lookup, key)
}

// A match is known once its key is answered, and a missing one once all that could match are.
fn World.is_settled(self, left: ModelLeftJoin, replies: [Reply], chosen: [Int]) -> Bool {
  if chosen[left.mention] != no_match {
    return @has_row(replies, chosen, left.mention, mentions_before(left.mention))
  }

  turn = @left_turn(left, [copy chosen[..left.mention]])
  turn.keys.all(key => has_answer(replies, turn.source, turn.lookup, key))
}

// Returns the rows of the answer that these replies give.
pub fn rows_so_far(
  world: World,
  order: [Int],
  paid: [Reply],
  answer: [List<Int>],
) -> List<List<Text>> {
  known = answer.filter(chosen => {
    for turn, mention in order {
      if not world.has_row(paid, chosen, mention, order[..turn]) { return false }
    }

    world.left_joins.all(left => world.is_settled(left, paid, chosen))
  })

  printed(world, known)
}
