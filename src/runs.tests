// Compares whole runs with a model, on small random stores and queries. The model is written from
// the spec's words, and calls none of the program's code.
import io
import random { Rng }
import system { FakeDisk }
import ./bills
import ./counts { ColumnCounts }
import ./replies { Reply }
import ./sources { Terms }

with Fs, Disk, FileInfo, FileControl = FakeDisk.new()

// Every source has the text columns c0 and c1, and the number columns c2 and c3.
const column_count = 4

// `text` is how it's written, which is empty for a blank. A text cell has no thousandths.
data Cell { text: Text, thousandths: Int = 0 }

data ModelSource { rows: List<List<Cell>>, lookups: List<List<Int>>, batch: Int, charge: Int }
data Spot { mention: Int, column: Int }
type Operand = spot(Spot) | constants(List<Cell>)
data ModelClause { left: Spot, symbol: Text, right: Operand }
data ModelNullTest { spot: Spot, is_null: Bool }

// A world has only a few values, so that its rows and constants often have the same one.
data Palette { texts: List<Text>, numbers: List<Int> }

data Conditions { clauses: List<ModelClause> = [], null_tests: List<ModelNullTest> = [] }

data ModelLeftJoin { mention: Int, on: Conditions, where_tests: List<ModelNullTest> }

// Some sources, and one whole query of them.
data World {
  palette: Palette,
  sources: List<ModelSource>,
  // the source for each of the query's aliases, with the left-joined ones last
  mentions: List<Int>,
  plain: Conditions = Conditions {},  // those of the query without its left joins
  left_joins: List<ModelLeftJoin> = [],
  selected: List<Spot> = [],  // empty for *
}

fn World.plain_count(self) -> Int { @mentions.size - @left_joins.size }

fn World.without_left_joins(self) -> World {
  World { ..self, mentions: @mentions[..@plain_count()], left_joins: [], selected: [] }
}

// These have pairs that sort one way as text and the other as numbers, that differ only in case or
// in zeros, and that an F64 can't tell apart.
const all_texts: List<Text> = [
  "9", "10", "010", "a", "A", "a b", "ab", "O'Neil", "x,\"y\"", "line\nbreak", "é",
]

const all_numbers: List<Int> = [
  -10_500, -10_050, -9000, -50, 0, 50, 500, 9000, 10_000, 10_250, 100_000,
  900_719_925_474_099_200, 900_719_925_474_099_210,
]

fn is_number(column: Int) -> Bool { column >= 2 }

// Writes a number with no zero that it could do without.
fn plain_number(thousandths: Int) -> Cell {
  var digits = "{thousandths.abs() / 1000}.{(thousandths.abs() % 1000).zero_pad(3)}"
  while digits.ends_with("0") { _ = digits.pop() }
  Cell { text: "{if thousandths < 0 { "-" } else { "" }}{digits.trim_suffix(".")}", thousandths }
}

fn random_spelling(edit rng: Rng, thousandths: Int) -> Cell {
  digits = plain_number(thousandths.abs()).text
  sign = if thousandths < 0 or (thousandths == 0 and rng.below(2) == 0) { "-" } else { "" }
  before = "0".repeat(rng.below(3) / 2)
  after = if rng.below(3) > 0 { "" } else if digits.has('.') { "0" } else { ".00" }
  Cell { text: "{sign}{before}{digits}{after}", thousandths }
}

fn Palette.random_value(self, edit rng: Rng, column: Int) -> Cell {
  if is_number(column) {
    return random_spelling(edit rng, @numbers[rng.below(@numbers.size)])
  }

  Cell { text: @texts[rng.below(@texts.size)] }
}

fn random_palette(edit rng: Rng) -> Palette {
  var texts = copy all_texts, numbers = copy all_numbers
  rng.shuffle(edit texts)
  rng.shuffle(edit numbers)
  Palette { texts: texts.first_items(3), numbers: numbers.first_items(3) }
}

fn random_columns(edit rng: Rng) -> List<Int> {
  var columns: List<Int> = [0, 1, 2, 3]
  rng.shuffle(edit columns)
  columns.first_items([0, 1, 1, 1, 1, 2][rng.below(6)])
}

fn Palette.random_row(self, edit rng: Rng) -> List<Cell> {
  List.filled_by(column_count, column => {
    if rng.below(10) == 0 { Cell { text: "" } } else { @random_value(edit rng, column) }
  })
}

fn random_source(edit rng: Rng, palette: Palette) -> ModelSource {
  rows = List.filled_by([0, 6, 8, 10, 10, 12][rng.below(6)], _ => palette.random_row(edit rng))
  lookups = List.filled_by(1 + rng.below(2), _ => random_columns(edit rng))
  ModelSource { rows, lookups, batch: 1 + rng.below(3), charge: rng.below(4) }
}

fn World.random_spot(self, edit rng: Rng) -> Spot {
  Spot { mention: rng.below(@mentions.size), column: rng.below(column_count) }
}

fn World.random_clause(self, edit rng: Rng, left: Spot, symbol: Str) -> ModelClause {
  if rng.below(2) == 0 {
    right = Spot { mention: rng.below(@mentions.size), column: left.column / 2 * 2 + rng.below(2) }
    return ModelClause { left, symbol, right: :spot(right) }
  }

  count = if symbol == "=" { 1 + rng.below(4) } else { 1 }
  constants = List.filled_by(count, _ => @palette.random_value(edit rng, left.column))
  ModelClause { left, symbol, right: :constants(constants) }
}

// Few cells are blank, so `is null` seldom leaves a row.
fn World.random_null_tests(self, edit rng: Rng) -> List<ModelNullTest> {
  List.filled_by([0, 0, 0, 0, 1, 2][rng.below(6)], _ => ModelNullTest {
    spot: @random_spot(edit rng),
    is_null: rng.below(3) == 0,
  })
}

fn random_world(edit rng: Rng) -> World {
  palette = random_palette(edit rng)
  models = List.filled_by(3, _ => random_source(edit rng, palette))
  mentions = List.filled_by(1 + rng.below(4), _ => rng.below(3))
  var world = World { palette, sources: models, mentions }

  // Without an = on most inputs, few queries would be answerable.
  for mention, source in mentions {
    for column in models[source].lookups[rng.below(models[source].lookups.size)] {
      world.plain.clauses.push(world.random_clause(edit rng, Spot { mention, column }, "="))
    }
  }

  for _ in 0..1 + rng.below(2) {
    left = world.random_spot(edit rng)
    symbol = ["=", "=", "!=", "<", "<=", ">", ">="][rng.below(7)]
    world.plain.clauses.push(world.random_clause(edit rng, left, symbol))
    if rng.below(5) > 0 { continue }

    // A second clause on the same column may make a range, or contradict the first.
    other = ["!=", "<", "<=", ">", ">="][rng.below(5)]
    world.plain.clauses.push(world.random_clause(edit rng, left, other))
  }

  rng.shuffle(edit world.plain.clauses)
  world.selected = List.filled_by(rng.below(5), _ => world.random_spot(edit rng))
  world.plain.null_tests = world.random_null_tests(edit rng)
  world
}

fn Spot.text(self) -> Text { "m{@mention}.c{@column}" }

// A clause may be written back to front, as `3 > x` is.
fn ModelClause.text(self, is_reversed: Bool) -> Text {
  right = match @right {
    :spot(spot) => spot.text()
    :constants(constants) => {
      listed = constants.map(cell => {
        if is_number(@left.column) { cell.text } else { "'{cell.text.replace("'", "''")}'" }
      })

      if listed.size > 1 { return "{@left.text()} in ({listed.join(",")})" }
      listed[0]
    }
  }

  if not is_reversed { return "{@left.text()} {@symbol} {right}" }
  symbol = if @symbol.has('<') { @symbol.replace("<", ">") } else { @symbol.replace(">", "<") }
  "{right} {symbol} {@left.text()}"
}

fn ModelNullTest.text(self) -> Text { "{@spot.text()} is {if @is_null { "" } else { "not " }}null" }

fn Conditions.texts(self, edit rng: Rng) -> List<Text> {
  @clauses.map(clause => clause.text(rng.below(3) == 0)) + @null_tests.map(test => test.text())
}

fn World.query(self, edit rng: Rng) -> Text {
  columns = if @selected.is_empty() { "*" } else { @selected.map(spot => spot.text()).join(", ") }
  var clauses = @plain.texts(edit rng)
  var text = "select {columns} from s{@mentions[0]} m0"
  for at in 1..@plain_count() {
    mention = "s{@mentions[at]} m{at}"
    if rng.below(3) == 0 and clauses.pop() is some(clause) {
      text += " join {mention} on {clause}"
    } else {
      text += ", {mention}"
    }
  }

  for ModelLeftJoin { mention, on, where_tests } in @left_joins {
    text += " left join s{@mentions[mention]} m{mention} on {on.texts(edit rng).join(" and ")}"
    clauses += where_tests.map(test => test.text())
  }

  if clauses.is_empty() { text } else { "{text} where {clauses.join(" and ")}" }
}

fn csv_line(row: [Cell]) -> Text {
  row.map(cell => "\"{cell.text.replace("\"", "\"\"")}\"").join(",")
}

fn World.fill(self, store: Store, edit rng: Rng) {
  for at, model in @sources {
    terms = Terms {
      lookups: model.lookups.map(lookup => lookup.map(column => "c{column}")),
      numbers: ["c2", "c3"],
      filterable: ["c0", "c1", "c2", "c3"].filter(_ => rng.below(3) > 0).map(name => copy name),
      batch_size: model.batch,
      charge: sources.Money.units(model.charge),
    }

    csv = "c0,c1,c2,c3\n{model.rows.map(row => csv_line(row)).join("\n")}"
    (source, rows) = sources.read_csv("s{at}", csv, terms)
    store.add_source(source, rows, false)
  }
}

// Returns the column, and those that a chain of = leads to.
fn Conditions.group(self, spot: Spot) -> List<Spot> {
  var group: List<Spot> = [spot]
  for _ in @clauses {
    for clause in @clauses {
      :spot(right) = clause.right else continue
      if clause.symbol == "=" and (group.has(clause.left) or group.has(right)) {
        group.push_unique(clause.left)
        group.push_unique(right)
      }
    }
  }

  group
}

// A column is known if one in its group has been returned, or is given constants by = or `in`.
fn Conditions.is_known(self, spot: Spot, called: [Int]) -> Bool {
  group = @group(spot)
  group.any(member => called.has(member.mention)) or @clauses.any(clause => {
    clause.symbol == "=" and clause.right is :constants(_) and group.has(clause.left)
  })
}

// Returns the conditions that may supply the mention's inputs.
fn World.suppliers(self, mention: Int) -> read Conditions {
  if mention < @plain_count() { @plain } else { @left_joins[mention - @plain_count()].on }
}

fn World.usable_lookup(self, mention: Int, called: [Int]) -> Int? {
  @sources[@mentions[mention]].lookups.find_where(lookup => {
    lookup.all(column => @suppliers(mention).is_known(Spot { mention, column }, called))
  })
}

// Tries every ordering of the plain joins that starts with `called`.
fn World.has_order(self, called: [Int]) -> Bool {
  if called.size == @plain_count() { return true }
  for mention in 0..@plain_count() {
    if called.has(mention) or @usable_lookup(mention, called) is none { continue }
    if @has_order(called + [mention]) { return true }
  }

  false
}

fn mentions_before(mention: Int) -> List<Int> { List.filled_by(mention, at => Int(at)) }

fn is_answerable(world: World) -> Bool {
  world.has_order([]) and world.left_joins.all(left => {
    world.usable_lookup(left.mention, mentions_before(left.mention)) is not none
  })
}

// Returns each sequence of calls that starts with `called`, whether or not it gets to every
// plain join.
fn World.sequences(self, called: [Int]) -> List<List<Int>> {
  var found: List<List<Int>> = [copy called]
  for mention in 0..@plain_count() {
    if called.has(mention) or @usable_lookup(mention, called) is none { continue }
    found += @sequences(called + [mention])
  }

  found
}

// Returns a line for each of the mention's inputs that none of the sequences supplies.
fn World.missing_inputs(self, mention: Int, sequences: [List<Int>]) -> List<Text> {
  conditions = @suppliers(mention)
  var lines = List<Text>()
  for lookup in @sources[@mentions[mention]].lookups {
    for column in lookup {
      spot = Spot { mention, column }
      if sequences.any(called => conditions.is_known(spot, called)) { continue }
      others =
        conditions.group(spot).filter(other => other.mention != mention).map(other => other.text())
      reason = if others.is_empty() {
        "nothing supplies {spot.text()}"
      } else {
        columns = others.sorted().join(" or ")
        "{spot.text()} could only come from {columns}, whose source can't be called either"
      }

      inputs = lookup.map(input => "c{input}").join(" and ")
      lines.push("  to call m{mention} by {inputs}: {reason}")
    }
  }

  lines
}

// The refusal has the missing inputs of each mention that no sequence calls.
fn refusal(world: World) -> Text {
  var sequences = world.sequences([])
  var lines: List<Text> = ["no ordering of the query's sources works"]
  for mention in 0..world.mentions.size {
    is_left_joined = mention >= world.plain_count()
    for edit called in sequences {
      if is_left_joined and world.usable_lookup(mention, called) is not none {
        called.push(mention)
      }
    }

    if sequences.any(called => called.has(mention)) { continue }
    lines += world.missing_inputs(mention, sequences)
  }

  lines.join("\n")
}

// Cells are in the order of these, in which a blank comes first.
fn Cell.sort_key(self, column: Int) -> (Bool, Int, Text) {
  (not @text.is_empty(), @thousandths, if is_number(column) { "" } else { @text })
}

fn compares(column: Int, left: Cell, symbol: Str, right: Cell) -> Bool {
  if left.text.is_empty() or right.text.is_empty() { return false }
  (a, b) = (left.sort_key(column), right.sort_key(column))
  if a == b {
    symbol.has('=') and symbol != "!="
  } else {
    symbol == "!=" or symbol.has(if a < b { '<' } else { '>' })
  }
}

fn World.outputs(self) -> List<Spot> {
  if not @selected.is_empty() { return @selected }
  List.filled_by(@mentions.size * column_count, at => Spot {
    mention: at / column_count,
    column: at % column_count,
  })
}

// Tries every combination of `count` rows that starts with `chosen`, which has each row's position.
fn World.meeting(
  self,
  conditions: Conditions,
  count: Int,
  edit chosen: List<Int>,
) -> List<List<Int>> {
  if chosen.size < count {
    var found = List<List<Int>>()
    for row in 0..@sources[@mentions[chosen.size]].rows.size {
      chosen.push(row)
      found += @meeting(conditions, count, edit chosen)
      _ = chosen.pop()
    }

    return found
  }

  Conditions { clauses, null_tests } = conditions
  is_kept = null_tests.all(test => @passes(chosen, test)) and clauses.all(clause => {
    column = clause.left.column
    left = @cell(chosen, clause.left)
    match clause.right {
      :spot(spot) => compares(column, left, clause.symbol, @cell(chosen, spot))
      :constants(constants) => constants.any(cell => compares(column, left, clause.symbol, cell))
    }
  })

  if is_kept { [copy chosen] } else { [] }
}

const no_match = -1
const blank = Cell { text: "" }

fn World.cell(self, chosen: [Int], spot: Spot) -> read Cell {
  if chosen[spot.mention] == no_match { return blank }
  @sources[@mentions[spot.mention]].rows[chosen[spot.mention]][spot.column]
}

fn World.passes(self, chosen: [Int], test: ModelNullTest) -> Bool {
  @cell(chosen, test.spot).text.is_empty() == test.is_null
}

// Rows are sorted by their values, and those that tie in every column by their spellings.
fn printed(world: World, combinations: [List<Int>]) -> List<List<Text>> {
  outputs = world.outputs()
  keyed = combinations.map(chosen => {
    row = outputs.map(spot => world.cell(chosen, spot))
    keys = List.filled_by(row.size, at => row[at].sort_key(outputs[at].column))
    (keys, row.map(cell => cell.text))
  })

  keyed.sorted().map(entry => entry.1)
}

// Tries each combination with every row of the whole table.
fn World.left_joined(self, left: ModelLeftJoin, starts: [List<Int>]) -> List<List<Int>> {
  longer = starts.flat_map(start => {
    var chosen = copy start
    matches = @meeting(left.on, left.mention + 1, edit chosen)
    if matches.is_empty() { [start + [no_match]] } else { matches }
  })

  longer.filter(chosen => left.where_tests.all(test => @passes(chosen, test)))
}

fn World.plain_combinations(self) -> List<List<Int>> {
  var chosen = List<Int>()
  @meeting(@plain, @plain_count(), edit chosen)
}

// Returns the combinations that the whole tables give.
fn answer_of(world: World) -> List<List<Int>> {
  var combinations = world.plain_combinations()
  for left in world.left_joins { combinations = world.left_joined(left, combinations) }
  combinations
}

fn answered(store: Store, text: Str, limit: Charge? = none) -> (List<List<Text>>, History) {
  var run = open(store, "q", text, limit), rows = List<List<Text>>()
  stages = stages_of(run.journal.history.start)
  join = run.answer(stages, false)
  join.each_row(stages.outputs, cells => rows.push(cells.map(cell => copy cell)))
  (rows, run.close())
}

// Returns whether the cell meets the constants of each column in the group.
fn Conditions.allows(self, group: [Spot], cell: Cell) -> Bool {
  @clauses.all(clause => {
    :constants(constants) = clause.right else return true
    not group.has(clause.left)
      or constants.any(constant => compares(clause.left.column, cell, clause.symbol, constant))
  })
}

// Returns the palette's values for the column, as a key spells them.
fn Palette.values(self, column: Int) -> List<Cell> {
  if is_number(column) { return @numbers.map(number => plain_number(number)) }
  @texts.map(text => Cell { text })
}

// Returns whether some column's constants allow no value at all. This tries each value of the
// palette, one that's just above each, and one that's below them all.
fn Conditions.are_contradictory(self, palette: Palette) -> Bool {
  @clauses.any(clause => {
    listed = palette.values(clause.left.column)
    step = Int(is_number(clause.left.column))
    above = listed.map(cell => Cell { text: "{cell.text} ", thousandths: cell.thousandths + step })
    lowest = Cell { text: " ", thousandths: -99_999 * step }
    group = @group(clause.left)
    not (listed + above + [lowest]).any(cell => @allows(group, cell))
  })
}

// Returns the combinations of the called mentions' rows that no clause rules out yet, where a
// column stands for all of its group. Each has the position of a row for every mention.
fn World.rows_left(self, called: [Int]) -> List<List<Int>> {
  if @plain.are_contradictory(@palette) { return [] }
  var left: List<List<Int>> = [List.filled(@plain_count(), 0)]
  for mention in called {
    count = @sources[@mentions[mention]].rows.size
    left = left.flat_map(chosen => List.filled_by(count, row => {
      var longer = copy chosen
      longer[mention] = row
      longer
    }))
  }

  @narrowed(@plain, left, called)
}

fn World.narrowed(
  self,
  conditions: Conditions,
  take left: List<List<Int>>,
  called: [Int],
) -> List<List<Int>> {
  for test in conditions.null_tests {
    if called.has(test.spot.mention) { left.retain(chosen => @passes(chosen, test)) }
  }

  for clause in conditions.clauses {
    column = clause.left.column
    firsts = conditions.group(clause.left).filter(spot => called.has(spot.mention))
    match clause.right {
      :constants(constants) => left.retain(chosen => firsts.all(first => {
        constants.any(cell => compares(column, @cell(chosen, first), clause.symbol, cell))
      }))
      :spot(right) => {
        seconds = conditions.group(right).filter(spot => called.has(spot.mention))
        named = firsts + seconds
        left.retain(chosen => named.all(spot => not @cell(chosen, spot).text.is_empty()))
        left.retain(chosen => firsts.all(first => seconds.all(second => {
          compares(column, @cell(chosen, first), clause.symbol, @cell(chosen, second))
        })))
      }
    }
  }

  left
}

// Tries every key that the palette can make. One is needed if its values are allowed by the
// constants, and agree with each other and with some combination of rows that's left.
fn World.needed_keys(
  self,
  conditions: Conditions,
  mention: Int,
  lookup: [Int],
  called: [Int],
  left: [List<Int>],
) -> List<List<Text>> {
  groups = lookup.map(column => conditions.group(Spot { mention, column }))
  var keys: List<List<Cell>> = [[]]
  for at, column in lookup {
    allowed = @palette.values(column).filter(cell => conditions.allows(groups[at], cell))
    keys = keys.flat_map(key => allowed.map(cell => key + [cell]))
    for other in 0..at {
      if groups[other].has(Spot { mention, column }) { keys.retain(key => key[at] == key[other]) }
    }
  }

  keys.retain(key => left.any(chosen => {
    for at, column in lookup {
      for spot in groups[at] {
        if not called.has(spot.mention) { continue }
        if not compares(column, key[at], "=", @cell(chosen, spot)) { return false }
      }
    }

    true
  }))

  keys.map(key => key.map(cell => cell.text))
}

data Turn { source: Int, lookup: Int, keys: List<List<Text>> }

// `left` has the combinations that are left once `called` have answered.
fn World.turn(
  self,
  conditions: Conditions,
  mention: Int,
  called: [Int],
  left: [List<Int>],
) -> Turn {
  source = @mentions[mention]
  lookup = @usable_lookup(mention, called) else panic("the order doesn't work")
  inputs = @sources[source].lookups[lookup]
  Turn { source, lookup, keys: @needed_keys(conditions, mention, inputs, called, left) }
}

// The keys are those of a plain join with the same `on`.
fn World.left_turn(self, left: ModelLeftJoin, starts: [List<Int>]) -> Turn {
  called = mentions_before(left.mention)
  both = Conditions { ..left.on, clauses: @plain.clauses + left.on.clauses }
  if both.are_contradictory(@palette) { return @turn(both, left.mention, called, []) }
  @turn(both, left.mention, called, @narrowed(both, starts, called))
}

// The model takes the order of the plain joins from the program.
fn turns_of(world: World, order: [Int]) -> List<Turn> {
  var turns = List.filled_by(order.size, turn => {
    world.turn(world.plain, order[turn], order[..turn], world.rows_left(order[..turn]))
  })

  if world.left_joins.is_empty() { return turns }
  var combinations = world.plain_combinations()
  for left in world.left_joins {
    turns.push(world.left_turn(left, combinations))
    combinations = world.left_joined(left, combinations)
  }

  turns
}

fn order_of(start: Start) -> List<Int> { start.order.map(mention => Int(mention)) }

// Each turn has to ask for just the keys that it needs and that no earlier turn asked for, in the
// fewest calls.
fn check_calls(world: World, history: History) {
  (order, replies) = (order_of(history.start), history.replies.all)
  expect order.sorted() == List.filled_by(world.plain_count(), mention => Int(mention))

  var asked = Set<(Int, Int, List<Text>)>(), calls = 0, total = 0
  for Turn { source, lookup, keys } in turns_of(world, order) {
    model = world.sources[source]
    wanted = keys.filter(key => not asked.has((source, lookup, key)))

    var sent = List<List<Text>>()
    for reply in replies[calls..].first_items(wanted.size.ceil_div(model.batch)) {
      expect reply.source == "s{source}" and reply.lookup == lookup
      expect 1 <= reply.answers.size <= model.batch
      sent += reply.answers.map(answer => answer.key.map(value => "{value}"))
      calls += 1
      total += model.charge
    }

    expect sent.sorted() == wanted.sorted()
    for key in sent { asked.add((source, lookup, key)) }
  }

  expect calls == replies.size
  expect bills.bill(history.start.sources(), replies).total == total
}

// Stopped at any byte, a query gives the same rows, and ends with the very same journal.
fn check_resuming(folder: Path, query: Str, rows: List<List<Text>>, edit rng: Rng) {
  path: Path = "{folder}/queries/q.journal"
  whole = io.read(path)
  io.save(path, whole[..whole.size - rng.below(whole.size / 2)])
  expect answered(Store(folder), query).0 == rows
  expect io.read(path) == whole
}

fn has_answer(replies: [Reply], source: Int, lookup: Int, key: List<Text>) -> Bool {
  replies.any(reply => {
    keys = reply.answers.map(answer => answer.key.map(value => "{value}"))
    reply.source == "s{source}" and reply.lookup == lookup and keys.has(key)
  })
}

// Returns whether the replies answer the key of the mention's row, if it's called after these.
fn World.has_row(self, replies: [Reply], chosen: [Int], mention: Int, called: [Int]) -> Bool {
  lookup = @usable_lookup(mention, called) else panic("the order doesn't work")
  key = @sources[@mentions[mention]].lookups[lookup].map(column => {
    cell = @cell(chosen, Spot { mention, column })
    if is_number(column) { plain_number(cell.thousandths).text } else { cell.text }
  })

  has_answer(replies, @mentions[mention], lookup, key)
}

// A match is known once its key is answered, and a missing one once all that could match are.
fn World.is_settled(self, left: ModelLeftJoin, replies: [Reply], chosen: [Int]) -> Bool {
  if chosen[left.mention] != no_match {
    return @has_row(replies, chosen, left.mention, mentions_before(left.mention))
  }

  turn = @left_turn(left, [copy chosen[..left.mention]])
  turn.keys.all(key => has_answer(replies, turn.source, turn.lookup, key))
}

// Returns the rows of the answer that these replies give.
fn rows_so_far(world: World, order: [Int], paid: [Reply], answer: [List<Int>]) -> List<List<Text>> {
  known = answer.filter(chosen => {
    for turn, mention in order {
      if not world.has_row(paid, chosen, mention, order[..turn]) { return false }
    }

    world.left_joins.all(left => world.is_settled(left, paid, chosen))
  })

  printed(world, known)
}

// Starts the query again, and runs it with random limits and then with none. `whole` is the history
// of a run that had no limit, and `answer` has the model's combinations.
fn check_limits(world: World, folder: Path, whole: History, answer: [List<Int>], edit rng: Rng) {
  path: Path = "{folder}/queries/q.journal"
  journal = io.read(path)
  io.remove(path)

  charges = whole.replies.all.map(reply => world.sources[Int(reply.source[1] - '0')].charge)
  var made = 0
  for _ in 0..2 {
    limit = rng.below(charges.sum() + 1)
    while made < charges.size and (charges[made] == 0 or charges[..made + 1].sum() <= limit) {
      made += 1
    }

    paid = whole.replies.all[..made]
    (rows, history) = answered(Store(folder), whole.start.query, sources.Money.units(limit))
    expect history.replies.all == paid and history.is_finished == (made == charges.size)
    expect rows == rows_so_far(world, order_of(whole.start), paid, answer)
  }

  expect answered(Store(folder), whole.start.query).0 == printed(world, answer)
  expect io.read(path) == journal
}

// Leaves a finished query as a kill would have, and replaces or removes one of its sources. A run
// with a limit then has to print the rows so far, and add nothing to the journal.
fn check_changed_source(
  world: World,
  folder: Path,
  whole: History,
  answer: [List<Int>],
  edit rng: Rng,
) {
  (store, start) = (Store(folder), whole.start)
  path: Path = "{folder}/queries/q.journal"
  journal = io.read_text(path)
  made = rng.below(whole.replies.all.size + 1)
  kept = "{journal.lines()[..made + 1].join("\n")}\n"
  io.save(path, kept)

  name = start.editions[rng.below(start.editions.size)].source.name
  table = io.read("{folder}/sources/{name}.table")
  (source, rows) = sources.read_csv(name, "c0,c1,c2,c3\nnew,new,1,1", Terms {})
  if rng.below(2) == 0 { store.remove_source(name) } else { store.add_source(source, rows, true) }
  limit = sources.Money.units([0, 3, 9999][rng.below(3)])
  expect answered(store, start.query, limit).0
    == rows_so_far(world, order_of(start), whole.replies.all[..made], answer)
  expect answered(store, start.query) fails Problem.invalid(_)
  expect io.read_text(path) == kept

  io.save("{folder}/sources/{name}.table", table)
  _ = answered(store, start.query)
  expect io.read_text(path) == journal
}

// Returns the combinations that the query had, or none if it was unanswerable.
fn check_world(seed: u64, draw: fn(edit Rng) -> World) -> List<List<Int>>? {
  var rng = random.new(seed)
  world = draw(edit rng)
  folder: Path = "./w{seed}"
  store = Store(folder)
  world.fill(store, edit rng)
  query = world.query(edit rng)
  if not is_answerable(world) {
    _ = answered(store, query) catch Problem.unanswerable(message) {
      expect message == refusal(world)
      return none
    }

    panic("it was answered, though no ordering works")
  }

  answer = answer_of(world)
  (rows, history) = answered(store, query)
  expect rows == printed(world, answer)
  expect history.start.order == plan(store, world.without_left_joins().query(edit rng)).start.order
  check_calls(world, history)
  check_resuming(folder, query, rows, edit rng)
  check_limits(world, folder, history, answer, edit rng)
  check_changed_source(world, folder, history, answer, edit rng)
  answer
}

test "random queries agree with the model" (seed: u64) { _ = check_world(seed, random_world) }

test "these seeds reach unanswerable queries, empty answers and others" {
  set_time_limit(120s)
  outcomes = List.filled_by(600, seed => check_world(u64(seed), random_world)?.size)
  expect outcomes.count(rows => rows is none) >= 100
  expect outcomes.count(rows => rows == 0) >= 60
  expect outcomes.count(rows => (rows else 0) > 1) >= 60
}

fn World.add_random_left_join(edit self, edit rng: Rng) {
  (mention, source) = (@mentions.size, rng.below(3))
  @mentions.push(source)
  var on = Conditions {}
  lookups = @sources[source].lookups
  for column in lookups[rng.below(lookups.size)] {
    on.clauses.push(@random_clause(edit rng, Spot { mention, column }, "="))
  }

  while on.clauses.is_empty() or rng.below(2) == 0 {
    (left, symbol) = (@random_spot(edit rng), ["=", "=", "!=", "<", "<=", ">", ">="][rng.below(7)])
    on.clauses.push(@random_clause(edit rng, left, symbol))
  }

  on.null_tests = @random_null_tests(edit rng)
  where_tests = @random_null_tests(edit rng)
    .map(test => ModelNullTest { spot: Spot { ..test.spot, mention }, is_null: rng.below(3) > 0 })

  @left_joins.push(ModelLeftJoin { mention, on, where_tests })
}

// Most random queries have no rows, so this mostly draws again until one has some.
fn random_start(edit rng: Rng) -> World {
  loop {
    world = random_world(edit rng)
    if world.mentions.size > 2 { continue }
    has_rows = is_answerable(world) and not answer_of(world).is_empty()
    if has_rows or rng.below(20) == 0 { return world }
  }
}

fn random_left_world(edit rng: Rng) -> World {
  var world = random_start(edit rng)
  for _ in 0..1 + rng.below(4 - world.plain_count()) { world.add_random_left_join(edit rng) }
  world.selected = List.filled_by(rng.below(5), _ => world.random_spot(edit rng))
  world
}

test "random left joins agree with the model" (seed: u64) {
  _ = check_world(seed, random_left_world)
}

fn is_partly_matched(answer: [List<Int>]) -> Bool {
  0 < answer.count(chosen => chosen.has(no_match)) < answer.size
}

test "these seeds reach left joins that are unanswerable, and that match only some rows" {
  set_time_limit(120s)
  outcomes = List.filled_by(1500, seed => check_world(u64(seed), random_left_world))
  expect outcomes.count(answer => answer is none) >= 150
  expect outcomes.count(answer => answer is some(found) and is_partly_matched(found)) >= 100
}

// The other worlds seldom have enough rows for a join to make a tree of them. This one joins two
// longer tables by comparisons.
fn random_long_world(edit rng: Rng) -> World {
  palette = Palette { texts: all_texts.first_items(2 + rng.below(2) * 9), numbers: all_numbers }
  models = List.filled_by(2, at => {
    rows = List.filled_by([250, 50][at], _ => palette.random_row(edit rng))
    ModelSource { rows, lookups: [[]], batch: 1, charge: 0 }
  })

  var world = World { palette, sources: models, mentions: [0, 1] }
  for _ in 0..1 + rng.below(4) {
    left = world.random_spot(edit rng)
    mention = if rng.below(5) == 0 { left.mention } else { 1 - left.mention }
    right = Spot { mention, column: left.column / 2 * 2 + rng.below(2) }
    symbol = ["=", "!=", "<", "<=", ">", ">="][rng.below(6)]
    world.plain.clauses.push(ModelClause { left, symbol, right: :spot(right) })
  }

  world
}

test "random joins of longer tables by comparisons agree with the model" (seed: u64) {
  set_time_limit(120s)
  var rng = random.new(seed)
  drawn = random_long_world(edit rng)
  store = Store("./w{seed}")
  drawn.fill(store, edit rng)

  unmatched = ModelNullTest { spot: Spot { mention: 1, column: 0 }, is_null: true }
  where_tests = List.filled(rng.below(2), unmatched)
  left = ModelLeftJoin { mention: 1, on: drawn.plain, where_tests }
  for world in [drawn, World { ..drawn, plain: Conditions {}, left_joins: [left] }] {
    expect answered(store, world.query(edit rng)).0 == printed(world, answer_of(world))
    store.forget_query("q")
  }
}

// Counts that have nothing to do with the rows, and that often make the usual order look large.
fn random_counts(edit rng: Rng) -> Counts {
  rows: Size = [0, 10, 5000, 5000, 3_000_000, 3_000_000][rng.below(6)]
  columns = List.filled_by(column_count, _ => {
    filled: Size = rows / (1 + rng.below(2))
    ColumnCounts { filled, pairs: filled * max(filled / [1, 20, 3_000_000][rng.below(3)], 1) }
  })

  Counts { rows, columns }
}

fn paid_lookups(world: World, order: [Size]) -> Map<Int, Int?> {
  var lookups = Map<Int, Int?>()
  for turn, mention in order {
    if world.sources[world.mentions[mention]].charge == 0 { continue }
    lookups[mention] = world.usable_lookup(mention, order[..turn].map(earlier => Int(earlier)))
  }

  lookups
}

// Returns whether the counts changed the order.
fn check_misleading_counts(seed: u64) -> Bool {
  var rng = random.new(seed)
  world = random_world(edit rng)
  if not is_answerable(world) { return false }
  store = Store("./w{seed}")
  world.fill(store, edit rng)
  planned = plan(store, world.query(edit rng))
  usual = planned.start
  counted = Map.of(usual.sources(), source => (source.name, random_counts(edit rng)))
  order = workable_order(stages_of(usual), counted)
  if order == usual.order { return false }

  expect paid_lookups(world, order) == paid_lookups(world, usual.order)
  _ = store.open_journal("q", () => Start(usual.query, usual.editions, order)).close()
  (rows, history) = answered(store, usual.query)
  expect rows == printed(world, answer_of(world)) and history.start.order == order
  check_calls(world, history)
  true
}

test "whatever the counts are, the rows are the same and no paid source changes its lookup" {
  set_time_limit(120s)
  expect List.filled_by(3000, seed => check_misleading_counts(u64(seed))).count(moved => moved)
    >= 60
}

// Runs a query from a journal that no run would have written, though its checksums are right.
fn answered_from(order: [Size], is_finished: Bool) -> List<List<Text>> {
  store = Store("./forged")
  (source, rows) = sources.read_csv("s", "c\n1\n", Terms {})
  store.add_source(source, rows, false)
  planned = plan(store, "select * from s a, s b")
  start = planned.start
  var journal = store.open_journal("q", () => Start(start.query, start.editions, order))
  if is_finished { journal.finish() }
  _ = journal.close()
  answered(store, start.query).0
}

test "a journal's order is followed" { expect answered_from([1, 0], false) == [["1", "1"]] }

test "an order that leaves out a source, or repeats one, is damage" {
  orders: List<List<Size>> = [[], [1], [0, 0], [0, 1, 0]]
  expect answered_from(orders[each(0..orders.size)], false) fails Problem.damaged(_)
}

test "a finished journal that lacks a reply is damaged" {
  expect answered_from([0, 1], true) fails Problem.damaged(_)
}
