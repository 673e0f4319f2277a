// Draws the worlds on which runs.tests compares the program with its model.
import random { Rng }
import ./counts { ColumnCounts, Counts }
import ./run_model { answer_of, is_answerable }
import ./worlds {
  Cell, Conditions, ModelClause, ModelLeftJoin, ModelNullTest, ModelSource, Palette, Spot, World,
  column_count, is_number, plain_number,
}

// These have pairs that sort one way as text and the other as numbers, that differ only in case or
// in zeros, and that an F64 can't tell apart.
const all_texts: List<Text> = [
  "9", "10", "010", "a", "A", "a b", "ab", "O'Neil", "x,\"y\"", "line\nbreak", "é",
]

const all_numbers: List<Int> = [
  -10_500, -10_050, -9000, -50, 0, 50, 500, 9000, 10_000, 10_250, 100_000,
  900_719_925_474_099_200, 900_719_925_474_099_210,
]

fn random_spelling(edit rng: Rng, thousandths: Int) -> Cell {
  digits = plain_number(thousandths.abs()).text
  sign = if thousandths < 0 or (thousandths == 0 and rng.below(2) == 0) { "-" } else { "" }
  before = "0".repeat(rng.below(3) / 2)
  after = if rng.below(3) > 0 { "" } else if digits.has('.') { "0" } else { ".00" }
  Cell { text: "{sign}{before}{digits}{after}", thousandths }
}

fn Palette.random_value(self, edit rng: Rng, column: Int) -> Cell {
  if is_number(column) {
    return random_spelling(edit rng, @numbers[rng.below(@numbers.size)])
  }

  Cell { text: @texts[rng.below(@texts.size)] }
}

fn random_palette(edit rng: Rng) -> Palette {
  var texts = copy all_texts, numbers = copy all_numbers
  rng.shuffle(edit texts)
  rng.shuffle(edit numbers)
  Palette { texts: texts.first_items(3), numbers: numbers.first_items(3) }
}

fn random_columns(edit rng: Rng) -> List<Int> {
  var columns: List<Int> = [0, 1, 2, 3]
  rng.shuffle(edit columns)
  columns.first_items([0, 1, 1, 1, 1, 2][rng.below(6)])
}

fn Palette.random_row(self, edit rng: Rng) -> List<Cell> {
  List.filled_by(column_count, column => {
    if rng.below(10) == 0 { Cell { text: "" } } else { @random_value(edit rng, column) }
  })
}

fn random_source(edit rng: Rng, palette: Palette) -> ModelSource {
  rows = List.filled_by([0, 6, 8, 10, 10, 12][rng.below(6)], _ => palette.random_row(edit rng))
  lookups = List.filled_by(1 + rng.below(2), _ => random_columns(edit rng))
  ModelSource { rows, lookups, batch: 1 + rng.below(3), charge: rng.below(4) }
}

fn World.random_spot(self, edit rng: Rng) -> Spot {
  Spot { mention: rng.below(@mentions.size), column: rng.below(column_count) }
}

fn World.random_clause(self, edit rng: Rng, left: Spot, symbol: Str) -> ModelClause {
  if rng.below(2) == 0 {
    right = Spot { mention: rng.below(@mentions.size), column: left.column / 2 * 2 + rng.below(2) }
    return ModelClause { left, symbol, right: :spot(right) }
  }

  count = if symbol == "=" { 1 + rng.below(4) } else { 1 }
  constants = List.filled_by(count, _ => @palette.random_value(edit rng, left.column))
  ModelClause { left, symbol, right: :constants(constants) }
}

// Few cells are blank, so `is null` seldom leaves a row.
fn World.random_null_tests(self, edit rng: Rng) -> List<ModelNullTest> {
  List.filled_by([0, 0, 0, 0, 1, 2][rng.below(6)], _ => ModelNullTest {
    spot: @random_spot(edit rng),
    is_null: rng.below(3) == 0,
  })
}

pub fn random_world(edit rng: Rng) -> World {
  palette = random_palette(edit rng)
  models = List.filled_by(3, _ => random_source(edit rng, palette))
  mentions = List.filled_by(1 + rng.below(4), _ => rng.below(3))
  var world = World { palette, sources: models, mentions }

  // Without an = on most inputs, few queries would be answerable.
  for mention, source in mentions {
    for column in models[source].lookups[rng.below(models[source].lookups.size)] {
      world.plain.clauses.push(world.random_clause(edit rng, Spot { mention, column }, "="))
    }
  }

  for _ in 0..1 + rng.below(2) {
    left = world.random_spot(edit rng)
    symbol = ["=", "=", "!=", "<", "<=", ">", ">="][rng.below(7)]
    world.plain.clauses.push(world.random_clause(edit rng, left, symbol))
    if rng.below(5) > 0 { continue }

    // A second clause on the same column may make a range, or contradict the first.
    other = ["!=", "<", "<=", ">", ">="][rng.below(5)]
    world.plain.clauses.push(world.random_clause(edit rng, left, other))
  }

  rng.shuffle(edit world.plain.clauses)
  world.selected = List.filled_by(rng.below(5), _ => world.random_spot(edit rng))
  world.plain.null_tests = world.random_null_tests(edit rng)
  world
}

fn World.add_random_left_join(edit self, edit rng: Rng) {
  (mention, source) = (@mentions.size, rng.below(3))
  @mentions.push(source)
  var on = Conditions {}
  lookups = @sources[source].lookups
  for column in lookups[rng.below(lookups.size)] {
    on.clauses.push(@random_clause(edit rng, Spot { mention, column }, "="))
  }

  while on.clauses.is_empty() or rng.below(2) == 0 {
    (left, symbol) = (@random_spot(edit rng), ["=", "=", "!=", "<", "<=", ">", ">="][rng.below(7)])
    on.clauses.push(@random_clause(edit rng, left, symbol))
  }

  on.null_tests = @random_null_tests(edit rng)
  where_tests = @random_null_tests(edit rng)
    .map(test => ModelNullTest { spot: Spot { ..test.spot, mention }, is_null: rng.below(3) > 0 })

  @left_joins.push(ModelLeftJoin { mention, on, where_tests })
}

// Most random queries have no rows, so this mostly draws again until one has some.
fn random_start(edit rng: Rng) -> World {
  loop {
    world = random_world(edit rng)
    if world.mentions.size > 2 { continue }
    has_rows = is_answerable(world) and not answer_of(world).is_empty()
    if has_rows or rng.below(20) == 0 { return world }
  }
}

pub fn random_left_world(edit rng: Rng) -> World {
  var world = random_start(edit rng)
  for _ in 0..1 + rng.below(4 - world.plain_count()) { world.add_random_left_join(edit rng) }
  world.selected = List.filled_by(rng.below(5), _ => world.random_spot(edit rng))
  world
}

// The other worlds seldom have enough rows for a join to make a tree of them. This one joins two
// longer tables by comparisons.
pub fn random_long_world(edit rng: Rng) -> World {
  palette = Palette { texts: all_texts.first_items(2 + rng.below(2) * 9), numbers: all_numbers }
  models = List.filled_by(2, at => {
    rows = List.filled_by([250, 50][at], _ => palette.random_row(edit rng))
    ModelSource { rows, lookups: [[]], batch: 1, charge: 0 }
  })

  var world = World { palette, sources: models, mentions: [0, 1] }
  for _ in 0..1 + rng.below(4) {
    left = world.random_spot(edit rng)
    mention = if rng.below(5) == 0 { left.mention } else { 1 - left.mention }
    right = Spot { mention, column: left.column / 2 * 2 + rng.below(2) }
    symbol = ["=", "!=", "<", "<=", ">", ">="][rng.below(6)]
    world.plain.clauses.push(ModelClause { left, symbol, right: :spot(right) })
  }

  world
}

// Counts that have nothing to do with the rows, and that often make the usual order look large.
pub fn random_counts(edit rng: Rng) -> Counts {
  rows: Size = [0, 10, 5000, 5000, 3_000_000, 3_000_000][rng.below(6)]
  columns = List.filled_by(column_count, _ => {
    filled: Size = rows / (1 + rng.below(2))
    ColumnCounts { filled, pairs: filled * max(filled / [1, 20, 3_000_000][rng.below(3)], 1) }
  })

  Counts { rows, columns }
}
