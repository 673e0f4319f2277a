// Compares whole runs with a model, on small random stores and queries. The model is written from
// the spec's words, and calls none of the program's code.
import io
import random { Rng }
import system { FakeDisk }
import ./bills
import ./sources { Terms }

with Fs, Disk, FileInfo, FileControl = FakeDisk.new()

// Every source has the text columns c0 and c1, and the number columns c2 and c3. A cell is a small
// number, or none for a blank.
const column_count = 4

data ModelSource { rows: List<List<Int?>>, lookups: List<List<Int>>, batch: Int, charge: Int }
data Spot { mention: Int, column: Int }
type Operand = spot(Spot) | constants(List<Int>)
data ModelClause { left: Spot, symbol: Text, right: Operand }

// `mentions` has the source for each of the query's aliases.
data World { sources: List<ModelSource>, mentions: List<Int>, clauses: List<ModelClause> }

fn is_number(column: Int) -> Bool { column >= 2 }

// 9 and 10 are in one order as numbers, and in the other as text.
fn random_value(edit rng: Rng) -> Int { 9 + rng.below(3) }

fn random_columns(edit rng: Rng) -> List<Int> {
  var columns: List<Int> = [0, 1, 2, 3]
  rng.shuffle(edit columns)
  columns.first_items([0, 1, 1, 1, 1, 2][rng.below(6)])
}

fn random_source(edit rng: Rng) -> ModelSource {
  rows = List.filled_by(
    [0, 6, 8, 10, 10, 12][rng.below(6)],
    _ => List.filled_by(column_count, _ => {
      if rng.below(10) == 0 { none } else { some(random_value(edit rng)) }
    }),
  )

  lookups = List.filled_by(1 + rng.below(2), _ => random_columns(edit rng))
  ModelSource { rows, lookups, batch: 1 + rng.below(3), charge: rng.below(4) }
}

fn random_clause(edit rng: Rng, mentions: Int, left: Spot, symbol: Str) -> ModelClause {
  if rng.below(2) == 0 {
    right = Spot { mention: rng.below(mentions), column: left.column / 2 * 2 + rng.below(2) }
    return ModelClause { left, symbol, right: :spot(right) }
  }

  count = if symbol == "=" { 1 + rng.below(4) } else { 1 }
  ModelClause {
    left,
    symbol,
    right: :constants(List.filled_by(count, _ => random_value(edit rng))),
  }
}

fn random_world(edit rng: Rng) -> World {
  models = List.filled_by(3, _ => random_source(edit rng))
  mentions = List.filled_by(1 + rng.below(4), _ => rng.below(3))

  // Without an = on most inputs, few queries would be answerable.
  var clauses = List<ModelClause>()
  for mention, source in mentions {
    for column in models[source].lookups[rng.below(models[source].lookups.size)] {
      clauses.push(random_clause(edit rng, mentions.size, Spot { mention, column }, "="))
    }
  }

  for _ in 0..1 + rng.below(2) {
    left = Spot { mention: rng.below(mentions.size), column: rng.below(column_count) }
    symbol = ["=", "=", "!=", "<", "<=", ">", ">="][rng.below(7)]
    clauses.push(random_clause(edit rng, mentions.size, left, symbol))
  }

  World { sources: models, mentions, clauses }
}

fn Spot.text(self) -> Text { "m{@mention}.c{@column}" }

fn ModelClause.text(self) -> Text {
  right = match @right {
    :spot(spot) => spot.text()
    :constants(constants) => {
      listed =
        constants.map(n => if is_number(@left.column) { "{n}.00" } else { "'{n}'" }).join(",")
      if constants.size > 1 { return "{@left.text()} in ({listed})" }
      listed
    }
  }

  "{@left.text()} {@symbol} {right}"
}

fn World.query(self) -> Text {
  from = List.filled_by(@mentions.size, at => "s{@mentions[at]} m{at}").join(", ")
  "select * from {from} where {@clauses.map(clause => clause.text()).join(" and ")}"
}

// The two number columns spell the same numbers differently.
fn row_text(row: [Int?]) -> Text {
  cells = List.filled_by(column_count, column => {
    n = row[column] else return ""
    if column == 3 { "0{n}.0" } else { "{n}" }
  })

  cells.join(",")
}

fn World.fill(self, store: Store, edit rng: Rng) {
  for at, model in @sources {
    terms = Terms {
      lookups: model.lookups.map(lookup => lookup.map(column => "c{column}")),
      numbers: ["c2", "c3"],
      filterable: ["c0", "c1", "c2", "c3"].filter(_ => rng.below(3) > 0).map(name => copy name),
      batch_size: model.batch,
      charge: sources.Money.units(model.charge),
    }

    csv = "c0,c1,c2,c3\n{model.rows.map(row => row_text(row)).join("\n")}"
    (source, rows) = sources.read_csv("s{at}", csv, terms)
    store.add_source(source, rows, false)
  }
}

// A column is known if its source has been called, or a chain of = leads to one that has, or to
// constants.
fn World.is_known(self, spot: Spot, called: [Int], seen: [Spot]) -> Bool {
  if called.has(spot.mention) { return true }
  if seen.has(spot) { return false }
  @clauses.any(
    clause => clause.symbol == "=" and match clause.right {
      :constants(_) => clause.left == spot
      :spot(right) => (clause.left == spot and @is_known(right, called, seen + [spot]))
        or (right == spot and @is_known(clause.left, called, seen + [spot]))
    }
  )
}

// Tries every ordering that starts with `called`.
fn World.has_order(self, called: [Int]) -> Bool {
  if called.size == @mentions.size { return true }
  for mention, source in @mentions {
    is_ready = @sources[source].lookups.any(lookup => {
      lookup.all(column => @is_known(Spot { mention, column }, called, []))
    })

    if is_ready and not called.has(mention) and @has_order(called + [mention]) { return true }
  }

  false
}

fn compares(column: Int, left: Int?, symbol: Str, right: Int?) -> Bool {
  (some(a), some(b)) = (left, right) else return false
  is_less = if is_number(column) { a < b } else { "{a}" < "{b}" }
  if a == b {
    symbol.has('=') and symbol != "!="
  } else {
    symbol == "!=" or symbol.has(if is_less { '<' } else { '>' })
  }
}

// Tries every combination of rows that starts with `chosen`.
fn World.rows(self, chosen: [List<Int?>]) -> List<Text> {
  if chosen.size < @mentions.size {
    return @sources[@mentions[chosen.size]].rows.flat_map(row => @rows(chosen + [row]))
  }

  is_kept = @clauses.all(clause => {
    column = clause.left.column
    left = chosen[clause.left.mention][column]
    match clause.right {
      :spot(spot) => compares(column, left, clause.symbol, chosen[spot.mention][spot.column])
      :constants(constants) => constants.any(n => compares(column, left, clause.symbol, n))
    }
  })

  if is_kept { [chosen.map(row => row_text(row)).join(",")] } else { [] }
}

fn answered(store: Store, text: Str) -> (List<Text>, History) {
  var run = open(store, "q", text), rows = List<Text>()
  query = query_of(run.journal.history.start)
  join = run.answer(query, false)
  join.each_row(cells => rows.push(cells.join(",")))
  (rows, run.close())
}

fn World.check_calls(self, history: History) {
  var asked = Set<Text>(), total = 0
  for reply in history.replies.all {
    model = @sources[reply.source[1..].to_int() else panic("the sources are numbered")]
    expect 1 <= reply.answers.size <= model.batch
    total += model.charge
    for answer in reply.answers {
      expect answer.key.size == model.lookups[reply.lookup].size
      question =
        "{reply.source} {reply.lookup} {answer.key.map(value => value.to_float() else 0.0)}"
      expect not asked.has(question)
      asked.add(question)
    }
  }

  expect bills.bill(history.start.sources(), history.replies.all).total == total
}

// Returns how many rows the query had, or none if it was unanswerable.
fn check_world(seed: u64) -> Size? {
  var rng = random.new(seed)
  world = random_world(edit rng)
  store = Store("./w{seed}")
  world.fill(store, edit rng)
  if not world.has_order([]) {
    expect answered(store, world.query()) fails Problem.unanswerable(_)
    return none
  }

  (rows, history) = answered(store, world.query())
  expect rows.sorted() == world.rows([]).sorted()
  world.check_calls(history)

  // Stopped at any byte, it gives the same rows, and ends with the very same journal.
  path: Path = "./w{seed}/queries/q.journal"
  whole = io.read(path)
  io.save(path, whole[..whole.size - rng.below(whole.size / 2)])
  expect answered(store, world.query()).0 == rows
  expect io.read(path) == whole
  rows.size
}

test "random queries agree with the model" (seed: u64) { _ = check_world(seed) }

test "these seeds reach unanswerable queries, empty answers and others" {
  set_time_limit(120s)
  outcomes = List.filled_by(600, seed => check_world(u64(seed)))
  expect outcomes.count(rows => rows is none) >= 100
  expect outcomes.count(rows => rows == 0) >= 60
  expect outcomes.count(rows => (rows else 0) > 1) >= 60
}
