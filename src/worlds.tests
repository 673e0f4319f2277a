// A world is a small store and a query of it, in the terms of the model in run_model.tests. This
// also writes one out for the program, as a query's text and as sources.
import random { Rng }
import ./sources { Terms }
import ./store { Store }

// Every source has the text columns c0 and c1, and the number columns c2 and c3.
pub const column_count = 4

pub fn is_number(column: Int) -> Bool { column >= 2 }

// `text` is how it's written, which is empty for a blank. A text cell has no thousandths.
pub data Cell { text: Text, thousandths: Int = 0 }

pub data ModelSource { rows: List<List<Cell>>, lookups: List<List<Int>>, batch: Int, charge: Int }
pub data Spot { mention: Int, column: Int }
pub type Operand = spot(Spot) | constants(List<Cell>)
pub data ModelClause { left: Spot, symbol: Text, right: Operand }
pub data ModelNullTest { spot: Spot, is_null: Bool }

// A world has only a few values, so that its rows and constants often have the same one.
pub data Palette { texts: List<Text>, numbers: List<Int> }

pub data Conditions { clauses: List<ModelClause> = [], null_tests: List<ModelNullTest> = [] }

pub data ModelLeftJoin { mention: Int, on: Conditions, where_tests: List<ModelNullTest> }

// Some sources, and one whole query of them.
pub data World {
  palette: Palette,
  sources: List<ModelSource>,
  // the source for each of the query's aliases, with the left-joined ones last
  mentions: List<Int>,
  plain: Conditions = Conditions {},  // those of the query without its left joins
  left_joins: List<ModelLeftJoin> = [],
  selected: List<Spot> = [],  // empty for *
}

pub fn World.plain_count(self) -> Int { @mentions.size - @left_joins.size }

pub fn World.without_left_joins(self) -> World {
  World { ..self, mentions: @mentions[..@plain_count()], left_joins: [], selected: [] }
}

// Writes a number with no zero that it could do without.
pub fn plain_number(thousandths: Int) -> Cell {
  var digits = "{thousandths.abs() / 1000}.{(thousandths.abs() % 1000).zero_pad(3)}"
  while digits.ends_with("0") { _ = digits.pop() }
  Cell { text: "{if thousandths < 0 { "-" } else { "" }}{digits.trim_suffix(".")}", thousandths }
}

pub fn Spot.text(self) -> Text { "m{@mention}.c{@column}" }

// A clause may be written back to front, as `3 > x` is.
fn ModelClause.text(self, is_reversed: Bool) -> Text {
  right = match @right {
    :spot(spot) => spot.text()
    :constants(constants) => {
      listed = constants.map(cell => {
        if is_number(@left.column) { cell.text } else { "'{cell.text.replace("'", "''")}'" }
      })

      if listed.size > 1 { return "{@left.text()} in ({listed.join(",")})" }
      listed[0]
    }
  }

  if not is_reversed { return "{@left.text()} {@symbol} {right}" }
  symbol = if @symbol.has('<') { @symbol.replace("<", ">") } else { @symbol.replace(">", "<") }
  "{right} {symbol} {@left.text()}"
}

fn ModelNullTest.text(self) -> Text { "{@spot.text()} is {if @is_null { "" } else { "not " }}null" }

fn Conditions.texts(self, edit rng: Rng) -> List<Text> {
  @clauses.map(clause => clause.text(rng.below(3) == 0)) + @null_tests.map(test => test.text())
}

pub fn World.query(self, edit rng: Rng) -> Text {
  columns = if @selected.is_empty() { "*" } else { @selected.map(spot => spot.text()).join(", ") }
  var clauses = @plain.texts(edit rng)
  var text = "select {columns} from s{@mentions[0]} m0"
  for at in 1..@plain_count() {
    mention = "s{@mentions[at]} m{at}"
    if rng.below(3) == 0 and clauses.pop() is some(clause) {
      text += " join {mention} on {clause}"
    } else {
      text += ", {mention}"
    }
  }

  for ModelLeftJoin { mention, on, where_tests } in @left_joins {
    text += " left join s{@mentions[mention]} m{mention} on {on.texts(edit rng).join(" and ")}"
    clauses += where_tests.map(test => test.text())
  }

  if clauses.is_empty() { text } else { "{text} where {clauses.join(" and ")}" }
}

fn csv_line(row: [Cell]) -> Text {
  row.map(cell => "\"{cell.text.replace("\"", "\"\"")}\"").join(",")
}

pub fn World.fill(self, store: Store, edit rng: Rng) {
  for at, model in @sources {
    terms = Terms {
      lookups: model.lookups.map(lookup => lookup.map(column => "c{column}")),
      numbers: ["c2", "c3"],
      filterable: ["c0", "c1", "c2", "c3"].filter(_ => rng.below(3) > 0).map(name => copy name),
      batch_size: model.batch,
      charge: sources.Money.units(model.charge),
    }

    csv = "c0,c1,c2,c3\n{model.rows.map(row => csv_line(row)).join("\n")}"
    (source, rows) = sources.read_csv("s{at}", csv, terms)
    store.add_source(source, rows, false)
  }
}
