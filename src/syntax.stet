// Reads a query, which is a small part of SQL:
//
//     select c.name, r.premium as price
//     from clients c join rates r on r.postal = c.postal
//     left join claims x on x.name = c.name
//     where c.broker in ('b1', 'b2') and r.premium < 500 and x.name is null
import scan { Scanner }
import ./problems { Problem }
import ./sources { name_bytes }
import ./values { Comparison, Kind, Value, mirrored }

pub data ColumnName { alias: Text?, name: Text }
pub data Selected { column: ColumnName, title: Text }
pub data From { source: Text, alias: Text }
pub data Constant { kind: Kind, value: Value }

pub type Clause =
  | with_column(ColumnName, Comparison, ColumnName)
  | with_constant(ColumnName, Comparison, Constant)
  | one_of(ColumnName, List<Constant>)
  | null_test(ColumnName, is_null: Bool)

pub data Statement {
  selected: List<Selected>,      // empty for `select *`
  from: List<From>,              // The left-joined ones come last.
  left_ons: List<List<Clause>>,  // the `on` of each of those
  clauses: List<Clause>,         // those of each plain join's `on`, and then those of `where`
  before_left_join: Size,        // how many of them a left join follows
} where left_ons.size < from.size

// This has SQL's words that aren't supported too. Otherwise `a full join b` would be taken for an
// inner join in which a is called full. `is` and `null` aren't here, since they may be names.
const keywords: List<Text> = [
  "and", "anti", "as", "cross", "distinct", "from", "full", "group", "in", "inner", "join", "left",
  "limit", "natural", "not", "on", "or", "order", "outer", "right", "select", "semi", "where",
]

// Each symbol comes before those that it starts with.
const comparisons: List<(Text, Comparison)> = [
  ("<=", :at_most),
  (">=", :at_least),
  ("!=", :not_equal),
  ("<>", :not_equal),
  ("<", :less),
  (">", :greater),
  ("=", :equal),
]

fn expected(edit input: Scanner, what: Str) -> scan.ParseError {
  _ = input.skip_to_token()
  input.error("expected {what}")
}

fn eat_keyword(edit input: Scanner, keyword: Str) -> Bool {
  var ahead = input
  if not ahead.eat_word(name_bytes).equals_no_case_ascii(keyword) { return false }
  input = ahead
  true
}

fn expect_keyword(edit input: Scanner, keyword: Str) {
  if not eat_keyword(edit input, keyword) { fail expected(edit input, keyword) }
}

// Reads on from an opening quote. Two quotes in a row stand for one.
fn read_quoted(edit input: Scanner, quote: Str) -> Text {
  start = input.offset()
  var text = ""
  loop {
    text += input.eat_until_text(quote)
    if not input.eat(quote) { fail input.error_at(start, "the quote isn't closed") }
    if not input.eat(quote) { return text }
    text += quote
  }
}

fn eat_name(edit input: Scanner) -> Text? {
  if input.eat_token("\"") { return read_quoted(edit input, "\"") }
  var ahead = input
  word = ahead.eat_word(name_bytes)
  if (try word.get(0)).is_digit() or keywords.has(word.lower_ascii()) { return none }
  input = ahead
  word
}

fn read_name(edit input: Scanner, what: Str) -> Text {
  eat_name(edit input) else fail expected(edit input, what)
}

fn read_column(edit input: Scanner) -> ColumnName {
  first = read_name(edit input, "a column")
  if not input.eat_token(".") { return ColumnName { alias: none, name: first } }
  ColumnName { alias: first, name: read_name(edit input, "a column") }
}

const number_bytes = ascii_set_where(c => c is '-' | '.' or name_bytes.has(c))

fn eat_constant(edit input: Scanner) -> Constant? {
  first = try input.skip_to_token()
  start = input.offset()
  if input.eat("'") {
    value = Kind.text.value(read_quoted(edit input, "'"))
      else fail input.error_at(start, "nothing can be compared with a blank")
    return Constant { kind: :text, value }
  }

  if first is not '0'..='9' | '-' { return none }
  word = input.eat_while(number_bytes)
  if not Kind.number.allows(word) {
    fail input.error_at(start, "expected a number such as 12.50")
  }

  Constant { kind: :number, value: Kind.number.value(word) else panic("it has a first byte") }
}

fn read_comparison(edit input: Scanner) -> Comparison {
  for (symbol, comparison) in comparisons {
    if input.eat_token(symbol) { return comparison }
  }

  fail expected(edit input, "a comparison such as = or <")
}

fn read_choices(edit input: Scanner) -> List<Constant> {
  input.expect_token("(")
  var choices = List<Constant>()
  while choices.is_empty() or input.eat_token(",") {
    choices.push(eat_constant(edit input) else fail expected(edit input, "a constant"))
  }

  input.expect_token(")")
  choices
}

fn read_clause(edit input: Scanner) -> Clause {
  if eat_constant(edit input) is some(constant) {
    comparison = read_comparison(edit input)
    return :with_constant(read_column(edit input), mirrored(comparison), constant)
  }

  column = read_column(edit input)
  if eat_keyword(edit input, "in") { return :one_of(column, read_choices(edit input)) }
  if eat_keyword(edit input, "is") {
    is_null = not eat_keyword(edit input, "not")
    expect_keyword(edit input, "null")
    return :null_test(column, is_null)
  }

  comparison = read_comparison(edit input)
  match eat_constant(edit input) {
    some(constant) => :with_constant(column, comparison, constant)
    none => :with_column(column, comparison, read_column(edit input))
  }
}

fn read_clauses(edit input: Scanner) -> List<Clause> {
  var clauses: List<Clause> = [read_clause(edit input)]
  while eat_keyword(edit input, "and") { clauses.push(read_clause(edit input)) }
  clauses
}

fn read_selected(edit input: Scanner) -> List<Selected> {
  if input.eat_token("*") { return [] }
  var selected = List<Selected>()
  while selected.is_empty() or input.eat_token(",") {
    column = read_column(edit input)
    title = if eat_keyword(edit input, "as") {
      read_name(edit input, "a name")
    } else {
      column.name
    }

    selected.push(Selected { column, title })
  }

  selected
}

fn read_from(edit input: Scanner) -> From {
  source = read_name(edit input, "a source")
  if eat_keyword(edit input, "as") {
    return From { source, alias: read_name(edit input, "a name") }
  }

  From { source, alias: eat_name(edit input) else source }
}

fn eat_plain_join(edit input: Scanner) -> Bool {
  if not eat_keyword(edit input, "inner") { return eat_keyword(edit input, "join") }
  expect_keyword(edit input, "join")
  true
}

fn eat_left_join(edit input: Scanner) -> Bool {
  if not eat_keyword(edit input, "left") { return false }
  _ = eat_keyword(edit input, "outer")
  expect_keyword(edit input, "join")
  true
}

fn read_statement(edit input: Scanner) -> Statement {
  expect_keyword(edit input, "select")
  selected = read_selected(edit input)
  expect_keyword(edit input, "from")
  var from: List<From> = [read_from(edit input)], clauses = List<Clause>()
  loop {
    if input.eat_token(",") {
      from.push(read_from(edit input))
    } else if eat_plain_join(edit input) {
      from.push(read_from(edit input))
      expect_keyword(edit input, "on")
      clauses += read_clauses(edit input)
    } else {
      break
    }
  }

  var left_ons = List<List<Clause>>()
  while eat_left_join(edit input) {
    from.push(read_from(edit input))
    expect_keyword(edit input, "on")
    left_ons.push(read_clauses(edit input))

    _ = input.skip_to_token()
    next = input.offset()
    if input.eat_token(",") or eat_plain_join(edit input) {
      fail input.error_at(
        next,
        "a comma or a plain join can't follow a left join, so list it earlier",
      )
    }
  }

  before_left_join = if left_ons.is_empty() { 0 } else { clauses.size }
  if eat_keyword(edit input, "where") { clauses += read_clauses(edit input) }
  _ = input.eat_token(";")
  if input.skip_to_token() is not none { fail expected(edit input, "the end of the query") }
  Statement { selected, from, left_ons, clauses, before_left_join }
}

pub fn parse(text: Str) -> Statement {
  var input = scan.new(text)
  read_statement(edit input) catch e {
    fail Problem.invalid("line {e.line}, column {e.column} of the query: {e.message}")
  }
}
