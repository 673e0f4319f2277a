// The text that the commands print for people.
import decimal
import printf
import unicode
import ./bills
import ./journals { History }
import ./ordering { Need }
import ./plans { Step }
import ./queries { Query }
import ./scopes { Mention, NullTest, Place, Rule, place_text, places }
import ./sources { Filter, Key, Lookup, Money, Name, Source }
import ./stages { LeftJoin, Stages }
import ./values { Comparison, Kind, Value }

// Has two decimal places, or as many more as the amount needs.
fn money_text(units: i128) -> Text {
  decimal.text(units, Money.places).trim_suffix("0").trim_suffix("0")
}

fn lookup_text(source: Source, lookup: Lookup) -> Text {
  if lookup.is_empty() { return "with no input" }
  "by {lookup.map(column => source.columns[column].name).join(" and ")}"
}

fn terms_text(source: Source) -> Text {
  batch = source.batch_size.with_noun("key", "keys")
  "a call takes up to {batch}, and costs {money_text(source.charge.units)}"
}

// A table's cells are other people's text, so they mustn't be able to control the terminal.
fn page(lines: [Text]) -> Text {
  lines.map(line => "{printf.replace_control_chars(line)}\n").join("")
}

pub fn source_text(source: Source, row_count: Size) -> Text {
  columns = source.columns.map(column => {
    kind = if column.kind is :number { " (number)" } else { "" }
    "{column.name}{kind}{if column.is_filterable { " (filter)" } else { "" }}"
  })

  page([
    "{source.name}: {row_count.with_noun("row", "rows")}",
    "  columns: {columns.join(", ")}",
    "  lookups: {source.lookups.map(lookup => lookup_text(source, lookup)).join(", or ")}",
    "  {terms_text(source)}",
  ])
}

// Writes the value as a query would.
fn value_text(kind: Kind, value: Value) -> Text {
  if kind is :number { value } else { "'{value.replace("'", "''")}'" }
}

fn key_text(source: Source, lookup: Lookup, key: Key) -> Text {
  parts = List.filled_by(key.size, at => value_text(source.columns[lookup[at]].kind, key[at]))
  "({parts.join(", ")})"
}

pub fn call_text(source: Source, lookup: Size, keys: [Key]) -> Text {
  inputs = source.lookups[lookup]
  call = "{source.name} {lookup_text(source, inputs)}"
  if inputs.is_empty() { return call }
  printf.replace_control_chars("{call}: {keys.map(key => key_text(source, inputs, key)).join(" ")}")
}

fn choices_text(kind: Kind, choices: [Value]) -> Text {
  if choices is [only] { return "= {value_text(kind, only)}" }
  "in ({choices.map(value => value_text(kind, value)).join(", ")})"
}

fn filter_text(mention: Mention, filter: Filter) -> Text {
  kind = mention.source.columns[filter.column].kind
  condition = match filter.condition {
    :compare(comparison, value) => "{comparison.symbol} {value_text(kind, value)}"
    :one_of(choices) => choices_text(kind, choices.keys())
  }

  "{mention.column_text(filter.column)} {condition}"
}

fn null_test_text(query: Query, test: NullTest) -> Text {
  "{place_text(query.mentions, test.place)} is {if test.is_null { "null" } else { "not null" }}"
}

fn comparison_text(query: Query, left: Place, comparison: Comparison, right: Place) -> Text {
  "{place_text(query.mentions, left)} {comparison.symbol} {place_text(query.mentions, right)}"
}

fn rule_text(query: Query, rule: Rule) -> Text {
  match rule {
    :between(left, comparison, right) => comparison_text(query, left, comparison, right)
    :on(place, condition) =>
      filter_text(query.mentions[place.mention], Filter { column: place.column, condition })
    :null_test(test) => null_test_text(query, test)
  }
}

fn request_lines(query: Query, step: Step, sent_filters: [Filter]) -> List<Text> {
  mention = query.mentions[step.mention]
  lookup = mention.source.lookups[step.lookup]
  var lines = List<Text>()
  for position, input in step.inputs {
    supply = match input {
      :earlier(place) => "= {place_text(query.mentions, place)}"
      :listed(choices) => choices_text(mention.source.columns[lookup[position]].kind, choices)
      :same_as(other) => "= {mention.column_text(lookup[other])}"
    }

    lines.push("input: {mention.column_text(lookup[position])} {supply}")
  }

  for filter in sent_filters { lines.push("source filters: {filter_text(mention, filter)}") }

  lines
}

fn plain_join_lines(query: Query, step: Step, sent_filters: [Filter]) -> List<Text> {
  mention = query.mentions[step.mention]
  lookup = mention.source.lookups[step.lookup]
  var own = step.filters
    .filter(filter => not sent_filters.has(filter))
    .map(filter => filter_text(mention, filter))
  own += step.null_tests.map(test => null_test_text(query, test))
  for each in step.matches {
    if lookup.has(each.column) { continue }
    own.push("{mention.column_text(each.column)} = {place_text(query.mentions, each.earlier)}")
  }

  for check in step.written_checks {
    own.push(comparison_text(query, check.left, check.comparison, check.right))
  }

  own.map(text => "planner filters: {text}")
}

fn left_join_lines(left: LeftJoin) -> List<Text> {
  left.on.map(rule => "matches only if: {rule_text(left.query, rule)}")
    + left.null_tests.map(test => "drops rows unless: {null_test_text(left.query, test)}")
}

fn turn_lines(stages: Stages, turn: Size, query: Query, step: Step) -> List<Text> {
  Mention { alias, source } = query.mentions[step.mention]
  name = if alias == source.name { alias } else { "{source.name} {alias}" }
  sent_filters = stages.filters_to_send(step.mention, step.lookup)
  (ending, conditions) = match stages.left_join_at(step.mention) {
    some(left) => (" (left join)", left_join_lines(left))
    none => ("", plain_join_lines(query, step, sent_filters))
  }

  heading = "{turn + 1}. {name}, {lookup_text(source, source.lookups[step.lookup])}{ending}"
  details = request_lines(query, step, sent_filters) + conditions + [terms_text(source)]
  [heading] + details.map(line => "   {line}")
}

pub fn plan_text(stages: Stages, order: [Size]) -> Text {
  var lines = List<Text>()
  for turn, at in order {
    lines += turn_lines(stages, turn, stages.plain, plans.step(stages.plain, order[..turn], at))
  }

  for LeftJoin { query, earlier, mention, .. } in stages.left_joins {
    lines += turn_lines(stages, earlier.size, query, plans.step(query, earlier, mention))
  }

  page(lines)
}

fn missing_input_text(query: Query, at: Size, column: Size) -> Text {
  input = query.mentions[at].column_text(column)
  id = query.ids[at][column]
  others =
    places(query.mentions).filter(place => place.mention != at and query.variable_at(place) == id)
  if others.is_empty() { return "nothing supplies {input}" }
  columns = others.map(place => place_text(query.mentions, place)).join(" or ")
  "{input} could only come from {columns}, whose source can't be called either"
}

pub fn stuck_text(stages: Stages, missing: [Need]) -> Text {
  var lines: List<Text> = ["no ordering of the query's sources works"]
  for need in missing {
    query = if stages.left_join_at(need.mention) is some(left) { left.query } else { stages.plain }
    Mention { alias, source } = query.mentions[need.mention]
    call = "{alias} {lookup_text(source, source.lookups[need.lookup])}"
    lines.push("  to call {call}: {missing_input_text(query, need.mention, need.column)}")
  }

  page(lines).trim_end()
}

pub fn bill_text(history: History) -> Text {
  bill = bills.bill(history.start.sources(), history.replies.all)
  var rows: List<List<Text>> = [["source", "calls", "keys", "rows", "charge"]]
  for line in bill.lines {
    rows.push([line.source, "{line.calls}", "{line.keys}", "{line.rows}", money_text(line.amount)])
  }

  rows.push([
    if history.is_finished { "total" } else { "so far" },
    "",
    "",
    "",
    money_text(bill.total),
  ])
  unicode.format_table(rows, [:left, :right, :right, :right, :right])
}

pub fn limit_text(limit: Money, next: Source) -> Text {
  call = "the next call is to {next.name}, and costs {money_text(next.charge.units)}"
  "stopped by the limit of {money_text(limit.units)}: {call}"
}

pub fn change_text(source: Name) -> Text {
  changed = "the source \"{source}\" has changed since this query started"
  "{changed}. Add it again as it was, or start a new query"
}

pub fn status_text(history: History) -> Text {
  total = bills.bill(history.start.sources(), history.replies.all).total
  calls = history.replies.all.size.with_noun("call", "calls")
  "{if history.is_finished { "finished" } else { "unfinished" }}, {calls}, {money_text(total)}"
}

pub fn journal_text(history: History) -> Text {
  known = history.start.sources()
  var lines: List<Text> = history.start.query.lines().map(line => "> {line}")
  for at, reply in history.replies.all {
    source = known.first_where(source => source.name == reply.source)
      else panic("a query only calls its own sources")
    call = call_text(source, reply.lookup, reply.answers.map(answer => answer.key))
    rows = reply.answers.sum(answer => answer.rows.size).with_noun("row", "rows")
    lines.push("{at + 1}. {call} -> {rows}")
  }

  page(lines + [status_text(history)])
}

expect money_text(0) == "0.00"
expect money_text(1_000_000) == "100.00"
expect money_text(50) == "0.005"
