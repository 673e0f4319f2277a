// The text that the commands print for people.
import decimal
import printf
import ./sources { Lookup, Money, Source }

// Has two decimal places, or as many more as the amount needs.
fn money_text(units: i128) -> Text {
  decimal.text(units, Money.places).trim_suffix("0").trim_suffix("0")
}

fn lookup_text(source: Source, lookup: Lookup) -> Text {
  if lookup.is_empty() { return "with no input" }
  "by {lookup.map(column => source.columns[column].name).join(" and ")}"
}

// A table's cells are other people's text, so they mustn't be able to control the terminal.
fn page(lines: [Text]) -> Text {
  lines.map(line => "{printf.replace_control_chars(line)}\n").join("")
}

pub fn source_text(source: Source, row_count: Size) -> Text {
  columns = source.columns.map(column => {
    kind = if column.kind is :number { " (number)" } else { "" }
    "{column.name}{kind}{if column.is_filterable { " (filter)" } else { "" }}"
  })

  batch = source.batch_size.with_noun("key", "keys")
  page([
    "{source.name}: {row_count.with_noun("row", "rows")}",
    "  columns: {columns.join(", ")}",
    "  lookups: {source.lookups.map(lookup => lookup_text(source, lookup)).join(", or ")}",
    "  a call takes up to {batch}, and costs {money_text(source.charge.units)}",
  ])
}

expect money_text(0) == "0.00"
expect money_text(1_000_000) == "100.00"
expect money_text(50) == "0.005"
