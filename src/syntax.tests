fn named(alias: Text?, name: Text) -> ColumnName { ColumnName { alias, name } }

test "a query with every part is read" {
  statement = parse("""
    SELECT name, r."net ""premium" AS price
    FROM clients, towns AS t JOIN rates r ON r.postal = t.postal
    WHERE broker IN ('O''Neil', 'b2') AND -1.50 <= r.premium AND name <> 'Ann';
    """)

  expect statement.selected == [
    Selected { column: named(none, "name"), title: "name" },
    Selected { column: named("r", "net \"premium"), title: "price" },
  ]

  expect statement.from.map(from => "{from.source} {from.alias}")
    == ["clients clients", "towns t", "rates r"]
  brokers = [Constant { kind: :text, value: "O'Neil" }, Constant { kind: :text, value: "b2" }]
  expect statement.clauses == [
    :with_column(named("r", "postal"), :equal, named("t", "postal")),
    :one_of(named(none, "broker"), brokers),
    :with_constant(named("r", "premium"), :at_least, Constant { kind: :number, value: "-1.5" }),
    :with_constant(named(none, "name"), :not_equal, Constant { kind: :text, value: "Ann" }),
  ]
}

test "each comparison is read by its symbol" {
  comparison = each(Comparison.all)
  expect parse("select * from t where a{comparison.symbol}b").clauses
    == [:with_column(named(none, "a"), comparison, named(none, "b"))]
}

fn mistake(query: Str) -> Text {
  _ = parse(query) catch :invalid(message) {
    return message.trim_prefix("line 1, column ").replace(" of the query:", ":")
  }

  "none"
}

test "an inner join is a join" {
  expect parse("select * from a INNER join b on x = y") == parse("select * from a join b on x = y")
  expect mistake("select * from a inner b on x = y") == "23: expected join"
}

test "a null test is read, and its words can still be names" {
  statement = parse("select is from null is where is IS NULL and is.null is not null and is = null")
  expect statement.from == [From { source: "null", alias: "is" }]
  expect statement.clauses == [
    :null_test(named(none, "is"), true),
    :null_test(named("is", "null"), false),
    :with_column(named(none, "is"), :equal, named(none, "null")),
  ]

  expect mistake("select * from t where a is not 1") == "32: expected null"
}

test "a left join keeps its own clauses" {
  statement = parse("""
    select * from a join b on w is null
    left join c on x is null LEFT OUTER JOIN d e on y is null where z is null
    """)

  expect statement.from.map(from => from.alias) == ["a", "b", "c", "e"]
  expect statement.left_ons
    == [[:null_test(named(none, "x"), true)], [:null_test(named(none, "y"), true)]]
  expect statement.clauses
    == [:null_test(named(none, "w"), true), :null_test(named(none, "z"), true)]
  expect statement.before_left_join == 1
}

test "only a left join can follow a left join" {
  next = each(", c", "join c on x = z", "inner join c on x = z")
  expect mistake("select * from a left join b on x = y {next}")
    == "38: a comma or a plain join can't follow a left join, so list it earlier"
}

test "a mistake is reported where it is" {
  expect mistake("") == "1: expected select"
  expect mistake("select from t") == "8: expected a column"
  expect mistake("select * from a join b") == "23: expected on"
  expect mistake("select * from t where a = 'x") == "28: the quote isn't closed"
  expect mistake("select * from t where a = ''") == "27: nothing can be compared with a blank"
  expect mistake("select * from t where a = 1e3") == "27: expected a number such as 12.50"
  expect mistake("select * from t where a in ()") == "29: expected a constant"
  expect mistake("select * from t where 1 = 1") == "27: expected a column"
}

test "SQL that isn't supported is refused, and not taken for something else" {
  kind = each("right", "full")
  expect mistake("select * from a {kind} join b on x = y") == "17: expected the end of the query"
  expect mistake("select * from a left semi join b on x = y") == "22: expected join"
  expect mistake("select * from t where a = 1 or a = 2") == "29: expected the end of the query"
  expect mistake("select distinct a from t") == "8: expected a column"
}

test "a damaged query is read or refused" (position: u8, inserted: Text, removed: u8) {
  query = `select a."b" as c, d from t u join v on e <= -1.5 where f in ('x', 2) and 'y' != g;`
  at = Int(position) % query.size
  _ = mistake("{query[..at]}{inserted}{query[min(at + removed, query.size)..]}")
}
