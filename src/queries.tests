import ./samples { sample_query, sample_stages }

test "columns that are equated through a third share a variable, and its conditions" {
  stages = sample_stages("""
    select risk from clients c, rates r, trades t
    where t.trade > 'b' and c.trade = r.trade and t.trade = r.trade and risk < premium
    """)

  query = stages.plain
  id = query.ids[0][3]
  expect query.ids[1][1] == id and query.ids[2][0] == id
  expect query.variables[id]
    == Variable { kind: :text, conditions: [:compare(:greater, "b")], needs_value: true }
  expect query.links == [Link { left: 9, comparison: :less, right: 7 }]
  expect stages.outputs == [scopes.Output { title: "risk", place: Place { mention: 2, column: 1 } }]
}

test "a star selects every column" {
  expect sample_stages("select * from towns, trades t").outputs.map(output => output.title)
    == ["towns.town", "towns.postal", "t.trade", "t.risk"]
}

fn risk_choices(clauses: Str) -> Text? {
  risk = sample_query("select * from trades where {clauses}").variables[1]
  expect risk.is_given() == (risk.choices() is not none)
  (try risk.choices()).join(" ")
}

test "only = and in give a variable its values, and other conditions narrow them" {
  expect risk_choices("risk = 2.0") == "2"
  expect risk_choices("risk in (1, 2, 02, 3, 10) and risk > 1 and risk in (10, 2, 1)") == "2 10"
  expect risk_choices("risk = 1 and risk = 2") == ""
  expect risk_choices("risk >= 1 and risk <= 1") is none
}

fn mistake(text: Str) -> Text {
  _ = sample_query(text) catch :invalid(message) { return message }
  "none"
}

test "a name has to mean one thing" {
  expect mistake("select * from zones") == "there's no source \"zones\""
  expect mistake("select t.zip from towns t") == "the query's sources have no column \"t.zip\""
  expect mistake("select town from towns, clients c") == "\"town\" could be towns.town or c.town"
  expect mistake("select * from towns, towns")
    == "two of the query's sources are called \"towns\", so give one an alias"
}

test "text and numbers can't be compared" {
  clause = each("trade = 1", "trade < 1", "trade in ('a', 1)", "risk = trade", "risk < trade")
  expect mistake("select * from trades where {clause}")
    == "trades.trade is text, so it can't be compared with a number"
}
