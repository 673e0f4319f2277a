import ./samples { sample_stages }

fn mistake(from_and_where: Str) -> Text {
  _ = sample_stages("select * from {from_and_where}") catch :invalid(message) { return message }
  "none"
}

test "an on can't name a left-joined source that's listed later" {
  (join, clause) = (
    each("join", "left join"),
    each("x.trade is null", "x.trade = 'a'", "name < x.trade", "x.trade = name"),
  )
  expect mistake("clients c {join} towns t on {clause} left join trades x on risk = 1")
    == `an "on" can't name x.trade, whose left join comes later`
}

test "a plain join's on can still name a later plain join" {
  expect mistake(
    "clients join towns on risk = 1 join trades on risk = 1 left join rates on premium = 1"
  ) == "none"
}

test "where can only test a left-joined column for null" {
  from = "clients c left join trades x on x.trade = c.trade where"
  clause =
    each("x.trade = 'a'", "x.trade in ('a')", "'a' < x.trade", "name != x.trade", "x.trade = name")
  expect mistake("{from} {clause}")
    == `comparing x.trade in "where" would drop the rows that its left join keeps. `
      + `Move the condition to the "on", or use "join"`
  expect mistake("{from} risk is null and x.trade is not null and name = 'Ann'") == "none"
}

// Returns how many filters are sent for each mention.
fn sent_counts(from_and_where: Str) -> List<Size> {
  stages = sample_stages("select * from {from_and_where}")
  List.filled_by(stages.mentions.size, at => stages.filters_to_send(at, 0).size)
}

test "a source is sent only the filters that its plain and left-joined mentions all have" {
  from = "rates a left join rates b on"
  expect sent_counts("{from} b.insurer > 'A' where a.insurer > 'A'") == [1, 1]
  expect sent_counts("{from} b.insurer > 'A' where a.insurer > 'B'") == [0, 0]
  expect sent_counts("{from} b.insurer = a.insurer where a.insurer > 'A'") == [1, 1]
  expect sent_counts("{from} b.insurer = a.insurer and a.insurer > 'A'") == [0, 0]
}
