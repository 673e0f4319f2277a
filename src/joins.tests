import ./gates
import ./ordering
import ./plans
import ./samples { sample_query, sample_stages }

fn rows_of(text: Str) -> List<Row> {
  text.words().map(row => row.split(',').map(cell => copy cell))
}

// Gives each step in turn these rows. Returns the keys that each asked for, and then the answer.
fn joined(text: Str, replies: [Str]) -> List<Text> {
  stages = sample_stages(text)
  query = stages.plain
  order = ordering.find_order(query)
  var join = Join(query), lines = List<Text>()
  for turn, at in order {
    step = plans.step(query, order[..turn], at)
    lines.push(join.keys(step).map(key => key.join(",")).join(" "))
    join.add(step, rows_of(replies[turn]))
  }

  join.each_row(stages.outputs, cells => lines.push(cells.join(",")))
  lines
}

test "keys come from the rows that are left, and from each listed value" {
  query = """
    select premium, name from clients c, rates r
    where broker = 'b' and r.trade = c.trade and postal in ('2', '1') and name != 'Cy'
    """

  clients = "Bob,b,x,baker Ann,b,x,baker Cy,b,x,smith Di,b,x,"
  expect joined(query, [clients, "1,baker,Acme,100 2,baker,Acme,99.0"])
    == ["b", "1,baker 2,baker", "99.0,Ann", "99.0,Bob", "100,Ann", "100,Bob"]
}

test "rows with the same number are sorted by the next column, however it's spelled" {
  expect joined("select risk, trade from trades", ["c,1 b,1.0 a,2 b,01 a,1.00"])
    == ["", "1.00,a", "01,b", "1.0,b", "1,c", "2,a"]
}

test "two inputs that the query equates get the same value" {
  query = "select insurer from rates where postal = trade and trade in ('a', 'b')"
  expect joined(query, ["a,a,Acme,1 a,a,Acme,2"]) == ["a,a b,b", "Acme", "Acme"]
}

test "sources can be joined by a comparison alone" {
  query = "select a.trade, b.trade from trades a, trades b where a.risk < b.risk"
  expect joined(query, ["x,9 y,10 z,", "x,9 y,10 z,"]) == ["", "", "x,y"]
}

test "nothing is asked for once the answer has to be empty" {
  query = "select * from clients c, towns t where broker = 'b' and t.town = 'x'"
  expect joined(query, ["", ""]) == ["b", ""]
  expect joined("{query} and postal = '1' and postal > '1'", ["", ""]) == ["", ""]
}

fn first_key_count(text: Str) -> Size {
  query = sample_query(text)
  Join(query).keys(plans.step(query, [], 0)).size
}

test "bounds that no value meets cost no call" {
  query = "select risk from trades where risk >= 5 and"
  for bound in ["risk < 3", "risk < 5.0", "risk <= 5 and risk != 5", "risk <= 5 and risk > 5"] {
    expect first_key_count("{query} {bound}") == 0
  }

  expect first_key_count("{query} {each("risk <= 5", "risk < 10", "risk != 5")}") == 1
}

test "a row that's blank in a compared column supplies no key" {
  query = """
    select name from clients c, towns t where broker = 'b' and t.town = c.town and trade < postal
    """

  expect joined(query, ["Ann,b,x,1 Di,b,y,", "x,2"]) == ["b", "x", "Ann"]
}

test "a null test drops rows before they supply keys" {
  query = "select name from clients c, towns t where broker = 'b' and t.town = c.town and trade is"
  expect joined("{query} null", ["Ann,b,x,1 Di,b,y,", "y,2"]) == ["b", "y", "Di"]
  expect joined("{query} not null", ["Ann,b,x,1 Di,b,y,", "x,2"]) == ["b", "x", "Ann"]
}

const four_clients = "Ann,b,x,x Bob,b,y,x Cy,b,z, Di,b,,x"

// Returns the towns that are asked for by a left join with this `on`.
fn left_keys(on: Str) -> Text {
  stages = sample_stages("select * from clients c left join towns t on {on} where broker = 'b'")
  left = stages.left_joins[0]
  var plain = Join(stages.plain)
  plain.add(plans.step(stages.plain, [], 0), rows_of(four_clients))
  join = plain.widen(left.query)
  keys = join.keys(plans.step(left.query, [0], 1), gates.gate(left.query, [0]))
  keys.map(key => key.join(",")).join(" ")
}

test "a left join asks only about the combinations that its on doesn't rule out" {
  expect left_keys("t.town = c.town") == "x y z"
  expect left_keys("t.town = c.town and name != 'Bob'") == "x z"
  expect left_keys("t.town = c.town and t.town > 'x'") == "y z"
  expect left_keys("t.town = c.town and trade is null") == "z"
  expect left_keys("t.town = c.town and postal < trade") == "x y"
  expect left_keys("t.town = c.town and t.town = trade") == "x"
  expect left_keys("t.town = c.town and t.town > trade") == "y"
  expect left_keys("t.town = 'w' and name = 'Ed'") == ""
  expect left_keys("t.town = c.town and postal = '1' and postal > '1'") == ""
}

// Left-joins these rates to the clients, while some of the keys have no answer.
fn quotes_so_far(rates: Str, unanswered: Str, tests: Str = "") -> Text {
  from = "clients c left join rates r on postal in ('1', '2') and r.trade = c.town"
  stages = sample_stages("select name, premium from {from} where broker = 'b' {tests}")
  left = stages.left_joins[0]
  var plain = Join(stages.plain), lines = List<Text>()
  plain.add(plans.step(stages.plain, [], 0), rows_of(four_clients))
  var join = plain.widen(left.query)
  (step, gate) = (plans.step(left.query, [0], 1), gates.gate(left.query, [0]))
  keys = join.keys(step, gate).filter(key => unanswered.contains(key.join(",")))
  join.add_left(step, gate, left.null_tests, rows_of(rates), keys)
  join.each_row(stages.outputs, cells => lines.push(cells.join(",")))
  lines.join(" ")
}

test "a match is only shown as missing once all of the combination's keys are answered" {
  expect quotes_so_far("", "1,x 1,y 1,z 2,x 2,y 2,z") == "Di,"
  expect quotes_so_far("1,x,Acme,5", "2,x 2,y 2,z") == "Ann,5 Di,"
  expect quotes_so_far("1,x,Acme,5", "2,z") == "Ann,5 Bob, Di,"
  expect quotes_so_far("1,x,Acme,5", "2,z", "and premium is null") == "Bob, Di,"
  expect quotes_so_far("1,x,Acme,5", "") == "Ann,5 Bob, Cy, Di,"
}
