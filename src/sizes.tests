import random { Rng }
import system { FakeDisk }
import ./counts { ColumnCounts }
import ./samples { Declared, stages_over }
import ./sources { Terms }
import ./starts
import ./store { Store }

with Fs, Disk, FileInfo, FileControl = FakeDisk.new()

// `values` has how many equally common values each column has, and is empty if it wasn't counted.
data Sample { name: Name, header: Text, rows: Size, values: List<Int>, terms: Terms = Terms {} }

fn order_of(samples: [Sample], from_and_where: Str) -> Text {
  var counted = Map<Name, Counts>()
  for Sample { name, rows, values, .. } in samples {
    columns = values.map(count => ColumnCounts { filled: rows, pairs: rows * rows / count })
    if not columns.is_empty() { counted[name] = Counts { rows, columns } }
  }

  declared = samples.map(each => Declared(each.name, each.header, each.terms))
  query = stages_over(declared, "select * from {from_and_where}").plain
  order = choose_order(query, counted, ordering.find_order(query))
  order.map(at => query.mentions[at].alias).join(" ")
}

fn clients(rows: Size) -> Sample {
  Sample { name: "c", header: "name,town,trade", rows, values: [rows, rows, 20] }
}

fn towns() -> Sample {
  terms = Terms { lookups: [["town"]], batch_size: 100, charge: 0.01 }
  Sample { name: "t", header: "town,postal", rows: 10_000, values: [10_000, 10_000], terms }
}

fn rates(take terms: Terms = Terms {}) -> Sample {
  Sample { name: "r", header: "postal,trade", rows: 200_000, values: [10_000, 20], terms }
}

const chain = "t.town = c.town and r.postal = t.postal and r.trade = c.trade"

test "the usual order is kept up to a million combinations" {
  expect order_of([clients(100), towns(), rates()], "c, t, r where {chain}") == "c r t"
  expect order_of([clients(101), towns(), rates()], "c, t, r where {chain}") == "c t r"
  expect order_of([clients(5000), towns(), rates()], "c, t, r where {chain} and name = 'Ann'")
    == "c r t"
}

test "the usual order is kept if a source has no counts" {
  uncounted = Sample { ..towns(), values: [] }
  expect order_of([clients(5000), uncounted, rates()], "c, t, r where {chain}") == "c r t"
}

test "the usual order is kept unless another holds under half as much" {
  for (rows, order) in [(50_000_000, "c r t"), (49_990_000, "c t r")] {
    many = Sample { ..towns(), rows }
    expect order_of([clients(5000), many, rates()], "c, t, r where {chain}") == order
  }
}

test "a tie goes to the source that's usually earlier, however many rows the other has" {
  (cheap, dear) =
    (Terms { lookups: [["name"]], charge: 0.01 }, Terms { lookups: [["name"]], charge: 1 })
  rows = each(5000..5100)
  samples = [
    Sample { name: "c", header: "name,broker,trade", rows: 5000, values: [5000, 3, 20] },
    Sample { name: "h", header: "name,postal", rows: 10_000, values: [10_000; 2], terms: cheap },
    Sample { name: "k", header: "name", rows, values: [rows], terms: dear },
    rates(),
  ]

  joins = "h.name = c.name and k.name = c.name and r.postal = h.postal and r.trade = c.trade"
  expect order_of(samples, "c, h, k, r where broker = 'b1' and {joins}") == "c h r k"
}

test "a free source may move to another lookup, and a paid one may not" {
  lookups: List<List<Text>> = [["postal", "trade"], ["trade"]]
  cheap = Terms { lookups, batch_size: 500, charge: 0.0001 }
  text = "c, t, r where {chain}"
  expect order_of([clients(5000), towns(), rates(Terms { lookups })], text) == "c t r"
  expect order_of([clients(5000), towns(), rates(cheap)], text) == "c r t"

  by_trade = Terms { ..cheap, lookups: lookups.reversed() }
  expect order_of([clients(5000), towns(), rates(by_trade)], text) == "c t r"
}

test "a paid source is called before the inputs of a lookup that it would prefer" {
  terms = Terms { lookups: [["county"], ["name"]], batch_size: 500, charge: 0.0001 }
  policies = Sample { name: "p", header: "name,county", rows: 10_000, values: [5000, 50], terms }
  counties = Sample { ..towns(), header: "town,postal,county", values: [10_000, 10_000, 50] }
  by_trade = rates(Terms { lookups: [["trade"]], batch_size: 200, charge: 0.0001 })

  // The usual order is c p r t. The towns would leave fewer combinations than the policies do.
  text = "c, t, r, p where {chain} and p.name = c.name and p.county = t.county"
  expect order_of([clients(5000), counties, by_trade, policies], text) == "c p t r"
}

test "a source that's joined to no other doesn't stop the rest from being ordered" {
  zones = Sample { name: "z", header: "zone", rows: 3, values: [3] }
  expect order_of([clients(5000), towns(), rates(), zones], "c, t, r, z where {chain}") == "c t r z"
}

// A source of two columns, which the query equates with all others of the same name.
data Drawn { columns: List<Text>, rows: List<List<Int>>, terms: Terms }

const drawn_rows = 2100  // Pairing a quarter of two such sources makes over a million pairs.

// The trades are spread evenly over a few values. Or most rows have one trade and the rest each
// have their own, so that just counting the different values would hide the large join.
fn random_trades(edit rng: Rng, kinds: Int) -> List<Int> {
  List.filled_by(drawn_rows, at => {
    if kinds > 0 { rng.below(kinds) } else if rng.below(5) < 3 { -1 } else { at }
  })
}

fn random_terms(edit rng: Rng, take lookup: List<Text>) -> Terms {
  Terms { lookups: [lookup], batch_size: 100, charge: sources.Money.units(rng.below(3)) }
}

// Clients lead through one or two directories to one or two tables of rates, which they also meet
// directly, on their trade. Following the directories keeps every join small.
fn random_sources(edit rng: Rng) -> List<Drawn> {
  (kinds, steps) = (rng.below(5), 1 + rng.below(2))
  var drawn = List<Drawn>()
  for at in 0..2 + rng.below(2) {
    trades = random_trades(edit rng, kinds)
    drawn.push(Drawn {
      columns: [if at == 0 { "k0" } else { "k{1 + rng.below(steps)}" }, "trade"],
      rows: List.filled_by(drawn_rows, key => [key, trades[key]]),
      terms: random_terms(edit rng, if at > 0 and rng.below(2) == 0 { ["trade"] } else { [] }),
    })
  }

  for step in 0..steps {
    drawn.push(Drawn {
      columns: ["k{step}", "k{step + 1}"],
      rows: List.filled_by(drawn_rows, _ => [rng.below(drawn_rows), rng.below(drawn_rows)]),
      terms: random_terms(edit rng, ["k{step}"]),
    })
  }

  rng.shuffle(edit drawn)
  drawn
}

fn plan_of(store: Store, drawn: [Drawn]) -> starts.Planned {
  var first_with = Map<Text, Size>(), clauses = List<Text>()
  for at, Drawn { columns, rows, terms } in drawn {
    lines = rows.map(row => "{row[0]},{row[1]}").join("\n")
    (source, cells) = sources.read_csv("s{at}", "{columns.join(",")}\n{lines}", terms)
    store.add_source(source, cells, true)
    for name in columns {
      first = first_with.get_or_insert(name, at)
      if first != at { clauses.push("s{at}.{name} = s{first}.{name}") }
    }
  }

  from = List.filled_by(drawn.size, at => "s{at}").join(", ")
  starts.plan(store, "select * from {from} where {clauses.join(" and ")}")
}

// Joins the rows in this order, and counts each turn's combinations before it makes them.
fn expect_no_turn_over(limit: Int, drawn: [Drawn], order: [Size]) {
  var names = List<Text>(), combinations: List<List<Int>> = [[]]
  for at in order {
    Drawn { columns, rows, .. } = drawn[at]
    common = columns.filter(name => names.has(name))
    (ours, theirs) =
      (common.filter_map(name => columns.find(name)), common.filter_map(name => names.find(name)))
    by_key = rows.group_by(row => ours.map(column => row[column]))
    expect combinations.sum(held => by_key.get(theirs.map(column => held[column]))?.size else 0)
      <= limit

    var longer = List<List<Int>>()
    for held in combinations {
      partners = by_key.get(theirs.map(column => held[column])) else continue
      longer += partners.map(row => held + row)
    }

    combinations = longer
    names += columns
  }
}

fn is_guessed_small(planned: starts.Planned) -> Bool {
  query = starts.stages_of(planned.start).plain
  counted =
    Map.of_pairs(planned.open_tables.filter_map(each => (each.source.name, try each.counts)))
  sizes = estimates.for_mentions(query, counted) else panic("they were all counted")
  not Fraction(1_000_000).is_less(peak(sizes, ordering.find_order(query)))
}

// A usual order that's guessed to hold up to a million has to be kept, though the guess may be low.
fn check_drawn(seed: u64) {
  var rng = random.new(seed)
  drawn = random_sources(edit rng)
  planned = plan_of(Store("./drawn"), drawn)
  limit = if is_guessed_small(planned) { 2_000_000 } else { 1_000_000 }
  expect_no_turn_over(limit, drawn, planned.start.order)
}

test "a query that could be joined in small steps isn't joined in a large one" (seed: u64) {
  set_time_limit(120s)
  check_drawn(seed)
}

// It's guessed to hold 571,139 combinations, and holds 1,002,204.
test "the guess is low, but not by half, for three sources that share a crowded trade" {
  check_drawn(327684)
}
