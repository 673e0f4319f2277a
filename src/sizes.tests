import random { Rng }
import system { FakeDisk }
import ./runs
import ./sources { Terms }
import ./store { Store }

with Fs, Disk, FileInfo, FileControl = FakeDisk.new()

// A source of two columns, which the query equates with all others of the same name.
data Drawn { columns: List<Text>, rows: List<List<Int>>, terms: Terms }

const drawn_rows = 2100  // Pairing a quarter of two such sources makes over a million pairs.

// The trades are spread evenly over a few values. Or most rows have one trade and the rest each
// have their own, so that just counting the different values would hide the large join.
fn random_trades(edit rng: Rng, kinds: Int) -> List<Int> {
  List.filled_by(drawn_rows, at => {
    if kinds > 0 { rng.below(kinds) } else if rng.below(5) < 3 { -1 } else { at }
  })
}

fn random_terms(edit rng: Rng, take lookup: List<Text>) -> Terms {
  Terms { lookups: [lookup], batch_size: 100, charge: sources.Money.units(rng.below(3)) }
}

// Clients lead through one or two directories to one or two tables of rates, which they also meet
// directly, on their trade. Following the directories keeps every join small.
fn random_sources(edit rng: Rng) -> List<Drawn> {
  (kinds, steps) = (rng.below(5), 1 + rng.below(2))
  var drawn = List<Drawn>()
  for at in 0..2 + rng.below(2) {
    trades = random_trades(edit rng, kinds)
    drawn.push(Drawn {
      columns: [if at == 0 { "k0" } else { "k{1 + rng.below(steps)}" }, "trade"],
      rows: List.filled_by(drawn_rows, key => [key, trades[key]]),
      terms: random_terms(edit rng, if at > 0 and rng.below(2) == 0 { ["trade"] } else { [] }),
    })
  }

  for step in 0..steps {
    drawn.push(Drawn {
      columns: ["k{step}", "k{step + 1}"],
      rows: List.filled_by(drawn_rows, _ => [rng.below(drawn_rows), rng.below(drawn_rows)]),
      terms: random_terms(edit rng, ["k{step}"]),
    })
  }

  rng.shuffle(edit drawn)
  drawn
}

fn planned_order(store: Store, drawn: [Drawn]) -> List<Size> {
  var first_with = Map<Text, Size>(), clauses = List<Text>()
  for at, Drawn { columns, rows, terms } in drawn {
    lines = rows.map(row => "{row[0]},{row[1]}").join("\n")
    (source, cells) = sources.read_csv("s{at}", "{columns.join(",")}\n{lines}", terms)
    store.add_source(source, cells, true)
    for name in columns {
      first = first_with.get_or_insert(name, at)
      if first != at { clauses.push("s{at}.{name} = s{first}.{name}") }
    }
  }

  from = List.filled_by(drawn.size, at => "s{at}").join(", ")
  runs.plan(store, "select * from {from} where {clauses.join(" and ")}").start.order
}

// Joins the rows in this order, and counts each turn's combinations before it makes them.
fn expect_no_turn_over(limit: Int, drawn: [Drawn], order: [Size]) {
  var names = List<Text>(), combinations: List<List<Int>> = [[]]
  for at in order {
    Drawn { columns, rows, .. } = drawn[at]
    common = columns.filter(name => names.has(name))
    (ours, theirs) =
      (common.filter_map(name => columns.find(name)), common.filter_map(name => names.find(name)))
    by_key = rows.group_by(row => ours.map(column => row[column]))
    expect combinations.sum(held => by_key.get(theirs.map(column => held[column]))?.size else 0)
      <= limit

    var longer = List<List<Int>>()
    for held in combinations {
      partners = by_key.get(theirs.map(column => held[column])) else continue
      longer += partners.map(row => held + row)
    }

    combinations = longer
    names += columns
  }
}

test "a query that could be joined in small steps never holds a million combinations" (seed: u64) {
  set_time_limit(120s)
  var rng = random.new(seed)
  drawn = random_sources(edit rng)
  expect_no_turn_over(1_000_000, drawn, planned_order(Store("./drawn"), drawn))
}
