// Compares the chosen order with a model of the rules in NOTES.md, on random terms and counts. The
// model calls none of the program's code, and never rounds.
import big { Integer }
import random { Rng }
import ./counts { ColumnCounts, Counts }
import ./ordering
import ./samples { Declared, stages_over }
import ./sizes
import ./sources { Money, Name, Terms }

// A product of whole numbers, over another.
data Product { above: List<Int>, below: List<Int> = [] }

fn Product.times(self, above: [Int], below: [Int] = []) -> Product {
  Product { above: @above + above, below: @below + below }
}

fn multiplied(factors: [Int]) -> Integer {
  var product = Integer.from_int(1)
  for factor in factors { product = product.mul_int(factor) }
  product
}

fn Product.versus(self, other: Product) -> Int {
  multiplied(@above + other.below).compare(multiplied(other.above + @below))
}

// The query equates all the columns of a group. A lookup has positions in `columns`.
data Column { group: Size, filled: Size, pairs: Int }
data Mention { rows: Size, columns: List<Column>, lookups: List<List<Size>>, price: Price }
data Price { charge: Int, batch: Int }

// `listed` has how many values the query lists for each group, if any.
data World { mentions: List<Mention>, listed: List<Size> }

const group_count = 5

const round_sizes: List<Int> = [1_000_000, 1_000_000, 2_000_000, 4_000_000]

// A float can't tell the last two apart.
const charges: List<Int> = [0, 1, 1, 3, 3, 10_000, 1 << 60, (1 << 60) + 1]

// Joins on unique columns often tie. The others often come to a round size, by way of a number of
// values that isn't whole.
fn random_column(edit rng: Rng, rows: Size) -> Column {
  filled: Size = if rng.below(5) == 0 { rows / 2 } else { rows }
  pairs = if rng.below(3) > 0 { filled } else { round_sizes[rng.below(round_sizes.size)] }
  Column { group: rng.below(group_count), filled, pairs: min(pairs, filled * filled) }
}

fn random_mention(edit rng: Rng, row_counts: [Size]) -> Mention {
  rows = if rng.below(30) == 0 { 0 } else { row_counts[rng.below(row_counts.size)] }
  columns = List.filled_by(1 + rng.below(3), _ => random_column(edit rng, rows))
  var lookups = List<List<Size>>()
  for _ in 0..1 + rng.below(2) {
    lookups.push(if rng.below(2) == 0 { [] } else { [rng.below(columns.size)] })
  }

  price = Price { charge: charges[rng.below(charges.size)], batch: 1 + rng.below(3) }
  Mention { rows, columns, lookups, price }
}

fn random_world(edit rng: Rng) -> World {
  row_counts: List<Size> = List.filled_by(1 + rng.below(3), _ => 2 * (2000 + rng.below(4000)))
  World {
    mentions: List.filled_by(2 + rng.below(5), _ => random_mention(edit rng, row_counts)),
    listed: List.filled_by(group_count, _ => if rng.below(6) == 0 { 1 + rng.below(3) } else { 0 }),
  }
}

fn World.names_in(self, group: Size) -> List<Text> {
  var names = List<Text>()
  for at, mention in @mentions {
    for position, column in mention.columns {
      if column.group == group { names.push("s{at}.c{position}") }
    }
  }

  names
}

fn World.query(self) -> Text {
  var clauses = List<Text>()
  for group, count in @listed {
    names = @names_in(group)
    first = names.first() else continue
    clauses += names[1..].map(name => "{name} = {first}")
    if count > 0 {
      clauses.push("{first} in ({List.filled_by(count, n => "'{n}'").join(",")})")
    }
  }

  text = "select * from {List.filled_by(@mentions.size, at => "s{at}").join(", ")}"
  if clauses.is_empty() { text } else { "{text} where {clauses.join(" and ")}" }
}

// Returns the program's usual order and the one that it chooses, or none if no order works.
fn World.planned(self) -> (List<Size>, List<Size>)? {
  var declared = List<Declared>(), counted = Map<Name, Counts>()
  for at, Mention { rows, columns, lookups, price } in @mentions {
    terms = Terms {
      lookups: lookups.map(lookup => lookup.map(position => "c{position}")),
      batch_size: price.batch,
      charge: Money.units(price.charge),
    }

    header = List.filled_by(columns.size, position => "c{position}").join(",")
    declared.push(Declared("s{at}", header, terms))
    counted["s{at}"] = Counts {
      rows,
      columns: columns.map(column => ColumnCounts { filled: column.filled, pairs: column.pairs }),
    }
  }

  query = stages_over(declared, @query()).plain
  usual = ordering.find_order(query) catch _ { return none }
  (usual, sizes.choose_order(query, counted, usual))
}

fn World.returns(self, called: [Size], group: Size) -> Bool {
  called.any(at => @mentions[at].columns.any(column => column.group == group))
}

fn World.is_joined(self, called: [Size], at: Size) -> Bool {
  @mentions[at].columns.any(column => @returns(called, column.group))
}

fn World.lookup(self, called: [Size], at: Size) -> Int? {
  Mention { columns, lookups, .. } = @mentions[at]
  lookups.find_where(lookup => lookup.all(position => {
    @listed[columns[position].group] > 0 or @returns(called, columns[position].group)
  }))
}

fn World.price(self, called: [Size], at: Size) -> Product {
  Mention { columns, lookups, price, .. } = @mentions[at]
  inputs = lookups[@lookup(called, at) else panic("it's ready")]
  needs_an_answer = inputs.any(position => @listed[columns[position].group] == 0)
  Product { above: [if needs_an_answer { price.charge } else { 0 }], below: [price.batch] }
}

// Returns the first of the choices that has the least product.
fn first_least(choices: [Size], product: fn(Size) -> Product) -> Size? {
  choices.first_where(at => choices.all(other => product(at).versus(product(other)) <= 0))
}

// This leaves out the turns at which no ready source is joined.
fn World.check_usual(self, usual: [Size]) {
  for turn, chosen in usual {
    called = usual[..turn]
    ready = usual[turn..]
      .filter(at => @is_joined(called, at) and @lookup(called, at) is not none)
      .sorted()
    expect (first_least(ready, at => @price(called, at)) else chosen) == chosen
  }
}

fn World.expected(self, called: [Size]) -> Product {
  var size = Product { above: called.map(at => Int(@mentions[at].rows)) }
  for group, listed in @listed {
    if listed == 0 and @names_in(group).size < 2 { continue }
    var counts = List<Product>()
    for at in called {
      for Column { filled, pairs, .. } in @mentions[at].columns.filter(
        each => each.group == group
      ) {
        if filled == 0 { return Product { above: [0] } }
        size = size.times([filled], [@mentions[at].rows])
        values = Product { above: [filled, filled], below: [pairs] }
        is_narrowed = listed > 0 and Product { above: [listed] }.versus(values) < 0
        if is_narrowed { size = size.times([listed, pairs], values.above) }
        counts.push(if is_narrowed { Product { above: [listed] } } else { values })
      }
    }

    counts.sort_with((a, b) => b.versus(a) < 0)
    _ = counts.pop()
    for values in counts { size = size.times(values.below, values.above) }
  }

  size
}

fn World.peak(self, order: [Size]) -> Product {
  var turns = List.filled_by(order.size, turn => @expected(order[..turn + 1]))
  turns.sort_with((a, b) => b.versus(a) < 0)
  turns[0]
}

fn World.may_follow(self, usual: [Size], called: [Size], at: Size) -> Bool {
  lookup = @lookup(called, at) else return false
  var is_each_joined = true
  for turn, other in usual {
    if turn > 0 and not @is_joined(usual[..turn], other) { is_each_joined = false }
    if @mentions[other].price.charge == 0 or called.has(other) { continue }
    kept = @lookup(usual[..turn], other) else panic("the usual order works")
    if other == at and lookup != kept { return false }
    if other != at and (@lookup(called + [at], other) else kept) < kept { return false }
  }

  not is_each_joined or called.is_empty() or @is_joined(called, at)
}

// The places where the rule's answer turns on an exact equality.
type Edge = million | tie | half

fn World.order_by_size(self, usual: [Size], edit edges: Set<Edge>) -> List<Size> {
  versus_million = @peak(usual).versus(Product { above: [1_000_000] })
  if versus_million == 0 { edges.add(:million) }
  if versus_million <= 0 { return usual }

  var best = copy usual
  for first in usual.filter(at => @may_follow(usual, [], at)) {
    var order: List<Size> = [first]
    loop {
      ready = usual.filter(at => not order.has(at) and @may_follow(usual, order, at))
      next = first_least(ready, at => @expected(order + [at])) else break
      if first_least(ready.reversed(), at => @expected(order + [at])) != next { edges.add(:tie) }
      order.push(next)
    }

    if order.size < usual.size { continue }
    versus_half = @peak(order).times([2]).versus(@peak(best))
    if versus_half == 0 { edges.add(:half) }
    if versus_half < 0 { best = order }
  }

  best
}

fn check_order(seed: u64) -> Set<Edge> {
  var rng = random.new(seed), edges = Set<Edge>()
  world = random_world(edit rng)
  (usual, chosen) = world.planned() else return edges
  expect chosen == world.order_by_size(usual, edit edges)
  world.check_usual(usual)
  edges
}

test "random queries get just the order that the rules give" (seed: u64) { _ = check_order(seed) }

test "these seeds reach ties, peaks of just a million, and tries of just half" {
  set_time_limit(120s)
  reached = List.filled_by(20_000, seed => check_order(u64(seed)))
  for edge in Edge.all { expect reached.count(edges => edges.has(edge)) >= 20 }
}
