// Finds an order in which earlier answers supply later inputs. An order is a list of positions in
// the query's mentions.
//
// Calling a source only ever adds to what's supplied. So no choice can be regretted, and there's no
// need to search: if calling whatever is ready gets stuck, every other order does too.
import ./queries { Query, id_at }
import ./scopes { Place, are_equated, has_place }
import ./sources { BatchSize, Lookup }

// The query lists the variable's values, or an earlier source returns them.
pub spec fn supplied(query: Query, earlier: [Size], id: Size) -> Bool {
  (query.variables.get(id) is some(variable) and variable.is_given())
    or any at in earlier { at < query.mentions.size and query.ids[at].has(id) }
}

// An earlier source returns the column, or the user gave it values, by = or `in`.
spec fn has_own_values(query: Query, earlier: [Size], place: Place) -> Bool {
  has_place(query.mentions, place)
    and (earlier.has(place.mention)
      or any rule in query.rules { rule is :on(given, :one_of(_)) and given == place })
}

// A column is supplied just when the user's = conditions lead from it to one of those.
pub proof fn supplied_as_written(query: Query, earlier: [Size], place: Place) {
  require has_place(query.mentions, place)
  claim supplied(query, earlier, query.variable_at(place)) == any other: Place {
    are_equated(query.rules, place, other) and has_own_values(query, earlier, other)
  }

  id = query.variable_at(place)
  if earlier.first_where(at => at < query.mentions.size and query.ids[at].has(id)) is some(mention)
      and query.ids[mention].find(id) is some(column) {
    other = Place { mention, column }
    prove are_equated(query.rules, place, other) and has_own_values(query, earlier, other)
  } else if query.variables[id].is_given() {
    prove any rule in query.rules {
      rule is :on(other, :one_of(_)) and id_at(query.ids, other) == id
    }
  }
}

pub spec fn has_inputs(query: Query, earlier: [Size], at: Size, lookup: [Size]) -> Bool {
  at < query.mentions.size and every column in lookup {
    query.ids[at].get(column) is some(id) and supplied(query, earlier, id)
  }
}

pub spec fn callable(query: Query, earlier: [Size], at: Size) -> Bool {
  at < query.mentions.size
    and any lookup in query.mentions[at].source.lookups { has_inputs(query, earlier, at, lookup) }
}

pub spec fn each_callable(query: Query, order: [Size]) -> Bool {
  every turn in 0..order.size { callable(query, order[..turn], order[turn]) }
}

pub spec fn works(query: Query, order: [Size]) -> Bool {
  each_callable(query, order) and every at in 0..query.mentions.size { order.has(at) }
}

// The query equates one of the source's columns with one of an earlier source.
pub spec fn joined(query: Query, earlier: [Size], at: Size) -> Bool {
  at < query.mentions.size and any other in earlier {
    other < query.mentions.size and any id in query.ids[other] { query.ids[at].has(id) }
  }
}

pub spec fn each_joined(query: Query, order: [Size]) -> Bool {
  every turn in 1..order.size { joined(query, order[..turn], order[turn]) }
}

pub fn has_each_once(query: Query, order: [Size]) -> Bool {
  claim result
    == ((every turn in 0..order.size { not order[..turn].has(order[turn]) })
      and every at in 0..query.mentions.size { order.has(at) })

  for turn, at in order {
    if order[..turn].has(at) { return false }
  }

  for at in 0..query.mentions.size {
    if not order.has(at) { return false }
  }

  true
}

pub fn is_supplied(query: Query, earlier: [Size], id: Size) -> Bool {
  claim result == supplied(query, earlier, id)

  query.variables[id].is_given() or earlier.any(at => query.ids[at].has(id))
}

fn can_use(query: Query, earlier: [Size], at: Size, lookup: Lookup) -> Bool {
  require at < query.mentions.size
  claim result == has_inputs(query, earlier, at, lookup)

  lookup.all(column => is_supplied(query, earlier, query.ids[at][column]))
}

pub spec fn lookup_after(query: Query, earlier: [Size], at: Size) -> Int? {
  lookups = query.mentions.get(at)?.source.lookups else return none
  lookups.find_where(lookup => has_inputs(query, earlier, at, lookup))
}

// Returns the first of the source's lookups whose inputs are all supplied.
pub fn usable_lookup(query: Query, earlier: [Size], at: Size) -> Size? {
  claim result == lookup_after(query, earlier, at)
  claim (result is not none) == callable(query, earlier, at)
  claim if result is some(chosen) {
    query.mentions[at].source.lookups.get(chosen) is some(lookup)
      and has_inputs(query, earlier, at, lookup)
  }

  for position, lookup in query.mentions[at].source.lookups {
    if can_use(query, earlier, at, lookup) { return position }
  }

  none
}

pub fn is_joined(query: Query, earlier: [Size], at: Size) -> Bool {
  claim result == joined(query, earlier, at)

  variables = query.ids[at]
  earlier.any(other => query.ids[other].any(id => variables.has(id)))
}

// This many of Money's smallest unit, for this many keys.
data Price { units: Int, keys: BatchSize }

fn Price.is_less(self, other: Price) -> Bool {
  i128(@units) * other.keys < i128(other.units) * @keys
}

// A lookup that needs no earlier answer counts as free, since it costs the same at any turn.
fn price_per_key(query: Query, at: Size, lookup: Size) -> Price {
  source = query.mentions[at].source
  is_free = can_use(query, [], at, source.lookups[lookup])
  Price { units: if is_free { 0 } else { source.charge.units }, keys: source.batch_size }
}

// No other source is both ready and joined to one of these.
spec fn is_dead_end(query: Query, called: [Size]) -> Bool {
  every at in 0..query.mentions.size {
    called.has(at) or not (joined(query, called, at) and callable(query, called, at))
  }
}

// Returns the cheapest of the sources that are ready and joined to an earlier one, since the rows
// that it rules out needn't be looked up in dearer ones.
fn cheapest_joined(query: Query, earlier: [Size]) -> Size? {
  claim if result is some(at) {
    not earlier.has(at) and joined(query, earlier, at) and callable(query, earlier, at)
  } else {
    is_dead_end(query, earlier)
  }

  var best: Size? = none, least = Price { units: 0, keys: 1 }
  for at in 0..query.mentions.size {
    if earlier.has(at) or not is_joined(query, earlier, at) { continue }
    lookup = usable_lookup(query, earlier, at) else continue
    price = price_per_key(query, at, lookup)
    if best is none or price.is_less(least) { (best, least) = (at, price) }
  }

  best
}

pub spec fn are_distinct(order: [Size]) -> Bool {
  every at in order { order.count_of(at) == 1 }
}

spec fn are_within(called: [Size], others: [Size]) -> Bool {
  every at in called { others.has(at) }
}

// Goes on from these calls for as long as a source is ready and joined to an earlier one.
fn join_on(query: Query, start: [Size]) -> List<Size> {
  claim is_dead_end(query, result) and are_within(start, result)
  claim every end: List<Size> {
    if is_dead_end(query, end) and are_within(start, end) { are_within(result, end) }
  }

  claim if each_callable(query, start) { each_callable(query, result) }
  claim if each_joined(query, start) { each_joined(query, result) }
  claim if are_distinct(start) { are_distinct(result) }

  var order = copy start
  while cheapest_joined(query, order) is some(at) { order.push(at) }
  order
}

// Joining on from this source gets to all of the others.
spec fn leads_to_all(query: Query, first: Size) -> Bool {
  every end: List<Size> {
    if is_dead_end(query, end) and end.has(first) {
      every at in 0..query.mentions.size { end.has(at) }
    }
  }
}

// Returns the first source that's ready. But if a later one leads to it, and it doesn't lead back,
// the later one goes first, or their rows would all have to be paired.
fn choose_start(query: Query, earlier: [Size]) -> Size? {
  claim if result is some(at) { not earlier.has(at) and callable(query, earlier, at) }
  claim if result is none {
    every at in 0..query.mentions.size { earlier.has(at) or not callable(query, earlier, at) }
  }

  claim every first in 0..query.mentions.size {
    if earlier.is_empty() and callable(query, earlier, first) and leads_to_all(query, first) {
      result is some(at) and leads_to_all(query, at)
    }
  }

  var best: Size? = none, reached = List<Size>()
  for at in 0..query.mentions.size {
    invariant if best is some(chosen) {
      not earlier.has(chosen) and callable(query, earlier, chosen)
    } else {
      reached.is_empty()
        and every tried in 0..at { earlier.has(tried) or not callable(query, earlier, tried) }
    }

    invariant every end: List<Size> {
      if best is some(chosen)
          and earlier.is_empty()
          and is_dead_end(query, end)
          and end.has(chosen) {
        are_within(reached, end)
      }
    }

    invariant every first in 0..at {
      if earlier.is_empty() and callable(query, earlier, first) and leads_to_all(query, first) {
        best is some(chosen) and leads_to_all(query, chosen)
      }
    }

    if earlier.has(at) or reached.has(at) or usable_lookup(query, earlier, at) is none { continue }
    further = join_on(query, earlier + [at])
    if best is some(other) and not further.has(other) { continue }
    (best, reached) = (at, further)
  }

  best
}

// One of the columns of one of a mention's lookups.
pub data Need { mention: Size, lookup: Size, column: Size }

spec fn is_need(query: Query, need: Need) -> Bool {
  query.mentions.get(need.mention) is some(mention)
    and mention.source.lookups.get(need.lookup) is some(columns)
    and columns.has(need.column)
}

spec fn is_met(query: Query, called: [Size], need: Need) -> Bool {
  called.has(need.mention) or supplied(query, called, query.ids[need.mention][need.column])
}

// No sequence of calls supplies this input, or gets to its source by another lookup.
pub spec fn is_never_met(query: Query, need: Need) -> Bool {
  is_need(query, need) and every order: List<Size> {
    not (each_callable(query, order) and is_met(query, order, need))
  }
}

pub fn unmet_needs(query: Query, called: [Size]) -> List<Need> {
  claim every need: Need {
    result.has(need) == (is_need(query, need) and not is_met(query, called, need))
  }

  claim every at in 0..query.mentions.size {
    if result.is_empty() { called.has(at) or callable(query, called, at) }
  } by {
    prove every column in query.mentions[at].source.lookups[0] {
      is_need(query, Need { mention: at, lookup: 0, column })
    }
  }

  var needs = List<Need>()
  for at, mention in query.mentions {
    if called.has(at) { continue }
    for lookup, columns in mention.source.lookups {
      invariant every need: Need {
        needs.has(need)
          == ((need.mention, need.lookup) < (at, lookup)
            and is_need(query, need)
            and not is_met(query, called, need))
      }

      missing = columns.filter(column => not is_supplied(query, called, query.ids[at][column]))
      needs += missing.map(column => Need { mention: at, lookup, column })
    }
  }

  needs
}

// No ordering of the sources works, for want of these inputs.
pub data Stuck { missing: List<Need> }

pub fn find_order(query: Query) -> List<Size> {
  claim if succeeds { works(query, result) }
  claim if succeeds {
    every at in result { result.count_of(at) == 1 }
  }

  // It doesn't pair every row of a source with every earlier one, if any order avoids that.
  claim every other: List<Size> {
    if works(query, other) and each_joined(query, other) { succeeds and each_joined(query, result) }
  }

  claim if fails {
    every order: List<Size> { not works(query, order) }
  }

  // It names some input, and just those that nothing can supply.
  claim if fails Stuck(stuck) {
    not stuck.missing.is_empty()
      and every need: Need { stuck.missing.has(need) == is_never_met(query, need) }
  }

  var order = List<Size>()
  while choose_start(query, order) is some(at) {
    invariant each_callable(query, order) and are_distinct(order)
    invariant every first in 0..query.mentions.size {
      if callable(query, [], first) and leads_to_all(query, first) and not order.is_empty() {
        each_joined(query, order) and every other in 0..query.mentions.size { order.has(other) }
      }
    }

    order = join_on(query, order + [at])
  }

  prove every other: List<Size> {
    if works(query, other) and each_joined(query, other) and not other.is_empty() {
      callable(query, [], other[0]) and leads_to_all(query, other[0])
    }
  } by {
    prove every end: List<Size> {
      if is_dead_end(query, end) and end.has(other[0]) { are_within(other, end) }
    } by {
      stays_joined(query, end, other, other.size)
    }
  }

  for at in 0..query.mentions.size {
    if order.has(at) { continue }
    prove every other: List<Size> {
      if each_callable(query, other) {
        every called in other { order.has(called) }
      }
    } by {
      stays_within(query, order, other, other.size)
    }

    fail Stuck { missing: unmet_needs(query, order) }
  }

  order
}

// If nothing more can be called after `reachable`, no order ever gets beyond those sources.
proof fn stays_within(query: Query, reachable: [Size], other: [Size], turns: Int) {
  require 0 <= turns <= other.size
  require every at in 0..query.mentions.size {
    reachable.has(at) or not callable(query, reachable, at)
  }

  claim if each_callable(query, other) {
    every turn in 0..turns { reachable.has(other[turn]) }
  }

  if turns > 0 and each_callable(query, other) { stays_within(query, reachable, other, turns - 1) }
}

// Nor does an order in which each source is joined ever get out of a dead end that it starts in.
proof fn stays_joined(query: Query, end: [Size], other: [Size], turns: Int) {
  require 1 <= turns <= other.size, each_callable(query, other), each_joined(query, other)
  require is_dead_end(query, end), end.has(other[0])
  claim every turn in 0..turns { end.has(other[turn]) }

  if turns > 1 { stays_joined(query, end, other, turns - 1) }
}
