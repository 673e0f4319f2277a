// Looks for another order if the usual one is expected to hold too many combinations of rows.
import ./counts { Counts }
import ./estimates { Estimate, peak }
import ./fractions { Fraction }
import ./ordering {
  are_distinct, callable, each_callable, each_joined, is_joined, joined, lookup_after,
  usable_lookup, works,
}
import ./queries { Query }
import ./sources { Name }

const most_combinations = 1_000_000

spec fn is_paid(query: Query, at: Size) -> Bool {
  query.mentions.get(at) is some(mention) and mention.source.charge > 0
}

// If the source is paid for, these earlier calls leave it with the lookup that it usually has.
spec fn keeps_lookup(query: Query, usual: [Size], earlier: [Size], at: Size) -> Bool {
  every turn in 0..usual.size {
    if usual[turn] == at and is_paid(query, at) {
      lookup_after(query, earlier, at) == lookup_after(query, usual[..turn], at)
    }
  }
}

spec fn keeps_lookups(query: Query, usual: [Size], order: [Size]) -> Bool {
  every turn in 0..order.size { keeps_lookup(query, usual, order[..turn], order[turn]) }
}

spec fn can_replace(query: Query, usual: [Size], order: [Size]) -> Bool {
  works(query, order)
    and are_distinct(order)
    and keeps_lookups(query, usual, order)
    and (each_joined(query, order) or not each_joined(query, usual))
}

// The usual order, and what another has to keep of it.
type Usual { order: [Size], paid_lookups: Map<Size, Size>, is_each_joined: Bool }

spec fn Usual.is_for(self, query: Query) -> Bool {
  works(query, @order)
    and @is_each_joined == each_joined(query, @order)
    and every turn, at in @order {
      if is_paid(query, at) {
        @paid_lookups.get(at) == lookup_after(query, @order[..turn], at)
      }
    }
}

fn Usual.new(query: Query, order: [Size]) -> Usual {
  proved require works(query, order) and are_distinct(order)
  claim result.order == order and result.is_for(query)

  var paid_lookups = Map<Size, Size>(), is_each_joined = true
  for turn, at in order {
    if turn > 0 and not is_joined(query, order[..turn], at) { is_each_joined = false }
    if query.mentions[at].source.charge > 0 {
      paid_lookups[at] = usable_lookup(query, order[..turn], at) else panic("the order works")
    }
  }

  Usual { order, paid_lookups, is_each_joined }
}

spec fn Usual.may_follow(self, query: Query, earlier: [Size], at: Size) -> Bool {
  callable(query, earlier, at)
    and keeps_lookup(query, @order, earlier, at)
    and (not @is_each_joined or earlier.is_empty() or joined(query, earlier, at))
}

fn Usual.allows_next(self, query: Query, earlier: [Size], at: Size) -> Bool {
  proved require @is_for(query)
  claim if result { @may_follow(query, earlier, at) }

  if @is_each_joined and not earlier.is_empty() and not is_joined(query, earlier, at) {
    return false
  }

  lookup = usable_lookup(query, earlier, at) else return false
  if @paid_lookups.get(at) is some(kept) and lookup != kept { return false }

  // A source uses its first lookup that's supplied, so its inputs can also come too early.
  called = earlier + [at]
  not @paid_lookups.any((later, kept) => {
    kept > 0
      and not called.has(later)
      and usable_lookup(query, called, later) is some(next)
      and next < kept
  })
}

// Returns the source that's expected to leave the fewest combinations, of those that may come next.
fn Usual.smallest_next(
  self,
  query: Query,
  sizes: [Estimate],
  earlier: [Size],
  held: Estimate,
) -> Size? {
  proved require @is_for(query)
  claim if result is some(at) { not earlier.has(at) and @may_follow(query, earlier, at) }

  var best: Size? = none, fewest = Fraction(0)
  for at in @order {
    if earlier.has(at) { continue }
    left = held.combinations_with(sizes[at])
    if (best is none or left.is_less(fewest)) and @allows_next(query, earlier, at) {
      (best, fewest) = (at, left)
    }
  }

  best
}

// Returns none if it comes to a turn at which no source may come next.
fn Usual.smallest_from(self, query: Query, sizes: [Estimate], first: Size) -> List<Size>? {
  proved require @is_for(query)
  claim if result is some(order) { can_replace(query, @order, order) }

  if not @allows_next(query, [], first) { return none }
  var order: List<Size> = [first], held = copy sizes[first]
  while @smallest_next(query, sizes, order, held) is some(at) {
    invariant each_callable(query, order) and are_distinct(order)
    invariant keeps_lookups(query, @order, order)
    invariant if @is_each_joined { each_joined(query, order) }

    held.join(sizes[at])
    order.push(at)
  }

  if not @order.all(at => order.has(at)) { return none }
  order
}

// `usual` is the order that the sources' terms alone would give.
pub fn choose_order(query: Query, counted: Map<Name, Counts>, usual: [Size]) -> List<Size> {
  proved require works(query, usual) and are_distinct(usual)
  claim can_replace(query, usual, result)

  prove every turn in 0..usual.size { not usual[..turn].has(usual[turn]) }

  sizes = estimates.for_mentions(query, counted) else return usual
  var best = copy usual, least = peak(sizes, usual)
  if not Fraction(most_combinations).is_less(least) { return best }

  kept = Usual(query, usual)
  for first in usual {
    order = kept.smallest_from(query, sizes, first) else continue

    // A small gain is within the error of a guess, and isn't worth a bill that may be higher.
    most = peak(sizes, order)
    if most.times(Fraction(2)).is_less(least) { (best, least) = (order, most) }
  }

  best
}
