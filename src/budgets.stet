// Decides whether a run may make its next call.
import ./bills
import ./journals { History }
import ./sources { Charge, Source }

pub spec fn billed(history: History) -> Int {
  history.replies.all.sum(reply => bills.price_of(reply, history.start.sources()))
}

// A call of the source would be paid for, and would leave the bill above the limit.
pub spec fn would_overspend(limit: Charge?, history: History, source: Source) -> Bool {
  limit is some(most) and source.charge != 0 and billed(history) + source.charge.units > most.units
}

// It lasts for one run, and nothing of it is saved.
pub type Budget {
  pub readonly limit: Charge?,
  pub readonly spent: i128,       // the query's whole bill, in Money's smallest unit
  pub readonly refused: Source?,  // the source of the call that the run stopped before
}
  // A run only stops if it has to.
  claim if @refused is some(source) {
    @limit is some(most) and source.charge != 0 and @spent + source.charge.units > most.units
  }

pub fn Budget.new(limit: Charge?, history: History) -> Budget {
  claim result.limit == limit and result.spent == billed(history) and not result.is_stopped()

  spent = bills.bill(history.start.sources(), history.replies.all).total
  Budget { limit, spent, refused: none }
}

pub fn Budget.is_stopped(self) -> Bool { @refused is not none }

// Returns whether the source may be called, and if so counts its charge. Once a call is refused,
// so is every later one, since a call that's made out of turn would change the later batches.
pub fn Budget.spend(edit self, source: Source) -> Bool {
  claim @limit == old @limit and result != @is_stopped()
  claim @spent == old @spent + if result { source.charge.units } else { 0 }
  claim if not result { @refused == (old @refused else source) }
  claim if result { not (old self).is_stopped() }
  claim if @spent > old @spent and @limit is some(most) { @spent <= most.units }

  if @is_stopped() { return false }
  total = @spent + source.charge.units
  if source.charge > 0 and @limit is some(limit) and total > limit.units {
    @refused = source
    return false
  }

  @spent = total
  true
}
