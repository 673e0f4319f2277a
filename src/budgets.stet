// Decides whether a run may make its next call.
import ./bills
import ./journals { History }
import ./sources { Charge, Name, Source }

pub spec fn billed(history: History) -> Int {
  history.replies.all.sum(reply => bills.charge_for(reply, history.start.sources()))
}

// A call of the source would be paid for, and would leave the bill above the limit.
pub spec fn would_overspend(limit: Charge?, history: History, source: Source) -> Bool {
  limit is some(most) and source.charge != 0 and billed(history) + source.charge.units > most.units
}

// Why a run makes no more calls.
pub type Stop =
  | at_limit(Source)  // The next call is to this source, and would take the bill above the limit.
  | changed(Name)     // This source has been replaced or removed since the query started.

// It lasts for one run, and nothing of it is saved.
pub type Budget {
  pub readonly limit: Charge?,
  pub readonly spent: i128,  // the query's whole bill, in Money's smallest unit
  pub readonly stop: Stop?,
}
  // The limit only stops a run if it has to.
  claim if @stop is some(:at_limit(source)) {
    @limit is some(most) and source.charge != 0 and @spent + source.charge.units > most.units
  }

pub fn Budget.new(limit: Charge?, history: History) -> Budget {
  claim result.limit == limit and result.spent == billed(history) and not result.is_stopped()

  spent = bills.bill(history.start.sources(), history.replies.all).total
  Budget { limit, spent, stop: none }
}

pub fn Budget.is_stopped(self) -> Bool { @stop is not none }

pub fn Budget.stop_for_change(edit self, source: Name) {
  claim @stop == :changed(source) and @limit == old @limit and @spent == old @spent

  @stop = :changed(source)
}

// Returns whether the source may be called, and if so counts its charge. Once a call is refused,
// so is every later one, since a call that's made out of turn would change the later batches.
pub fn Budget.spend(edit self, source: Source) -> Bool {
  claim @limit == old @limit and result != @is_stopped()
  claim @spent == old @spent + if result { source.charge.units } else { 0 }
  claim if not result { @stop == (old @stop else :at_limit(source)) }
  claim if result { not (old self).is_stopped() }
  claim if @spent > old @spent and @limit is some(most) { @spent <= most.units }

  if @is_stopped() { return false }
  total = @spent + source.charge.units
  if source.charge > 0 and @limit is some(limit) and total > limit.units {
    @stop = :at_limit(source)
    return false
  }

  @spent = total
  true
}
