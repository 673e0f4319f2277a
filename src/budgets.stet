// Decides whether a run may make its next call.
import ./bills
import ./journals { History }
import ./sources { Charge, Source }

// It lasts for one run, and nothing of it is saved.
pub type Budget {
  pub readonly limit: Charge?,
  pub readonly spent: i128,       // the query's whole bill, in Money's smallest unit
  pub readonly refused: Source?,  // the source of the call that the run stopped before
}

pub fn Budget.new(limit: Charge?, history: History) -> Budget {
  spent = bills.bill(history.start.sources(), history.replies.all).total
  Budget { limit, spent, refused: none }
}

pub fn Budget.is_stopped(self) -> Bool { @refused is not none }

// Returns whether the source may be called, and if so counts its charge. Once a call is refused,
// so is every later one, since a call that's made out of turn would change the later batches.
pub fn Budget.spend(edit self, source: Source) -> Bool {
  if @is_stopped() { return false }
  total = @spent + source.charge.units
  if source.charge > 0 and @limit is some(limit) and total > limit.units {
    @refused = source
    return false
  }

  @spent = total
  true
}
