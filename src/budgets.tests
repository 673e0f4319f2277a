import ./sources { Terms }

fn source(name: sources.Name, charge: Charge) -> Source {
  sources.read_csv(name, "c", Terms { charge }).0
}

test "once a call is refused, so are cheaper and free ones" {
  var budget = Budget { limit: 1, spent: 0, stop: none }
  expect budget.spend(source("cheap", 0.25))
  expect not budget.spend(source("dear", 1))
  expect not budget.spend(source("cheap", 0.25))
  expect not budget.spend(source("free", 0))
  expect budget.stop == :at_limit(source("dear", 1)) and budget.spent == 2500
}

test "a free call is allowed even if the bill is already above the limit" {
  var budget = Budget { limit: 0, spent: 2500, stop: none }
  expect budget.spend(source("free", 0))
  expect not budget.spend(source("cheap", 0.0001))
}

test "the largest charge fits the largest limit just once" {
  largest: Charge = 922337203685477.5807
  var budget = Budget { limit: largest, spent: 0, stop: none }
  expect budget.spend(source("dear", largest))
  expect not budget.spend(source("dear", largest))
}
