// Opens a query's journal and its sources for a run.
import ./budgets { Budget, billed }
import ./journals { Edition, Journal, Start }
import ./problems { Problem }
import ./reports
import ./runs { Run }
import ./sources { Charge, Name }
import ./starts { plan }
import ./store { Store, no_query }
import ./syntax
import ./tables { Table }

data Changed { source: Name }

// An answer mustn't mix two editions of a source. All are checked before any call is paid for.
fn open_same_editions(store: Store, start: Start) -> List<Table> {
  var found = List<Table>()
  for Edition { source, edition } in start.editions {
    table = store.find_table(source.name)
    if take table is some(same) and same.edition == edition {
      found.push(same)
    } else {
      fail Changed { source: source.name }
    }
  }

  found
}

// Goes on with a query that an earlier run started.
fn resume(store: Store, take journal: Journal, limit: Charge?) -> Run {
  var budget = Budget(limit, journal.history)
  if journal.history.is_finished { return Run(journal, budget, []) }

  open_tables = open_same_editions(store, journal.history.start) catch Changed { source } {
    if limit is none { fail Problem.invalid(reports.change_text(source)) }
    budget.stop_for_change(source)
    []
  }

  Run(journal, budget, open_tables)
}

// `text` may be left out for a query that has already started. If one of its sources has changed,
// only a run with a limit can be opened, and that's stopped from the start.
pub fn open(store: Store, name: Name, text: Text?, limit: Charge?) -> Run {
  claim if succeeds { result.journal.is_saved() }
  claim if succeeds {
    result.budget.limit == limit and result.budget.spent == billed(result.journal.history)
  }

  claim if succeeds and result.budget.stop is some(stop) {
    stop is :changed(_) and limit is not none and not result.journal.history.is_finished
  }

  // A query that can't start leaves nothing behind.
  if not store.has_journal(name) { _ = plan(store, text else fail no_query(name)) }

  // A new query keeps the tables that it was planned with, in case they're replaced meanwhile.
  var planned_tables: List<Table>? = none
  journal = store.open_journal(name, () => {
    planned = plan(store, text else fail no_query(name))
    planned_tables = take planned.open_tables
    take planned.start
  })

  if text is some(given) and syntax.parse(given) != syntax.parse(journal.history.start.query) {
    fail Problem.invalid("\"{name}\" is already the name of a different query")
  }

  some(open_tables) = take planned_tables else return resume(store, journal, limit)
  budget = Budget(limit, journal.history)
  Run(journal, budget, open_tables)
}
