// Decides how a new query starts: with which editions of its sources, and in which order.
import ./counts { Counts }
import ./journals { Edition, Start }
import ./ordering
import ./problems { Problem }
import ./reports
import ./sizes
import ./sources { Name }
import ./stages { Stages, resolve }
import ./store { Store }
import ./syntax
import ./tables { Table }

// The counts only choose among the orders that work.
pub fn workable_order(stages: Stages, counted: Map<Name, Counts>) -> List<Size> {
  claim if succeeds { stages.works(result) }
  claim if fails {
    every order: List<Size> { not stages.works(order) }
  }

  claim every other: List<Size> {
    if stages.works(other) and ordering.each_joined(stages.plain, other) {
      succeeds and ordering.each_joined(stages.plain, result)
    }
  }

  usual = stages.find_order() catch stuck {
    fail Problem.unanswerable(reports.stuck_text(stages, stuck.missing))
  }

  sizes.choose_order(stages.plain, counted, usual)
}

pub data Planned { start: Start, open_tables: List<Table> }

// Plans a query against the sources as they are now.
pub fn plan(store: Store, text: Str) -> Planned {
  statement = syntax.parse(text)
  found = store.open_tables(statement)
  counted = Map.of_pairs(found.filter_map(table => (table.source.name, try table.counts)))
  order = workable_order(resolve(statement, found.map(table => table.source)), counted)
  editions = found.map(table => Edition { source: table.source, edition: table.edition })
  Planned { start: Start(text, editions, order), open_tables: found }
}

pub fn stages_of(start: Start) -> Stages {
  claim if succeeds {
    every mention in result.mentions { start.has_source(mention.source) }
  }

  resolve(syntax.parse(start.query), start.sources())
}
