// planner STORE COMMAND
//
// Reads the command line, runs the command on the store, and turns a failure into an exit code.
import cli
import io
import ./ordering
import ./problems { Problem }
import ./queries
import ./reports
import ./sources { BatchSize, Charge, Name, Terms }
import ./store { Store }
import ./syntax

// Joins sources that answer only when certain fields are supplied.
data Options {
  store: cli.File,  // the folder that holds the sources and the journals
  command: Command,
}

type Command =
  | add(name: Name, csv: cli.File, Add)  // add a source from a CSV file
  | remove(name: Name)                   // remove a source
  | sources                              // list the sources and their terms
  // print a query's plan, and call no source. - reads it from standard input
  | explain(query: Text)

data Add {
  lookups: List<Text>,     // columns that have to be supplied together. Repeat it for alternatives
  batch: BatchSize = 1,    // the most keys in one call
  charge: Charge = 0,      // the price of one call
  numbers: List<Text>,     // columns that compare as numbers
  filterable: List<Text>,  // columns that the source can filter on
  replace: Bool,           // replace the source with this name
}

Options is cli.Cli { store as "STORE", command as "COMMAND" }

Add is cli.Cli {
  lookups as "--lookup COLUMNS"
  numbers as "--number COLUMNS"
  filterable as "--filter COLUMNS"
}

// Splits a list such as "postal,trade".
fn column_names(list: Str) -> List<Text> {
  if list.is_empty() { [] } else { list.split(',').map(name => copy name) }
}

fn add_source(store: Store, name: Name, csv: Path, options: Add) {
  terms = Terms {
    lookups: options.lookups.map(list => column_names(list)),
    numbers: options.numbers.flat_map(list => column_names(list)),
    filterable: options.filterable.flat_map(list => column_names(list)),
    batch_size: options.batch,
    charge: options.charge,
  }

  text = io.read_text(csv) catch e { fail Problem.invalid(e.unquoted()) }
  (source, rows) = sources.read_csv(name, text, terms)
  store.add_source(source, rows, options.replace)
}

fn print(text: Str) { io.with_stdout(add => add(text)) }

fn list_sources(store: Store) {
  for name in store.source_names() {
    table = store.find_table(name) else continue  // It has just been removed.
    print(reports.source_text(table.source, table.row_count))
  }
}

fn query_text(argument: Str) -> Text {
  if argument != "-" { return argument }
  io.read_stdin().into_text() else fail Problem.invalid("the query isn't UTF-8")
}

fn explain(store: Store, text: Str) {
  statement = syntax.parse(text)
  query = queries.resolve(statement, store.open_tables(statement).map(table => table.source))
  order = ordering.find_order(query) catch stuck {
    fail Problem.unanswerable(reports.stuck_text(query, stuck.reachable))
  }

  print(reports.plan_text(query, order))
}

fn run(store: Store, command: Command) {
  match command {
    :add(name, csv, options) => add_source(store, name, csv.path(), options)
    :remove(name) => store.remove_source(name)
    :sources => list_sources(store)
    :explain(query) => explain(store, query_text(query))
  }
}

fn report(exit_code: u8, message: Str) -> u8 {
  io.print_error("planner: {message}")
  exit_code
}

fn main() -> u8 {
  options = cli.read<Options>("planner") catch e { return cli.report(e) }
  run(Store(options.store.path()), options.command) catch failure {
    return match failure {
      Problem(:unanswerable(message)) => report(1, message)
      Problem(:invalid(message)) => report(2, message)
      Problem(:damaged(message)) => report(3, message)
      io.Error(e) => report(3, e.unquoted())
    }
  }

  0
}
