// planner STORE COMMAND
//
// Reads the command line, runs the command on the store, and turns a failure into an exit code.
import cli
import csv
import io
import ./budgets
import ./calls
import ./joins { Join }
import ./journals { History }
import ./opening
import ./problems { Problem }
import ./reports
import ./scopes { Output }
import ./sources { BatchSize, Charge, Name, Terms }
import ./starts
import ./store { Store, no_query }
import ./tables

// Every call of a source has to meet the conditions of call_and_record.
claim never uses tables.Table.call except [calls.call_and_record]

// Joins sources that answer only when certain fields are supplied.
data Options {
  store: cli.File,  // the folder that holds the sources and the journals
  command: Command,
}

type Command =
  | add(name: Name, file: cli.File, AddOptions)  // add a source from a CSV file
  | remove(name: Name)                           // remove a source
  | sources                                      // list the sources and their terms
  | explain(query: Text)                         // print a query's plan (- reads standard input)
  | run(name: Name, query: Text?, RunOptions)    // run a query, or resume the one with this name
  | bill(name: Name)                             // print what a query's calls have cost
  | journal(name: Name)                          // print a query and each of its calls
  | queries                                      // list the queries, and how far each has got
  | forget(name: Name)                           // remove a query's journal

data RunOptions {
  trace: Bool,     // print each call on standard error, before it's made
  limit: Charge?,  // stop before a paid call would take the query's bill above this
}

data AddOptions {
  lookups: List<Text>,     // columns that have to be supplied together. Repeat it for alternatives
  batch: BatchSize = 1,    // the most keys in one call
  charge: Charge = 0,      // the price of one call
  numbers: List<Text>,     // columns that compare as numbers
  filterable: List<Text>,  // columns that the source can filter on
  replace: Bool,           // replace the source with this name
}

Options is cli.Cli { store as "STORE", command as "COMMAND" }
RunOptions is cli.Cli { limit as "--limit AMOUNT" }

AddOptions is cli.Cli {
  lookups as "--lookup COLUMNS"
  numbers as "--number COLUMNS"
  filterable as "--filter COLUMNS"
}

// Splits a list such as "postal,trade".
fn column_names(list: Str) -> List<Text> {
  if list.is_empty() { [] } else { list.split(',').map(name => copy name) }
}

// Reads what the user gave. It's their mistake if that's no readable text, but not if the disk
// fails.
fn read_given<T>(read_input: fn() -> T fails io.Error) -> T {
  read_input() catch e {
    if e.reason is not :missing | :denied | :is_folder | :not_file | :not_utf8 { fail e }
    fail Problem.invalid(e.unquoted())
  }
}

fn add_source(store: Store, name: Name, file: Path, options: AddOptions) {
  terms = Terms {
    lookups: options.lookups.map(list => column_names(list)),
    numbers: options.numbers.flat_map(list => column_names(list)),
    filterable: options.filterable.flat_map(list => column_names(list)),
    batch_size: options.batch,
    charge: options.charge,
  }

  text = read_given(() => io.read_text(file))
  (source, rows) = sources.read_csv(name, text, terms)
  store.add_source(source, rows, options.replace)
}

fn print(text: Str) { io.with_stdout(add => add(text)) }

fn list_sources(store: Store) {
  for name in store.source_names() {
    table = store.find_table(name) else continue  // It has just been removed.
    print(reports.source_text(table.source, table.row_count))
  }
}

fn query_text(argument: Str) -> Text {
  if argument != "-" { return argument }
  read_given(() => io.read_stdin()).into_text() else fail Problem.invalid("the query isn't UTF-8")
}

fn explain(store: Store, text: Str) {
  planned = starts.plan(store, text)
  print(reports.plan_text(starts.stages_of(planned.start), planned.start.order))
}

fn print_rows(outputs: [Output], join: Join) {
  var writer = csv.Writer.for_programs(',', line_ending: :lf)
  writer.write_row(outputs.map(output => output.title))
  io.with_stdout(add => {
    add(writer.take_text())
    join.each_row(outputs, cells => {
      for cell in cells { writer.write_cell(cell) }
      add(writer.take_text())
    })
  })
}

// The bill is part of the answer, so losing it is a failure, unless its reader has gone away.
fn print_bill(history: History) {
  if Stderr.write(reports.bill_text(history)) is :failed(reason) and reason is not :closed {
    fail io.error("standard error", reason)
  }
}

fn run_query(store: Store, name: Name, text: Text?, options: RunOptions) {
  claim before calls.call_and_record(journal, table, _, _) {
    not budgets.would_overspend(options.limit, journal.history, table.source)
  }

  var run = opening.open(store, name, text, options.limit)
  stages = starts.stages_of(run.journal.history.start)
  join = run.answer(stages, options.trace)
  stop = run.why_stopped()
  history = run.close()  // A slow reader of the rows mustn't hold up other commands.
  print_rows(stages.outputs, join)
  print_bill(history)
  if stop is some(problem) { fail problem }
}

fn history_of(store: Store, name: Name) -> History {
  store.find_history(name) else fail no_query(name)
}

// Returns none if the query hasn't started.
fn query_status(store: Store, name: Name) -> Text? {
  history = store.find_history(name, wait: 0s) catch failure {
    return match failure {
      Problem(_) => "damaged"
      io.Error(e) => if e.reason is :busy { "running" } else { fail e }
    }
  }

  reports.status_text(try history)
}

fn list_queries(store: Store) {
  for name in store.query_names() {
    if query_status(store, name) is some(status) { print("{name}: {status}\n") }
  }
}

fn carry_out(store: Store, command: Command) {
  match command {
    :add(name, file, options) => add_source(store, name, file.path(), options)
    :remove(name) => store.remove_source(name)
    :sources => list_sources(store)
    :explain(query) => explain(store, query_text(query))
    :run(name, query, options) =>
      run_query(store, name, query.map(text => query_text(text)), options)
    :bill(name) => print(reports.bill_text(history_of(store, name)))
    :journal(name) => print(reports.journal_text(history_of(store, name)))
    :queries => list_queries(store)
    :forget(name) => store.forget_query(name)
  }
}

fn report(exit_code: u8, message: Str) -> u8 {
  io.print_error("planner: {message}")
  exit_code
}

fn main() -> u8 {
  options = cli.read<Options>("planner") catch e { return cli.report(e) }
  carry_out(Store(options.store.path()), options.command) catch failure {
    return match failure {
      Problem(:unanswerable(message)) => report(1, message)
      Problem(:invalid(message)) => report(2, message)
      Problem(:damaged(message)) => report(3, message)
      Problem(:stopped(message)) => report(4, message)

      // A path goes through a file, or a name is too long for one.
      io.Error(e) if e.reason is :not_folder | :invalid => report(2, e.unquoted())
      io.Error(e) => report(3, e.unquoted())
    }
  }

  0
}
