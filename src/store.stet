// The store's folder, which has sources/NAME.table for each source, and queries/NAME.journal for
// each query.
import io
import ./journals { History, Journal, Start }
import ./problems { Problem }
import ./sources { Name, Source }
import ./syntax { Statement }
import ./tables { Table }
import ./values { Row }

pub type Store { folder: Path }

pub fn Store.new(take folder: Path) -> Store { Store { folder } }

fn Store.table_path(self, name: Name) -> Path { "{@folder}/sources/{name}.table" }

fn Store.journal_path(self, name: Name) -> Path { "{@folder}/queries/{name}.journal" }

fn no_source(name: Str) -> Problem { :invalid("there's no source \"{name}\"") }

pub fn no_query(name: Name) -> Problem { :invalid("there's no query \"{name}\"") }

// Returns the names of the files with this ending, without it.
fn names_in(folder: Path, ending: Str) -> List<Name> {
  files = io.list_names(folder) catch io.Error { reason: :missing, .. } { return [] }
  files.filter_map(file => Name.of(try file.strip_suffix(ending)))
}

pub fn Store.source_names(self) -> List<Name> { names_in("{@folder}/sources", ".table") }

pub fn Store.find_table(self, name: Name) -> Table? {
  claim if succeeds and result is some(table) { table.source.name == name }

  path = @table_path(name)
  table = tables.open(path) catch io.Error { reason: :missing, .. } { return none }
  if table.source.name != name {
    fail Problem.damaged("{path} holds the source \"{table.source.name}\"")
  }

  table
}

// Opens each source that the query mentions, once.
pub fn Store.open_tables(self, statement: Statement) -> List<Table> {
  claim if succeeds { result.all_distinct(table => table.source.name) }

  names = Set.of(statement.from.map(from => from.source)).keys()
  var found = List<Table>()
  for at, text in names {
    invariant found.size == at and every done in 0..at { found[done].source.name == names[done] }

    name = Name.of(text) else fail no_source(text)
    found.push(@find_table(name) else fail no_source(name))
  }

  found
}

pub fn Store.add_source(self, source: Source, rows: [Row], replaces: Bool) {
  contents = tables.encode(source, rows)
  io.make_folders("{@folder}/sources")
  if replaces { return io.save(@table_path(source.name), contents) }
  io.save_new(@table_path(source.name), contents) catch io.Error { reason: :exists, .. } {
    fail Problem.invalid("there's already a source \"{source.name}\". To replace it, add --replace")
  }
}

pub fn Store.remove_source(self, name: Name) {
  _lock = io.lock("{@folder}/") catch io.Error { reason: :missing, .. } { fail no_source(name) }
  if not io.exists(@table_path(name)) { fail no_source(name) }
  io.remove(@table_path(name))
}

pub fn Store.query_names(self) -> List<Name> { names_in("{@folder}/queries", ".journal") }

pub fn Store.has_journal(self, name: Name) -> Bool { io.exists(@journal_path(name)) }

pub fn Store.open_journal<E>(self, name: Name, plan: fn() -> Start fails E) -> Journal {
  io.make_folders("{@folder}/queries")
  journals.open(@journal_path(name), plan)
}

pub fn Store.find_history(self, name: Name, wait: Duration = forever) -> History? {
  journals.read(@journal_path(name), wait) catch io.Error { reason: :missing, .. } { none }
}

// This doesn't read the journal, so that it can remove a damaged one.
pub fn Store.forget_query(self, name: Name) {
  _lock = io.lock("{@folder}/queries/") catch io.Error { reason: :missing, .. } {
    fail no_query(name)
  }

  if not @has_journal(name) { fail no_query(name) }
  turn = io.open_appender(@journal_path(name))  // This waits for a run that's under way.
  io.remove(@journal_path(name))

  // A run may have made the file, and not yet had its turn. It will make another.
  if turn.size == 0 { fail no_query(name) }
}
