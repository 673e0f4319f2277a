// What a source declares about itself, and which requests it accepts.
import csv
import ./problems { Problem }
import ./values { Condition, Kind, Row, Value, meets, value_of }

pub type Name = Text where is_name(it), "must be a letter, and then letters, digits or _"
pub type BatchSize = Int where it >= 1
pub type Money = Decimal(4)
pub type Charge = Money where it >= 0

// A column is filterable if the source can apply conditions to it.
pub data Column { name: Text, kind: Kind, is_filterable: Bool }

// The positions of the columns that have to be supplied together.
pub type Lookup = List<Size>

pub data Source {
  name: Name,
  columns: List<Column>,
  lookups: List<Lookup>,  // A request can use any one of these.
  batch_size: BatchSize,  // the most keys in one call
  charge: Charge,         // for each call
} where lookups.size > 0, lookups.all(lookup => lookup.all(column => column < columns.size))

// A value for each of a lookup's inputs.
pub type Key = List<Value>

// Claims work with a key's bytes.
pub spec fn spelling(key: [Value]) -> [[u8]] { key.map(value => value.bytes) }

pub data Filter { column: Size, condition: Condition }

// Asks for the rows that have one of these keys, and pass all of these filters.
pub data Request { lookup: Size, keys: List<Key>, filters: [Filter] }

// The rows that a source has for one key.
pub data Answer { key: Key, rows: List<Row> }

// A source as its owner declares it, by the names of its columns.
pub data Terms {
  lookups: List<List<Text>> = [],
  numbers: List<Text> = [],
  filterable: List<Text> = [],
  batch_size: BatchSize = 1,
  charge: Charge = 0,
}

pub const name_bytes = ascii_set_where(c => c is 'a'..='z' | 'A'..='Z' | '0'..='9' | '_')

pub fn is_name(text: Str) -> Bool {
  text.get(0) is some(first) and first.is_letter() and text.bytes.all(byte => name_bytes.has(byte))
}

pub fn Source.accepts(self, request: Request) -> Bool {
  request.lookup < @lookups.size
    and 1 <= request.keys.size <= @batch_size
    and request.keys.all(key => key.size == @lookups[request.lookup].size)
}

pub fn Source.can_apply(self, filter: Filter) -> Bool {
  @columns.get(filter.column) is some(column) and column.is_filterable
}

spec fn Source.kind_of(self, column: Int) -> Kind { @columns.get(column)?.kind else :text }

pub spec fn cell_of(row: Row, column: Int) -> [u8] { row.get(column)?.bytes else [] }

pub spec fn Source.lets_through(self, row: Row, filters: [Filter]) -> Bool {
  every filter in filters {
    meets(@kind_of(filter.column), cell_of(row, filter.column), filter.condition)
  }
}

pub spec fn Source.values_in(self, row: Row, columns: [Size]) -> [[u8]] {
  columns.map(column => value_of(@kind_of(column), cell_of(row, column)))
}

pub fn Source.passes(self, row: Row, filters: [Filter]) -> Bool {
  claim result == @lets_through(row, filters)

  filters.all(filter => filter.condition.holds(@columns[filter.column].kind, row[filter.column]))
}

pub spec fn Source.blanks(self) -> Row { @columns.map(_ => "") }

pub fn Source.blank_row(self) -> Row {
  claim result == @blanks()

  List.filled(@columns.size, "")
}

// Returns the values in these columns of a row, or none if one of them is blank.
pub fn Source.key(self, row: Row, columns: [Size]) -> Key? {
  claim if result is some(key) { spelling(key) == @values_in(row, columns) }
  claim (result is none) == @values_in(row, columns).any(value => value.is_empty())

  var key = Key()
  for column in columns { key.push(try @columns[column].kind.value(row[column])) }
  key
}

fn find_columns(header: [Text], names: [Text]) -> List<Size> {
  var found = List<Size>()
  for name in names {
    found.push_unique(header.find(name) else fail Problem.invalid("there's no column \"{name}\""))
  }

  found
}

fn declare(name: Name, header: [Text], terms: Terms) -> Source {
  if header.is_empty() or header.has("") {
    fail Problem.invalid("the first line has to name every column")
  }

  numbers = find_columns(header, terms.numbers)
  filterable = find_columns(header, terms.filterable)
  var columns = List<Column>()
  for at, title in header {
    kind: Kind = if numbers.has(at) { :number } else { :text }
    columns.push(Column { name: title, kind, is_filterable: filterable.has(at) })
  }

  var lookups = terms.lookups.map(names => find_columns(header, names))
  if lookups.is_empty() { lookups.push([]) }
  Source { name, columns, lookups, batch_size: terms.batch_size, charge: terms.charge }
}

// Reads a table whose first line names its columns.
pub fn read_csv(name: Name, text: Str, terms: Terms) -> (Source, List<Row>) {
  var reader = csv.named_reader(text, ',') catch e { fail Problem.invalid("{e}") }
  source = declare(name, reader.names, terms)
  var rows = List<Row>()
  while (reader.next() catch e { fail Problem.invalid("{e}") }) {
    for at, column in source.columns {
      if column.kind.allows(reader.row[at]) { continue }
      fail Problem.invalid("line {reader.line}: {column.name} \"{reader.row[at]}\" isn't a number")
    }

    rows.push(reader.row)
  }

  (source, rows)
}

pub proof fn values_make_a_key(source: Source, row: Row, columns: [Size]) {
  require columns.size <= Size.max_items(), every cell in row { cell.size <= Size.max_items() }
  require every value in source.values_in(row, columns) { not value.is_empty() }
  claim any key: Key { spelling(key) == source.values_in(row, columns) }

  prove every value in source.values_in(row, columns) { is_utf8(value) and value.size <= 1 << 48 }

  key = columns.map(
    column => values.as_value(value_of(source.kind_of(column), cell_of(row, column)))
  )
  prove spelling(key) == source.values_in(row, columns)
}
