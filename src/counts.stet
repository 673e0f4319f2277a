// What's counted of a source as it's added, so that the size of a join can be guessed with no call.
import bytes { Bytes }
import ./sources { Source }
import ./values { Kind, Row, Value }

// `filled` is how many of a column's cells aren't blank, and `pairs` is how many pairs joining the
// column to itself would make.
pub data ColumnCounts { filled: Size, pairs: Int } where filled <= pairs

pub data Counts { rows: Size, columns: List<ColumnCounts> }
Counts is Bytes { is_saved = true }

fn count_column(rows: [Row], column: Size, kind: Kind) -> ColumnCounts {
  var rows_with = Map<Value, Int>(), filled: Size = 0
  for row in rows {
    rows_with.increment(kind.value(row[column]) else continue)
    filled += 1
  }

  ColumnCounts { filled, pairs: rows_with.values().sum(count => count * count) }
}

pub fn count(source: Source, rows: [Row]) -> Counts {
  columns =
    List.filled_by(source.columns.size, at => count_column(rows, at, source.columns[at].kind))
  Counts { rows: rows.size, columns }
}
