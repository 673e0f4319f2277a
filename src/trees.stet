// Finds the rows that meet some comparisons, without trying them all. The rows are halved again and
// again, by each compared column in turn, and a search skips any part whose spans rule it out.
// A search has the cell of each bound's earlier column.
import ./plans { Bound }
import ./spans { Span }
import ./values { Row, compares }

part proofs/trees

const leaf_rows = 8

pub spec fn meets_bounds(row: Row, bounds: [Bound], cells: [Str]) -> Bool {
  opaque
  every at, bound in bounds {
    at < cells.size
      and bound.column < row.size
      and compares(bound.kind, row[bound.column], bound.comparison, cells[at])
  }
}

// Tries the row at each of the positions.
pub spec fn tried(rows: [Row], bounds: [Bound], cells: [Str], positions: [Int]) -> [Int] {
  positions.filter(at => meets_bounds(rows.get(at) else [], bounds, cells))
}

pub fn is_within(row: Row, bounds: [Bound], cells: [Str]) -> Bool {
  claim result == meets_bounds(row, bounds, cells)

  for at, bound in bounds {
    if not bound.comparison.holds(bound.kind, row[bound.column], cells[at]) { return false }
  }

  true
}

// It has positions among the rows, and a span of their cells for each bound.
pub type Tree = leaf(List<Span>, List<Size>) | fork(List<Span>, Tree, Tree)

fn Tree.spans(self) -> [Span] {
  match self {
    :leaf(spans, _) | :fork(spans, _, _) => spans
  }
}

fn span_of(rows: [Row], positions: [Size], bound: Bound) -> Span {
  claim every at in positions { covers(result, bound, rows.get(at) else []) }

  var span = Span(rows[positions[0]][bound.column])
  for at in positions[1..] { span = span.merged(bound.kind, Span(rows[at][bound.column])) }
  span
}

// Sorts the numbers by one bound's ranks, then each half by the next one's, and so on.
fn arrange(edit numbers: [Size], ranks: [[Size]], depth: Size) {
  claim is_permutation(numbers, old numbers)

  if numbers.size <= leaf_rows { return }
  numbers.sort_by_int(number => ranks[depth % ranks.size][number])
  half = numbers.size / 2
  arrange(edit numbers[..half], ranks, depth + 1)
  arrange(edit numbers[half..], ranks, depth + 1)
}

// The order only decides how much a search can skip, and not what it finds.
fn arranged(rows: [Row], bounds: [Bound], positions: [Size]) -> List<Size> {
  claim is_permutation(result, positions)

  var by_column = Map<Size, List<Size>>()
  for Bound { column, kind, .. } in bounds {
    if by_column.has(column) { continue }
    by_column[column] = kind.ranks(positions.map(at => rows[at][column][..]))
  }

  var numbers: List<Size> = List.filled_by(positions.size, number => number)
  arrange(edit numbers, bounds.map(bound => by_column[bound.column][..]), 0)
  numbers.map(number => positions[number])
}

fn halved(rows: [Row], bounds: [Bound], positions: [Size]) -> Tree {
  claim result.positions() == positions and result.is_for(rows, bounds)

  if positions.size <= leaf_rows {
    return :leaf(bounds.map(bound => span_of(rows, positions, bound)), positions)
  }

  half = positions.size / 2
  low = halved(rows, bounds, positions[..half])
  high = halved(rows, bounds, positions[half..])
  both =
    List.filled_by(bounds.size, at => low.spans()[at].merged(bounds[at].kind, high.spans()[at]))
  :fork(both, low, high)
}

pub fn Tree.new(rows: [Row], bounds: [Bound], positions: [Size]) -> Tree {
  require not bounds.is_empty() and not positions.is_empty()
  claim is_permutation(result.positions(), positions) and result.is_for(rows, bounds)

  halved(rows, bounds, arranged(rows, bounds, positions))
}

fn Tree.may_match(self, bounds: [Bound], cells: [Str]) -> Bool {
  claim every row: Row {
    if all_cover(@spans(), bounds, row) and meets_bounds(row, bounds, cells) { result }
  }

  for at, bound in bounds {
    if not @spans()[at].may_hold(bound.kind, bound.comparison, cells[at]) { return false }
  }

  true
}

fn Tree.collect(self, rows: [Row], bounds: [Bound], cells: [Str], edit found: List<Size>) {
  proved require @is_for(rows, bounds)
  claim found == old found + tried(rows, bounds, cells, @positions())

  if not @may_match(bounds, cells) { return }
  match self {
    :leaf(_, positions) => found += positions.filter(at => is_within(rows[at], bounds, cells))
    :fork(_, low, high) => {
      low.collect(rows, bounds, cells, edit found)
      high.collect(rows, bounds, cells, edit found)
    }
  }
}

// Returns the positions of the rows that are within the bounds, in order.
pub fn Tree.matches(self, rows: [Row], bounds: [Bound], cells: [Str]) -> List<Size> {
  proved require @is_for(rows, bounds)
  claim every positions: List<Size> {
    if positions.sorted((a, b) => a < b) and is_permutation(@positions(), positions) {
      result == tried(rows, bounds, cells, positions)
    }
  } by {
    permutation_sorted(result, tried(rows, bounds, cells, positions), (a, b) => a < b)
  }

  var found = List<Size>()
  @collect(rows, bounds, cells, edit found)
  found.sort()
  found
}

pub fn Tree.has_match(self, rows: [Row], bounds: [Bound], cells: [Str]) -> Bool {
  proved require @is_for(rows, bounds)
  claim result != tried(rows, bounds, cells, @positions()).is_empty()

  @may_match(bounds, cells) and match self {
    :leaf(_, positions) => positions.any(at => is_within(rows[at], bounds, cells))
    :fork(_, low, high) => low.has_match(rows, bounds, cells) or high.has_match(rows, bounds, cells)
  }
}
