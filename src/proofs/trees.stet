// What a tree has to hold, for a search to skip only rows that can't match.
part of trees

pub spec fn Tree.positions(self) -> [Int] {
  match self {
    :leaf(_, positions) => positions
    :fork(_, low, high) => low.positions() + high.positions()
  }
}

spec fn covers(span: Span, bound: Bound, row: Row) -> Bool {
  bound.column >= row.size or span.covers(bound.kind, row[bound.column])
}

spec fn all_cover(spans: [Span], bounds: [Bound], row: Row) -> Bool {
  spans.size == bounds.size and every at, bound in bounds { covers(spans[at], bound, row) }
}

pub spec fn Tree.is_for(self, rows: [Row], bounds: [Bound]) -> Bool {
  (every at in @positions() { all_cover(@spans(), bounds, rows.get(at) else []) }) and match self {
    :leaf(_, _) => true
    :fork(_, low, high) => low.is_for(rows, bounds) and high.is_for(rows, bounds)
  }
}
