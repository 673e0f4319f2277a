// The least and the greatest of some cells, which can show that none of them meets a comparison.
import ./values { Comparison, Kind, are_in_order, compares }

pub type Span { least: Text, most: Text }

pub spec fn Span.covers(self, kind: Kind, cell: [u8]) -> Bool {
  opaque
  are_in_order(kind, @least, cell) and are_in_order(kind, cell, @most)
}

pub fn Span.new(cell: Str) -> Span {
  claim every kind: Kind { result.covers(kind, cell) }

  Span { least: cell, most: cell }
}

pub fn Span.merged(self, kind: Kind, other: Span) -> Span {
  claim every cell: Text {
    if @covers(kind, cell) or other.covers(kind, cell) { result.covers(kind, cell) }
  } by {
    values.order_is_transitive(kind, other.least, @least, cell)
  }

  Span {
    least: if kind.is_less(other.least, @least) { other.least } else { @least },
    most: if kind.is_less(@most, other.most) { other.most } else { @most },
  }
}

// Returns false only if the comparison fails with each of the cells on its left.
pub fn Span.may_hold(self, kind: Kind, comparison: Comparison, right: Str) -> Bool {
  claim every cell: Text {
    if @covers(kind, cell) and compares(kind, cell, comparison, right) { result }
  } by {
    values.order_is_transitive(kind, @least, cell, right)
    values.order_goes_one_way(kind, cell, right)
  }

  match comparison {
    :equal => not kind.is_less(right, @least) and not kind.is_less(@most, right)
    :not_equal => kind.is_less(@least, right) or kind.is_less(right, @most)
    :less => kind.is_less(@least, right)
    :at_most => not kind.is_less(right, @least)
    :greater => kind.is_less(right, @most)
    :at_least => not kind.is_less(@most, right)
  }
}
