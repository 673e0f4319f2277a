// The least and the greatest of some cells, which can show that none of them meets a comparison.
import ./values { Comparison, Kind }

pub type Span { least: Text, most: Text }

pub fn Span.new(cell: Str) -> Span { Span { least: cell, most: cell } }

pub fn Span.merged(self, kind: Kind, other: Span) -> Span {
  Span {
    least: if kind.is_less(other.least, @least) { other.least } else { @least },
    most: if kind.is_less(@most, other.most) { other.most } else { @most },
  }
}

// Returns false only if the comparison fails with each of the cells on its left.
pub fn Span.may_hold(self, kind: Kind, comparison: Comparison, right: Str) -> Bool {
  match comparison {
    :equal => not kind.is_less(right, @least) and not kind.is_less(@most, right)
    :not_equal => kind.is_less(@least, right) or kind.is_less(right, @most)
    :less => kind.is_less(@least, right)
    :at_most => not kind.is_less(right, @least)
    :greater => kind.is_less(right, @most)
    :at_least => not kind.is_less(@most, right)
  }
}
