// Cells, and the conditions that can be put on them. A cell is kept as it was written, and its
// column's kind says how it compares. A blank cell has no value, so it meets no condition.
import ./numbers

pub type Row = List<Text>

// What a cell that isn't blank holds, in the one spelling that all equal cells share.
pub type Value = Text where it.size > 0

pub type Kind = text | number

pub table Comparison | symbol: Str {
  equal              | "="
  not_equal          | "!="
  less               | "<"
  at_most            | "<="
  greater            | ">"
  at_least           | ">="
}

pub type Condition = compare(Comparison, Value) | one_of(Set<Value>)

// What a cell holds. Two cells are equal if these are.
pub spec fn value_of(kind: Kind, cell: [u8]) -> [u8] {
  opaque

  claim result.is_empty() == cell.is_empty()
  claim result.size <= cell.size and (is_utf8(result) or not is_utf8(cell))

  if kind is :number and numbers.is_number(cell) { numbers.shortest(cell) } else { cell }
}

pub spec fn as_value(bytes: [u8]) -> Value {
  if 0 < bytes.size <= 1 << 48 and bytes.utf8() is some(text) { text } else { "?" }
}

pub spec fn precedes(kind: Kind, left: [u8], right: [u8]) -> Bool {
  opaque
  match kind {
    :text => left.less(right)
    :number =>
      numbers.is_number(left) and numbers.is_number(right) and numbers.is_smaller(left, right)
  }
}

pub spec fn compares(kind: Kind, left: [u8], comparison: Comparison, right: [u8]) -> Bool {
  is_equal = value_of(kind, left) == value_of(kind, right)
  not left.is_empty() and not right.is_empty() and match comparison {
    :equal => is_equal
    :not_equal => not is_equal
    :less => precedes(kind, left, right)
    :at_most => precedes(kind, left, right) or is_equal
    :greater => precedes(kind, right, left)
    :at_least => precedes(kind, right, left) or is_equal
  }
}

// The two cells are sorted, with a blank first.
pub spec fn are_in_order(kind: Kind, left: [u8], right: [u8]) -> Bool {
  left.is_empty() or compares(kind, left, :at_most, right)
}

pub spec fn meets(kind: Kind, cell: [u8], condition: Condition) -> Bool {
  match condition {
    :compare(comparison, value) => compares(kind, cell, comparison, value)
    :one_of(choices) => any choice in choices { choice.bytes == value_of(kind, cell) }
  }
}

pub fn Kind.allows(self, cell: Str) -> Bool {
  claim result == (self is :text or cell.is_empty() or numbers.is_number(cell))

  match self {
    :text => true
    :number => cell.is_empty() or numbers.is_valid(cell)
  }
}

// 1.50 and 1.5 have the same value, and so they're the same request.
pub fn Kind.value(self, cell: Str) -> Value? {
  claim (result is none) == cell.is_empty()
  claim if result is some(value) { value.bytes == value_of(self, cell) }

  if cell.is_empty() { return none }
  match self {
    :text => cell
    :number => numbers.shorten(cell)
  }
}

// A blank cell comes before all others.
pub fn Kind.is_less(self, left: Str, right: Str) -> Bool {
  claim result
    == if left.is_empty() or right.is_empty() {
      not right.is_empty()
    } else {
      precedes(self, left, right)
    }

  claim result != are_in_order(self, right, left)

  if left.is_empty() or right.is_empty() { return not right.is_empty() }
  proof if self is :number and numbers.is_number(left) and numbers.is_number(right) {
    numbers.one_spelling(left, right)
  }

  match self {
    :text => left < right
    :number => numbers.is_less(left, right)
  }
}

// Gives each cell a number, which sorts as the cell does. Equal cells have the same one, however
// they're spelled.
pub fn Kind.ranks(self, cells: [Str]) -> List<Size> {
  var distinct = Set.of(cells.map(cell => copy cell)).keys()
  if self is :text { distinct.sort() } else { distinct.sort_with((a, b) => @is_less(a, b)) }

  var rank_of = Map<Text, Size>(), rank: Size = 0
  for at, cell in distinct {
    if @is_less(distinct[rank], cell) { rank = at }
    rank_of[cell] = rank
  }

  cells.map(cell => rank_of[cell])
}

pub fn Comparison.holds(self, kind: Kind, left: Str, right: Str) -> Bool {
  claim result == compares(kind, left, self, right)

  if left.is_empty() or right.is_empty() { return false }

  match self {
    :equal => not kind.is_less(left, right) and not kind.is_less(right, left)
    :not_equal => kind.is_less(left, right) or kind.is_less(right, left)
    :less => kind.is_less(left, right)
    :at_most => not kind.is_less(right, left)
    :greater => kind.is_less(right, left)
    :at_least => not kind.is_less(left, right)
  }
}

// Returns the comparison that means the same with its two sides swapped.
pub table mirrored(comparison: Comparison) -> Comparison {
  :equal     => :equal
  :not_equal => :not_equal
  :less      => :greater
  :at_most   => :at_least
  :greater   => :less
  :at_least  => :at_most
}

pub fn Condition.holds(self, kind: Kind, cell: Str) -> Bool {
  claim result == meets(kind, cell, self)

  match self {
    :compare(comparison, value) => comparison.holds(kind, cell, value)
    :one_of(choices) => kind.value(cell) is some(value) and choices.has(value)
  }
}

pub proof fn mirroring_keeps_the_meaning(
  kind: Kind,
  left: [u8],
  comparison: Comparison,
  right: [u8],
) {
  claim compares(kind, right, mirrored(comparison), left) == compares(kind, left, comparison, right)
}

// So equal cells meet the same conditions.
pub proof fn only_values_are_compared(kind: Kind, left: [u8], comparison: Comparison, right: [u8]) {
  claim compares(kind, value_of(kind, left), comparison, value_of(kind, right))
    == compares(kind, left, comparison, right)
  claim value_of(kind, value_of(kind, left)) == value_of(kind, left)

  if numbers.is_number(left) {
    numbers.shortest_is_equal(left)
    numbers.spelling_is_ignored(left, left)
  }

  if numbers.is_number(left) and numbers.is_number(right) {
    numbers.spelling_is_ignored(left, right)
    numbers.spelling_is_ignored(right, left)
  }
}

pub proof fn equal_cells_compare_alike(kind: Kind, cell: [u8], equal: [u8], other: [u8]) {
  require value_of(kind, cell) == value_of(kind, equal)
  claim precedes(kind, cell, other) == precedes(kind, equal, other)
  claim precedes(kind, other, cell) == precedes(kind, other, equal)

  if numbers.is_number(cell) { numbers.shortest_is_equal(cell) }
  if numbers.is_number(cell) and numbers.is_number(equal) and numbers.is_number(other) {
    numbers.spelling_is_ignored(cell, other)
    numbers.spelling_is_ignored(other, cell)
    numbers.spelling_is_ignored(equal, other)
    numbers.spelling_is_ignored(other, equal)
  }
}

pub proof fn only_values_matter(kind: Kind, cell: [u8], equal: [u8]) {
  require value_of(kind, cell) == value_of(kind, equal)
  claim every condition: Condition {
    meets(kind, cell, condition) == meets(kind, equal, condition)
  } by {
    if condition is :compare(_, value) { equal_cells_compare_alike(kind, cell, equal, value) }
  }
}

pub proof fn value_stands_for_cell(kind: Kind, cell: [u8]) {
  claim value_of(kind, value_of(kind, cell)) == value_of(kind, cell)
  claim every condition: Condition {
    meets(kind, value_of(kind, cell), condition) == meets(kind, cell, condition)
  }

  only_values_are_compared(kind, cell, :equal, cell)
  only_values_matter(kind, cell, value_of(kind, cell))
}

pub proof fn nothing_is_between(kind: Kind, low: [u8], cell: [u8], high: [u8]) {
  require compares(kind, cell, :at_least, low), compares(kind, cell, :at_most, high)
  require not precedes(kind, low, high)
  claim value_of(kind, cell) == value_of(kind, low)

  if value_of(kind, cell) == value_of(kind, high) {
    equal_cells_compare_alike(kind, cell, high, low)
  } else if kind is :number and precedes(kind, low, cell) {
    numbers.smaller_is_transitive(low, high, cell)
  }
}

pub proof fn order_goes_one_way(kind: Kind, left: [u8], right: [u8]) {
  claim if precedes(kind, left, right) { not are_in_order(kind, right, left) }

  if numbers.is_number(left) and numbers.is_number(right) { numbers.one_spelling(left, right) }
}

pub proof fn order_is_transitive(kind: Kind, a: [u8], b: [u8], c: [u8]) {
  claim if are_in_order(kind, a, b) and are_in_order(kind, b, c) { are_in_order(kind, a, c) }

  if value_of(kind, a) == value_of(kind, b) {
    equal_cells_compare_alike(kind, a, b, c)
  } else if value_of(kind, b) == value_of(kind, c) {
    equal_cells_compare_alike(kind, b, c, a)
  } else if kind is :number and precedes(kind, a, b) and precedes(kind, b, c) {
    numbers.smaller_is_transitive(a, c, b)
  }
}
