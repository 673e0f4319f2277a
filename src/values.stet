// Cells, and the conditions that can be put on them. A cell is kept as it was written, and its
// column's kind says how it compares. A blank cell has no value, so it meets no condition.

pub type Row = List<Text>

// What a cell that isn't blank holds, in the one spelling that all equal cells share.
pub type Value = Text where it.size > 0

pub type Kind = text | number

pub table Comparison | symbol: Str {
  equal              | "="
  not_equal          | "!="
  less               | "<"
  at_most            | "<="
  greater            | ">"
  at_least           | ">="
}

pub type Condition = compare(Comparison, Value) | one_of(Set<Value>)

// A decimal of any size, with no zeros in front of `whole` or at the end of `fraction`.
type Number { is_negative: Bool, whole: Str, fraction: Str }

fn is_digits(text: Str) -> Bool {
  not text.is_empty() and text.bytes.all(byte => byte.is_digit())
}

fn read_number(cell: Str) -> Number? {
  (digits, places) = cell.trim_prefix("-").cut('.')
  if not is_digits(digits) { return none }
  if places is some(given) and not is_digits(given) { return none }

  var whole = digits, fraction = places else ""
  while whole.strip_prefix("0") is some(rest) { whole = rest }
  while fraction.strip_suffix("0") is some(rest) { fraction = rest }
  is_zero = whole.is_empty() and fraction.is_empty()
  Number { is_negative: cell.starts_with("-") and not is_zero, whole, fraction }
}

fn checked_number(cell: Str) -> Number {
  read_number(cell) else panic("a number is checked when its table or its query is read")
}

fn Number.is_nearer_zero(self, other: Number) -> Bool {
  (@whole.size, @whole, @fraction) < (other.whole.size, other.whole, other.fraction)
}

fn Number.is_less(self, other: Number) -> Bool {
  if @is_negative != other.is_negative { return @is_negative }
  if @is_negative { other.is_nearer_zero(self) } else { @is_nearer_zero(other) }
}

pub fn Kind.allows(self, cell: Str) -> Bool {
  match self {
    :text => true
    :number => cell.is_empty() or read_number(cell) is not none
  }
}

// 1.50 and 1.5 have the same value, and so they're the same request.
pub fn Kind.value(self, cell: Str) -> Value? {
  if cell.is_empty() { return none }
  match self {
    :text => cell
    :number => {
      number = checked_number(cell)
      sign = if number.is_negative { "-" } else { "" }
      whole = if number.whole.is_empty() { "0" } else { number.whole }
      point = if number.fraction.is_empty() { "" } else { "." }
      "{sign}{whole}{point}{number.fraction}"
    }
  }
}

// A blank cell comes before all others.
pub fn Kind.is_less(self, left: Str, right: Str) -> Bool {
  if left.is_empty() or right.is_empty() { return not right.is_empty() }
  match self {
    :text => left < right
    :number => checked_number(left).is_less(checked_number(right))
  }
}

pub fn Comparison.holds(self, kind: Kind, left: Str, right: Str) -> Bool {
  if left.is_empty() or right.is_empty() { return false }
  match self {
    :equal => not kind.is_less(left, right) and not kind.is_less(right, left)
    :not_equal => kind.is_less(left, right) or kind.is_less(right, left)
    :less => kind.is_less(left, right)
    :at_most => not kind.is_less(right, left)
    :greater => kind.is_less(right, left)
    :at_least => not kind.is_less(left, right)
  }
}

// Returns the comparison that means the same with its two sides swapped.
pub table mirrored(comparison: Comparison) -> Comparison {
  :equal     => :equal
  :not_equal => :not_equal
  :less      => :greater
  :at_most   => :at_least
  :greater   => :less
  :at_least  => :at_most
}

pub fn Condition.holds(self, kind: Kind, cell: Str) -> Bool {
  match self {
    :compare(comparison, value) => comparison.holds(kind, cell, value)
    :one_of(choices) => kind.value(cell) is some(value) and choices.has(value)
  }
}
