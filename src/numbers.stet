// Decimals of any size, which are compared by their digits and never converted.
part proofs/numbers

spec fn whole_part(cell: [u8]) -> [u8] { (cell.strip_prefix("-") else cell).cut('.').0 }

spec fn fraction_part(cell: [u8]) -> [u8] { (cell.strip_prefix("-") else cell).cut('.').1 else [] }

spec fn are_digits(part: [u8]) -> Bool {
  every byte in part { '0' <= byte <= '9' }
}

// It may have a minus sign. Then it has digits, and perhaps a point and more digits.
pub spec fn is_number(cell: [u8]) -> Bool {
  are_digits(whole_part(cell))
    and are_digits(fraction_part(cell))
    and whole_part(cell).size > 0
    and (fraction_part(cell).size > 0 or not cell.has('.'))
}

// The integer that the number becomes when its point is moved this many places to the right.
pub spec fn scaled(cell: [u8], places: Int) -> Int {
  zeros = repeated_byte('0', places - fraction_part(cell).size)
  magnitude = value_of_digits(whole_part(cell) + fraction_part(cell) + zeros, 10)
  if cell.starts_with("-") { -magnitude } else { magnitude }
}

spec fn shared_places(left: [u8], right: [u8]) -> Int {
  max(fraction_part(left).size, fraction_part(right).size)
}

pub spec fn is_smaller(left: [u8], right: [u8]) -> Bool {
  opaque
  scaled(left, shared_places(left, right)) < scaled(right, shared_places(left, right))
}

pub spec fn is_equal(left: [u8], right: [u8]) -> Bool {
  opaque
  scaled(left, shared_places(left, right)) == scaled(right, shared_places(left, right))
}

// A decimal with no zeros in front of `whole` or at the end of `fraction`.
type Number { is_negative: Bool, whole: Str, fraction: Str }

fn is_digits(text: Str) -> Bool {
  not text.is_empty() and text.bytes.all(byte => byte.is_digit())
}

fn read(cell: Str) -> Number? {
  claim (result is not none) == is_number(cell)
  claim if result is some(number) {
    number.is_negative == is_negative(cell)
      and number.whole.bytes == short_whole(cell)
      and number.fraction.bytes == short_fraction(cell)
  }

  (digits, places) = cell.trim_prefix("-").cut('.')
  if not is_digits(digits) { return none }
  if places is some(given) and not is_digits(given) { return none }

  var whole = digits, fraction = places else ""
  while whole.strip_prefix("0") is some(rest) {
    invariant without_leading_zeros(whole) == short_whole(cell)

    whole = rest
  }

  while fraction.strip_suffix("0") is some(rest) {
    invariant without_trailing_zeros(fraction) == short_fraction(cell)

    fraction = rest
  }

  is_zero = whole.is_empty() and fraction.is_empty()
  Number { is_negative: cell.starts_with("-") and not is_zero, whole, fraction }
}

fn checked(cell: Str) -> Number {
  read(cell) else panic("a number is checked when its table or its query is read")
}

pub fn is_valid(cell: Str) -> Bool {
  claim result == is_number(cell)

  read(cell) is not none
}

fn Number.is_nearer_zero(self, other: Number) -> Bool {
  (@whole.size, @whole, @fraction) < (other.whole.size, other.whole, other.fraction)
}

pub fn is_less(left: Str, right: Str) -> Bool {
  claim is_number(left) and is_number(right) and result == is_smaller(left, right)

  (a, b) = (checked(left), checked(right))
  proof digits_decide(left, right)
  if a.is_negative != b.is_negative { return a.is_negative }
  if a.is_negative { b.is_nearer_zero(a) } else { a.is_nearer_zero(b) }
}

// Returns the number with no zero or sign that it could do without.
pub fn shorten(cell: Str) -> Text {
  claim is_number(cell) and result.bytes == shortest(cell)

  number = checked(cell)
  sign = if number.is_negative { "-" } else { "" }
  whole = if number.whole.is_empty() { "0" } else { number.whole }
  point = if number.fraction.is_empty() { "" } else { "." }
  "{sign}{whole}{point}{number.fraction}"
}

// Shortening a number doesn't change it.
pub proof fn shortest_is_equal(cell: [u8]) {
  require is_number(cell)
  claim is_number(shortest(cell)) and is_equal(shortest(cell), cell)

  shortest_parts(cell)
  digits_decide(shortest(cell), cell)
}

// Equal numbers have one shortest spelling, and no other number has it. Of two that aren't equal,
// just one is smaller.
pub proof fn one_spelling(left: [u8], right: [u8]) {
  require is_number(left), is_number(right)
  claim (shortest(left) == shortest(right)) == is_equal(left, right)
  claim Int(is_smaller(left, right)) + Int(is_equal(left, right)) + Int(is_smaller(right, left))
    == 1

  shortest_parts(left)
  shortest_parts(right)
  digits_decide(left, right)
}

pub proof fn spelling_is_ignored(left: [u8], right: [u8]) {
  require is_number(left), is_number(right)
  claim is_smaller(shortest(left), shortest(right)) == is_smaller(left, right)
  claim shortest(shortest(left)) == shortest(left)

  shortest_parts(left)
  shortest_parts(right)
  digits_decide(left, right)
  digits_decide(shortest(left), shortest(right))
}

pub proof fn smaller_is_transitive(a: [u8], b: [u8], c: [u8]) {
  require is_number(a), is_number(b), is_number(c)
  claim if is_smaller(a, c) { is_smaller(a, b) or is_smaller(b, c) }

  digits_decide(a, b)
  digits_decide(b, c)
  digits_decide(a, c)
}
