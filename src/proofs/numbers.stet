// Why comparing two numbers' digits, without their needless zeros, compares the numbers.
part of numbers

spec fn without_leading_zeros(part: [u8]) -> [u8] {
  claim result.size <= part.size and not result.starts_with("0")
  claim part == repeated_byte('0', part.size - result.size) + result

  if part.starts_with("0") { without_leading_zeros(part[1..]) } else { part }
}

spec fn without_trailing_zeros(part: [u8]) -> [u8] {
  claim result.size <= part.size and not result.ends_with("0")
  claim part == result + repeated_byte('0', part.size - result.size)

  if part.ends_with("0") { without_trailing_zeros(part[..part.size - 1]) } else { part }
}

spec fn short_whole(cell: [u8]) -> [u8] { without_leading_zeros(whole_part(cell)) }

spec fn short_fraction(cell: [u8]) -> [u8] { without_trailing_zeros(fraction_part(cell)) }

spec fn is_negative(cell: [u8]) -> Bool {
  cell.starts_with("-") and short_whole(cell).size + short_fraction(cell).size > 0
}

pub spec fn shortest(cell: [u8]) -> [u8] {
  opaque

  claim result.size > 0
  claim if is_number(cell) { result.size <= cell.size and is_utf8(result) }

  sign: [u8] = if is_negative(cell) { ['-'] } else { [] }
  whole: [u8] = if short_whole(cell).is_empty() { ['0'] } else { short_whole(cell) }
  sign + whole + if short_fraction(cell).is_empty() { [] } else { ['.'] + short_fraction(cell) }
}

spec fn has_same_digits(left: [u8], right: [u8]) -> Bool {
  short_whole(left) == short_whole(right) and short_fraction(left) == short_fraction(right)
}

spec fn has_lower_digits(left: [u8], right: [u8]) -> Bool {
  (a, b) = (short_whole(left), short_whole(right))
  if a.size != b.size { return a.size < b.size }
  if a != b { a.less(b) } else { short_fraction(left).less(short_fraction(right)) }
}

spec fn magnitude(cell: [u8], places: Int) -> Int {
  zeros = repeated_byte('0', places - short_fraction(cell).size)
  value_of_digits(short_whole(cell) + (short_fraction(cell) + zeros), 10)
}

proof fn leading_zeros_add_nothing(count: Int, digits: [u8]) {
  claim value_of_digits(repeated_byte('0', count) + digits, 10) == value_of_digits(digits, 10)

  decreases (digits.size, max(count, 0))

  if digits.size > 0 {
    leading_zeros_add_nothing(count, digits[..digits.size - 1])
  } else if count > 0 {
    leading_zeros_add_nothing(count - 1, digits)
  }
}

proof fn digits_are_bounded(digits: [u8]) {
  require are_digits(digits)
  claim value_of_digits(digits, 10) < Int(10).power(digits.size)
  claim if digits.size > 0 and digits[0] != '0' {
    value_of_digits(digits, 10) >= Int(10).power(digits.size - 1)
  }

  if digits.size > 0 { digits_are_bounded(digits[..digits.size - 1]) }
}

proof fn less_by_parts(a: [u8], after_a: [u8], b: [u8], after_b: [u8]) {
  require a.size == b.size
  claim (a + after_a).less(b + after_b) == if a == b { after_a.less(after_b) } else { a.less(b) }
}

proof fn same_size_order(a: [u8], b: [u8]) {
  require are_digits(a), are_digits(b), a.size == b.size
  claim (value_of_digits(a, 10) == value_of_digits(b, 10)) == (a == b)
  claim (value_of_digits(a, 10) < value_of_digits(b, 10)) == a.less(b)

  if a.size > 0 {
    last = a.size - 1
    same_size_order(a[..last], b[..last])
    less_by_parts(a[..last], [a[last]], b[..last], [b[last]])
  }
}

proof fn padding_keeps_order(a: [u8], b: [u8], places: Int) {
  require are_digits(a), are_digits(b), not a.ends_with("0"), not b.ends_with("0")
  require a.size <= places, b.size <= places
  claim (a + repeated_byte('0', places - a.size)).less(b + repeated_byte('0', places - b.size))
    == a.less(b)

  decreases places

  if places > 0 {
    padding_keeps_order(a[min(1, a.size)..], b[min(1, b.size)..], places - 1)
  }
}

proof fn short_parts(cell: [u8]) {
  require is_number(cell)
  claim are_digits(short_whole(cell)) and are_digits(short_fraction(cell))
}

proof fn scaled_by_short_parts(cell: [u8], places: Int) {
  require is_number(cell), fraction_part(cell).size <= places
  claim scaled(cell, places)
    == if cell.starts_with("-") { -magnitude(cell, places) } else { magnitude(cell, places) }

  fraction = short_fraction(cell) + repeated_byte('0', places - short_fraction(cell).size)
  count = whole_part(cell).size - short_whole(cell).size
  leading_zeros_add_nothing(count, short_whole(cell) + fraction)
}

proof fn magnitude_order(left: [u8], right: [u8], places: Int) {
  require is_number(left), is_number(right), shared_places(left, right) <= places
  claim if has_lower_digits(left, right) { magnitude(left, places) < magnitude(right, places) }

  short_parts(left)
  a = short_fraction(left) + repeated_byte('0', places - short_fraction(left).size)
  b = short_fraction(right) + repeated_byte('0', places - short_fraction(right).size)
  if short_whole(left).size == short_whole(right).size {
    padding_keeps_order(short_fraction(left), short_fraction(right), places)
    less_by_parts(short_whole(left), a, short_whole(right), b)
    same_size_order(short_whole(left) + a, short_whole(right) + b)
  } else if short_whole(left).size < short_whole(right).size {
    digits_are_bounded(short_whole(left) + a)
    digits_are_bounded(short_whole(right) + b)
    power_grows_with_exponent(
      10,
      short_whole(left).size + places,
      short_whole(right).size + places - 1,
    )
  }
}

proof fn only_zero_is_zero(cell: [u8], places: Int) {
  require is_number(cell), fraction_part(cell).size <= places
  claim (magnitude(cell, places) == 0) == (short_whole(cell).size + short_fraction(cell).size == 0)

  digits = short_whole(cell)
    + (short_fraction(cell) + repeated_byte('0', places - short_fraction(cell).size))
  same_size_order(digits, repeated_byte('0', digits.size))
  leading_zeros_add_nothing(digits.size, [])
}

proof fn digits_decide(left: [u8], right: [u8]) {
  require is_number(left), is_number(right)
  claim is_equal(left, right)
    == (is_negative(left) == is_negative(right) and has_same_digits(left, right))
  claim is_smaller(left, right)
    == if is_negative(left) != is_negative(right) {
      is_negative(left)
    } else if is_negative(left) {
      has_lower_digits(right, left)
    } else {
      has_lower_digits(left, right)
    }

  places = shared_places(left, right)
  scaled_by_short_parts(left, places)
  scaled_by_short_parts(right, places)
  only_zero_is_zero(left, places)
  magnitude_order(left, right, places)
  magnitude_order(right, left, places)
}

proof fn shortest_parts(cell: [u8]) {
  require is_number(cell)
  claim is_number(shortest(cell))
  claim is_negative(shortest(cell)) == is_negative(cell) and has_same_digits(shortest(cell), cell)

  short_parts(cell)
  prove shortest(cell).starts_with("-") == is_negative(cell)
  prove whole_part(shortest(cell))
    == if short_whole(cell).is_empty() { ['0'] } else { short_whole(cell) }
  prove fraction_part(shortest(cell)) == short_fraction(cell)
}
