test "only plain decimals are numbers" {
  expect Kind.number.allows(each("0", "-3", "007", "12.50", "123456789012345678901234567890.5"))
  expect not Kind.number.allows(each("-", "1.", ".5", "1e3", "+1", "--1", "1,000", " 1", "1.2.3"))
}

test "equal numbers have one spelling, and text is left alone" {
  expect Kind.number.value("012.500") == "12.5"
  expect Kind.number.value("100") == "100"
  expect Kind.number.value("-0.0") == "0"
  expect Kind.number.value("-00.05") == "-0.05"
  expect Kind.text.value("01234") == "01234"
}

test "text is ordered by its bytes" {
  expect Kind.text.is_less("10", "9") and Kind.text.is_less("Z", "a")
}

// Spells a count of hundredths, with extra zeros at both ends if it's padded.
fn spelled(hundredths: Int, is_padded: Bool) -> Text {
  sign = if hundredths < 0 { "-" } else { "" }
  zeros = if is_padded { "00" } else { "" }
  "{sign}{zeros}{hundredths.abs() / 100}.{(hundredths.abs() % 100).zero_pad(2)}{zeros}"
}

test "numbers compare as integers do" (a: i16, b: i16, is_padded: Bool, comparison: Comparison) {
  (left, right) = (spelled(a, is_padded), spelled(b, false))
  expected = match comparison {
    :equal => a == b
    :not_equal => a != b
    :less => a < b
    :at_most => a <= b
    :greater => a > b
    :at_least => a >= b
  }

  expect comparison.holds(:number, left, right) == expected
  expect mirrored(comparison).holds(:number, right, left) == expected
  value = Kind.number.value(right) else panic("it isn't blank")
  expect Condition.one_of(Set.of([value])).holds(:number, left) == (a == b)
}

test "a blank cell is allowed, meets no condition, and sorts first" {
  kind = each(Kind.all)
  comparison = each(Comparison.all)
  expect kind.allows("") and kind.value("") is none
  expect not comparison.holds(kind, "", each("", "1")) and not comparison.holds(kind, "1", "")
  expect kind.is_less("", "-1") and not kind.is_less("-1", "") and not kind.is_less("", "")
}
