const first = frame(0, `"one"`)
const second = frame(1, `{"two": 2}`)
const third = frame(2, `"three"`)

fn payloads(contents: [u8]) -> Text? {
  (try scan(contents)).payloads.map(payload => payload.utf8_lossy()).join(" ")
}

test "a record is framed as earlier releases framed it" {
  expect second == "\u{1e}70ac2a35 1 \{\"two\": 2}\n"
}

test "whole records are read back" {
  expect payloads("") == ""
  expect payloads(first + second + third) == `"one" {"two": 2} "three"`
}

test "a last record that's cut short, or partly zeros, is left out" {
  for size in 0..second.size {
    cut = concat([first, second[..size]])
    var holed = concat([first, second])
    holed[first.size + size] = 0
    for contents in [cut, holed] {
      expect payloads(contents) == `"one"` and scan(contents)?.end == first.size
    }
  }
}

test "a changed byte in any other record is damage" {
  for at in 0..first.size + second.size {
    for byte in [u8(0), mark, '\n', ' ', '7'] {
      var contents = concat([first, second, third])
      if contents[at] == byte { continue }
      contents[at] = byte
      expect scan(contents) is none
    }
  }
}

test "a missing or repeated record is damage" {
  expect scan(each(first + third, second + third, first + second + second)) is none
}
