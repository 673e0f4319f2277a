const first = frame(0, `"one"`)
const second = frame(1, `{"two": 2}`)
const third = frame(2, `"three"`)

fn payloads(contents: [u8]) -> Text? {
  (try scan(contents)).payloads.map(payload => payload.utf8_lossy()).join(" ")
}

test "a record is framed as earlier releases framed it" {
  expect second == "\u{1e}70ac2a35 1 \{\"two\": 2}\n"
}

test "whole records are read back" {
  expect payloads("") == ""
  expect payloads(first + second + third) == `"one" {"two": 2} "three"`
}

test "a last record that's cut short, or partly zeros, is left out" {
  for size in 0..second.size {
    cut = concat([first, second[..size]])
    var holed = concat([first, second])
    holed[first.size + size] = 0
    for contents in [cut, holed] {
      expect payloads(contents) == `"one"` and scan(contents)?.end == first.size
    }
  }
}

test "a changed byte in any other record is damage" {
  for at in 0..first.size + second.size {
    for byte in [u8(0), mark, '\n', ' ', '7'] {
      var contents = concat([first, second, third])
      if contents[at] == byte { continue }
      contents[at] = byte
      expect scan(contents) is none
    }
  }
}

test "a missing or repeated record is damage" {
  expect scan(each(first + third, second + third, first + second + second)) is none
}

// Each piece is a size, and whether that much of the write reached the disk.
test "whatever a crash leaves of one record isn't damage" (text: Text, pieces: List<(u8, Bool)>) {
  record = frame(1, "{text.bytes.filter(byte => byte >= ' ').utf8_lossy()}")
  var torn = List<u8>()
  for (size, is_kept) in pieces {
    piece = record.bytes[torn.size..].first_items(Int(size) % 16)
    torn += piece.map(byte => if is_kept { byte } else { 0 })
  }

  expect scan(concat([first, torn]))?.end
    == first.size + if torn == record.bytes { torn.size } else { 0 }
}

test "a journal is damaged by any other byte in its last record, short of its end" {
  for at in 0..second.size - 1 {
    for byte in 1..=255 {
      var changed = copy second.bytes
      if changed[at] == byte { continue }
      changed[at] = u8(byte)
      expect scan(concat([first, changed])) is none
    }
  }
}
