// A file can be divided into records in only one way.
part of records

proof fn earlier_records(contents: [u8], payloads: [[u8]], count: Int) {
  require starts_with_records(contents, payloads), 0 <= count <= payloads.size
  claim starts_with_records(contents, payloads[..count])
  claim if count < payloads.size {
    contents[file_of(payloads[..count]).size..].starts_with(framed(count, payloads[count]))
  }

  decreases payloads.size - count

  if count < payloads.size { earlier_records(contents, payloads, count + 1) }
}

proof fn same_records(contents: [u8], a: [[u8]], b: [[u8]], count: Int) {
  require starts_with_records(contents, a), starts_with_records(contents, b)
  require 0 <= count <= a.size, count <= b.size
  claim a[..count] == b[..count]

  if count > 0 {
    same_records(contents, a, b, count - 1)
    earlier_records(contents, a, count - 1)
    earlier_records(contents, b, count - 1)
  }
}

proof fn none_is_missed(contents: [u8], found: [[u8]], written: [[u8]]) {
  require starts_with_records(contents, found), starts_with_records(contents, written)
  claim found[..min(found.size, written.size)] == written[..min(found.size, written.size)]
  claim if found.size < written.size {
    contents[file_of(found).size..].starts_with(framed(found.size, written[found.size]))
  }

  same_records(contents, found, written, min(found.size, written.size))
  earlier_records(contents, written, min(found.size, written.size))
}

proof fn none_is_added(contents: [u8], found: [[u8]], written: [[u8]]) {
  require starts_with_records(contents, found), has_only_records(contents, written)
  claim found.size <= written.size

  none_is_missed(contents, written, found)
}
