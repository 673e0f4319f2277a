// The framing of a journal's records, which tells a write that was cut short from damage.
//
// A record is the byte 1E, a checksum of the rest, the record's number and a line of JSON. JSON
// can't hold that byte, a line break or a zero, so even a damaged file shows where records were.
part proofs/records

import codec
import crc

const mark: u8 = 0x1e

pub spec fn framed(number: Int, payload: [u8]) -> [u8] {
  body = signed_decimal(number) + [' '] + payload
  [mark] + checksum_of(body) + [' '] + body + ['\n']
}

spec fn checksum_of(body: [u8]) -> [u8] {
  opaque

  claim result.size == 8 and every byte in result { byte is '0'..='9' | 'a'..='f' } by {
    codec.hex_digits_match_bytes(big_endian_bytes(crc.crc32c_of(0, body), 4))
  }

  codec.hex_of(big_endian_bytes(crc.crc32c_of(0, body), 4))
}

// What a file holds once these payloads have been written to it in turn.
pub spec fn file_of(payloads: [[u8]]) -> [u8] {
  last = payloads.last() else return []
  file_of(payloads[..payloads.size - 1]) + framed(payloads.size - 1, last)
}

pub spec fn are_lines(payloads: [[u8]]) -> Bool {
  every payload in payloads { not payload.has('\n') }
}

spec fn starts_with_record(rest: [u8]) -> Bool {
  any number: Size, payload: List<u8> {
    rest.starts_with(framed(number, payload)) and not payload.has('\n')
  }
}

pub spec fn starts_with_records(contents: [u8], payloads: [[u8]]) -> Bool {
  are_lines(payloads) and contents.starts_with(file_of(payloads))
}

spec fn is_unfinished(rest: [u8]) -> Bool {
  not rest.has('\n') and every at in 1..rest.size { rest[at] != mark }
}

// The file has these records, and after them at most one that was never finished.
pub spec fn has_only_records(contents: [u8], payloads: [[u8]]) -> Bool {
  starts_with_records(contents, payloads) and is_unfinished(contents[file_of(payloads).size..])
}

fn checksum(body: [u8]) -> Text {
  claim result.bytes == checksum_of(body)

  codec.hex(crc.crc32c(0, body).be_bytes())
}

pub fn frame(number: Size, payload: Str) -> Text {
  require not payload.has('\n') and not payload.has(mark)
  claim result.bytes == framed(number, payload)

  body = "{number} {payload}"
  "{Char(mark)}{checksum(body)} {body}\n"
}

type Record { number: Int, payload: [u8], size: Size }

// Reads the record at the start of `rest`, if that's whole.
fn read_record(rest: [u8]) -> Record? {
  claim if result is some(record) {
    rest.starts_with(framed(record.number, record.payload))
      and record.size == framed(record.number, record.payload).size
      and not record.payload.has('\n')
  }

  claim every number: Size, payload: List<u8> {
    if rest.starts_with(framed(number, payload)) and not payload.has('\n') {
      result is some(record) and record.number == number and record.payload == payload
    }
  }

  line = rest[..try rest.find('\n')]
  (sum, some(body)) = (try line.strip_prefix([mark])).cut(' ') else return none
  (digits, some(payload)) = body.cut(' ') else return none
  number = try digits.to_int()
  if sum != checksum(body).bytes or digits != "{number}".bytes { return none }
  Record { number, payload, size: line.size + 1 }
}

// A kill leaves the start of one record. A power cut may also leave zeros for any part of it.
fn could_be_torn(rest: [u8]) -> Bool {
  if rest.is_empty() { return true }
  if rest[1..].has(mark) { return false }
  line_end = rest.find('\n') else return true
  line_end == rest.size - 1 and rest.has(0) and read_record(rest) is none
}

// `end` is where the last whole record ends.
pub data Scanned { payloads: List<[u8]>, end: Size }

// Returns none if the journal is damaged. Each record is synced before the next is written, so a
// crash can only tear the last. Dropping any other would have its reply requested again.
pub fn scan(contents: [u8]) -> Scanned? {
  // It makes up no record.
  claim if result is some(scanned) {
    scanned.end <= contents.size
      and contents[..scanned.end] == file_of(scanned.payloads)
      and are_lines(scanned.payloads)
  }

  // What it leaves out has no whole record anywhere in it.
  claim if result is some(scanned) {
    every at in scanned.end..contents.size { not starts_with_record(contents[at..]) }
  }

  // It never leaves out a record that something was written after, since that one had been synced.
  claim if result is some(scanned) {
    every at in scanned.end + 1..contents.size { contents[at] != mark and contents[at - 1] != '\n' }
  }

  // Nor one that reached the disk in full, as it did if it has its end and no zeros.
  claim if result is some(scanned) and contents.last() == '\n' {
    scanned.end == contents.size or contents[scanned.end..].has(0)
  }

  // Whatever follows the records that were written, it loses none of them.
  claim every written: List<List<u8>> {
    if starts_with_records(contents, written) and result is some(scanned) {
      written.size <= scanned.payloads.size and scanned.payloads[..written.size] == written
    }
  }

  // If that's only part of a record, it gives back just those, and reports no damage.
  claim every written: List<List<u8>> {
    if has_only_records(contents, written) {
      result is some(scanned) and scanned.payloads == written
    }
  }

  var payloads = List<[u8]>(), end: Size = 0
  while read_record(contents[end..]) is some(record) and record.number == payloads.size {
    invariant end <= contents.size and contents[..end] == file_of(payloads) and are_lines(payloads)

    payloads.push(record.payload)
    end += record.size
  }

  prove every written: List<List<u8>> {
    if starts_with_records(contents, written) {
      written.size <= payloads.size and payloads[..written.size] == written
    }
  } by {
    none_is_missed(contents, payloads, written)
  }

  prove every written: List<List<u8>> {
    if has_only_records(contents, written) { payloads == written }
  } by {
    none_is_added(contents, payloads, written)
  }

  if not could_be_torn(contents[end..]) { return none }
  Scanned { payloads, end }
}

// So a write that's cut short at any byte leaves the file with just its earlier records.
pub proof fn cut_short(written: [[u8]], next: [u8], size: Int) {
  require are_lines(written + [next]), not next.has(mark)
  require 0 <= size < framed(written.size, next).size
  claim has_only_records(file_of(written) + framed(written.size, next)[..size], written)
}
