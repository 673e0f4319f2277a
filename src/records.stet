// The framing of a journal's records, which tells a write that was cut short from damage.
//
// A record is the byte 1E, a checksum of the rest, the record's number and a line of JSON. JSON
// can't hold that byte or a line break, so the records after a damaged one can still be found.
import crc

const mark: u8 = 0x1e

fn checksum(body: [u8]) -> Text { crc.crc32c(0, body).hex(8) }

pub fn frame(number: Size, payload: Str) -> Text {
  require not payload.has('\n') and not payload.has(mark)

  body = "{number} {payload}"
  "{Char(mark)}{checksum(body)} {body}\n"
}

type Record { number: Int, payload: [u8], size: Size }

// Reads the record at the start of `rest`, if that's whole.
fn read_record(rest: [u8]) -> Record? {
  line = rest[..try rest.find('\n')]
  (sum, some(body)) = (try line.strip_prefix([mark])).cut(' ') else return none
  (number, some(payload)) = body.cut(' ') else return none
  if sum != checksum(body).bytes { return none }
  Record { number: try number.to_int(), payload, size: line.size + 1 }
}

// `end` is where the last whole record ends.
pub data Scanned { payloads: List<[u8]>, end: Size }

// Returns none if the journal is damaged. Each record is synced before the next is written, so a
// crash can only tear the last. Dropping any other would have its reply requested again.
pub fn scan(contents: [u8]) -> Scanned? {
  var payloads = List<[u8]>(), end: Size = 0
  while read_record(contents[end..]) is some(record) and record.number == payloads.size {
    payloads.push(record.payload)
    end += record.size
  }

  for at in end..contents.size {
    if contents[at] == mark and read_record(contents[at..]) is not none { return none }
  }

  Scanned { payloads, end }
}
