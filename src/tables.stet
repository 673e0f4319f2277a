// A source's file, which is written once and then answers calls.
//
// After a signature, it has all of the rows once for each lookup, sorted by that lookup's key and
// cut into blocks, so that a call reads only the blocks with its keys. Then come the counts and
// their SHA-256, the index, the index's offset and its SHA-256. The index has each block's SHA-256,
// so that last one stands for the whole table.
//
// An earlier release wrote no counts. They're kept out of the index so that a table has the same
// edition with or without them, since a query only goes on with the edition that it started with.
import bytes { Bytes }
import codec
import io
import sha256
import ./counts { Counts }
import ./problems { Problem }
import ./sources { Answer, Key, Lookup, Request, Source }
import ./values { Row }

const signature = "planner source 1\n"
const block_bytes = 4096  // Only a block with a single key has more cells than fit in this.
const digest_bytes = 32
const trailer_bytes = 8 + digest_bytes

type Digest = [u8; 32]

data Extent { first_key: Key, last_key: Key, at: Size, size: Size, digest: Digest }

data Block { answers: List<Answer> }
Block is Bytes { is_saved = true }

data Index { source: Source, row_count: Size, extents_by_lookup: List<List<Extent>> }
  where extents_by_lookup.size == source.lookups.size

Index is Bytes { is_saved = true }

pub type Table {
  pub readonly source: Source,
  pub readonly row_count: Size,
  pub readonly counts: Counts?,
  pub readonly edition: Text,  // changes if the source's rows or terms do
  extents_by_lookup: List<List<Extent>>,
  file: io.File,
}

// Adds one lookup's blocks to the file, and returns where they are.
fn add_blocks(edit file: List<u8>, source: Source, rows: [Row], lookup: Lookup) -> List<Extent> {
  var keyed = List<(Key, Size)>()
  for at, row in rows {
    // No request can name a row with a blank input, so this lookup leaves it out.
    if source.key(row, lookup) is some(key) { keyed.push((key, at)) }
  }

  keyed.sort()
  var extents = List<Extent>(), block = Block { answers: [] }, size = 0
  for group in keyed.chunks_by(entry => entry.0) {
    answer = Answer { key: group[0].0, rows: group.map(entry => rows[entry.1]) }
    answer_size = answer.rows.sum(row => row.sum(cell => cell.size + 1))
    if size + answer_size > block_bytes and not block.answers.is_empty() {
      extents.push(add_block(edit file, block))
      block.answers.clear()
      size = 0
    }

    block.answers.push(answer)
    size += answer_size
  }

  if not block.answers.is_empty() { extents.push(add_block(edit file, block)) }
  extents
}

fn add_block(edit file: List<u8>, block: Block) -> Extent {
  at = file.size
  encoded = bytes.encode(block)
  file.extend(encoded)
  digest = sha256.sha256(encoded)
  (first_key, last_key) = (block.answers[0].key, block.answers[block.answers.size - 1].key)
  Extent { first_key, last_key, at, size: encoded.size, digest }
}

// Returns the contents of a source's file.
pub fn encode(source: Source, rows: [Row]) -> List<u8> {
  var file = copy signature.bytes
  extents_by_lookup = source.lookups.map(lookup => add_blocks(edit file, source, rows, lookup))
  counted = bytes.encode(counts.count(source, rows))
  file.extend(counted)
  file.extend(sha256.sha256(counted))

  index_at = file.size
  index = bytes.encode(Index { source, row_count: rows.size, extents_by_lookup })
  file.extend(index)
  file.put_be64(u64(index_at))
  file.extend(sha256.sha256(index))
  file
}

fn damage(file: io.File) -> Problem { :damaged("{file.name} is damaged") }

fn read_checked(file: io.File, at: Size, size: Size, digest: [u8]) -> List<u8> {
  contents = file.read_exact(at, size) else fail damage(file)
  if sha256.sha256(contents)[..] != digest { fail damage(file) }
  contents
}

// The counts are whatever lies between the last block and the index.
fn read_counts(file: io.File, index: Index, index_at: Size) -> Counts? {
  last_blocks = index.extents_by_lookup.filter_map(extents => extents.last())
  at = last_blocks.map(extent => extent.at + extent.size).max() else signature.size
  if at == index_at { return none }

  size = Size.of(index_at - digest_bytes - at) else fail damage(file)
  digest = file.read_exact(at + size, digest_bytes) else fail damage(file)
  found = bytes.try_decode<Counts>(read_checked(file, at, size, digest)) else fail damage(file)
  if found.columns.size != index.source.columns.size { fail damage(file) }
  found
}

// The table goes on reading the same edition, even if its name is then given to another.
pub fn open(path: Path) -> Table {
  file = io.open(path)
  trailer_at = Size.of(file.size() - trailer_bytes) else fail damage(file)
  start = file.read_exact(0, signature.size) else fail damage(file)
  trailer = file.read_exact(trailer_at, trailer_bytes) else fail damage(file)
  offset = trailer.be64(0) else panic("the whole trailer was read")
  index_at = Size.of(offset) else fail damage(file)
  if start != signature.bytes or index_at > trailer_at { fail damage(file) }

  encoded = read_checked(file, index_at, trailer_at - index_at, trailer[8..])
  index = bytes.try_decode<Index>(encoded) else fail damage(file)
  counted = read_counts(file, index, index_at)
  Index { source, row_count, extents_by_lookup } = take index
  edition = codec.hex(trailer[8..])
  Table { source, row_count, counts: counted, edition, extents_by_lookup, file }
}

fn Table.read_block(self, extent: Extent) -> Block {
  encoded = read_checked(@file, extent.at, extent.size, extent.digest)
  bytes.try_decode<Block>(encoded) else fail damage(@file)
}

// Makes one call to the source. Every key gets an answer, even if that has no rows. It's quickest
// if the keys are sorted.
pub fn Table.call(self, request: Request) -> List<Answer> {
  proved require @source.accepts(request)
  require request.filters.all(filter => @source.can_apply(filter))
  claim if succeeds { result.size == request.keys.size }
  claim if succeeds {
    every at, key in request.keys { result[at].key == key }
  }

  extents = @extents_by_lookup[request.lookup]
  var answers = List<Answer>(), block = Block { answers: [] }, block_number = -1
  for key in request.keys {
    number = extents.partition_point(extent => extent.last_key < key)
    if number < extents.size and extents[number].first_key <= key and number != block_number {
      (block, block_number) = (@read_block(extents[number]), number)
    }

    rows = block.rows_for(key).filter(row => @source.passes(row, request.filters))
    answers.push(Answer { key, rows })
  }

  answers
}

fn Block.rows_for(self, key: Key) -> [Row] {
  at = @answers.partition_point(answer => answer.key < key)
  if at < @answers.size and @answers[at].key == key { @answers[at].rows } else { [] }
}
