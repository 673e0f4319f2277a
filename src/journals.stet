// A query's journal: how it started, then each reply, and at last a record that it's finished.
import io
import json { Json }
import ./problems { Problem }
import ./records
import ./replies { Replies, Reply }
import ./sources { Name, Source }

pub data Edition { source: Source, edition: Text }

// The order is saved so that a later release, which might choose another, asks for nothing new.
// It leaves out the left joins, which always follow as they're listed.
pub type Start {
  pub readonly query: Text,
  pub readonly editions: List<Edition>,
  pub readonly order: List<Size>,
}
  // allow(slow-guard): a query has few sources
  claim every at in 0..@editions.size {
    every other in 0..at { @editions[other].source.name != @editions[at].source.name }
  }

Start is Json

pub fn Start.new(take query: Text, take editions: List<Edition>, take order: List<Size>) -> Start {
  proved require editions.all_distinct(edition => edition.source.name)

  Start { query, editions, order }
}

pub fn Start.sources(self) -> List<Source> { @editions.map(edition => edition.source) }

pub spec fn Start.has_source(self, source: Source) -> Bool {
  any edition in @editions { edition.source == source }
}

pub fn Start.lists(self, name: Name) -> Bool {
  @editions.any(edition => edition.source.name == name)
}

type Entry = start(Start) | reply(Reply) | finish
Entry is Json { is_saved = true }

pub type History {
  pub readonly start: Start,
  pub readonly replies: Replies,
  pub readonly is_finished: Bool,
}
  claim every reply in @replies.all { @start.lists(reply.source) }

spec fn means(payload: [u8], entry: Entry) -> Bool {
  is_utf8(json.unmarked(payload)) and json.means_as_saved(json.unmarked(payload), entry)
}

// The records have just this history: its start, each reply in turn, and its finish if it has one.
pub spec fn describes(payloads: [[u8]], history: History) -> Bool {
  payloads.size == 1 + history.replies.all.size + Int(history.is_finished)
    and means(payloads[0], :start(history.start))
    and (every at, reply in history.replies.all { means(payloads[at + 1], :reply(reply)) })
    and (not history.is_finished or means(payloads[payloads.size - 1], :finish))
}

// The file is what writing this history leaves, even if the next write was cut short.
pub spec fn holds_history(contents: [u8], payloads: [[u8]], history: History) -> Bool {
  records.has_only_records(contents, payloads) and describes(payloads, history)
}

pub spec fn is_same(found: History, written: History) -> Bool {
  found.start == written.start
    and found.replies.all == written.replies.all
    and found.is_finished == written.is_finished
}

pub fn damage(file: Str) -> Problem { :damaged("{file} is damaged") }

fn decode(payload: [u8]) -> Entry? {
  claim if result is some(entry) { means(payload, entry) }
  claim every entry: Entry {
    if means(payload, entry) { result == entry }
  }

  json.decode_saved<Entry>(payload) catch _ { return none }
}

// Returns none if the records aren't those of a query.
fn replay(payloads: [[u8]]) -> History? {
  claim if result is some(history) { describes(payloads, history) }
  claim every written: History {
    if describes(payloads, written) { result is some(history) and is_same(history, written) }
  }

  :start(start) = try decode(try payloads.first()) else return none
  var history = History { start, replies: Replies(), is_finished: false }
  for at in 1..payloads.size {
    invariant describes(payloads[..at], history)
    invariant every written: History {
      if describes(payloads, written) {
        history.start == written.start
          and history.replies.all.size <= written.replies.all.size
          and history.replies.all == written.replies.all[..history.replies.all.size]
          and history.is_finished == (written.is_finished and at == payloads.size)
      }
    }

    if history.is_finished { return none }
    match try decode(payloads[at]) {
      :reply(reply) if history.start.lists(reply.source) => history.replies.add(reply)
      :finish => history.is_finished = true
      :start(_) | :reply(_) => return none
    }
  }

  history
}

// `history` is none if the query never started, and `end` is where the last whole record ends.
data Found { history: History?, end: Size, payloads: ProofOnly<List<List<u8>>> }

fn find_history(contents: [u8], file: Str) -> Found {
  // Reading a journal gives back every reply that was written to it, and no other.
  claim every payloads: List<List<u8>>, written: History {
    if holds_history(contents, payloads, written) {
      succeeds and result.history is some(history) and is_same(history, written)
    }
  }

  claim if succeeds {
    result.end <= contents.size
      and contents[..result.end] == records.file_of(result.payloads)
      and records.are_lines(result.payloads)
      and if result.history is some(history) {
        describes(result.payloads, history)
      } else {
        result.payloads.is_empty()
      }
  }

  scanned = records.scan(contents) else fail damage(file)
  history = replay(scanned.payloads)
  if history is none and not scanned.payloads.is_empty() { fail damage(file) }
  Found { history, end: scanned.end, payloads: proof_only(scanned.payloads) }
}

// Reads a journal without changing it. Returns none if the query hasn't started, and fails with
// `busy` if it's still running after `wait`.
pub fn read(path: Path, wait: Duration) -> History? {
  claim never uses files except [files.read, io.File.lock, io.File.sync]
  claim every contents: List<u8>, payloads: List<List<u8>>, written: History {
    if io.holds(path.display(), contents) and holds_history(contents, payloads, written) {
      fails io.Error or (succeeds and result is some(history) and is_same(history, written))
    }
  }

  file = io.open(path)
  file.lock(wait, shared: true)
  file.sync()  // A killed run may not have synced its last reply, which is about to be reported.
  find_history(file.read_all(), file.name).history
}

// A journal's file, with what it held when it was opened and the payloads that it holds now.
type RecordFile {
  log: io.Appender,
  found: ProofOnly<List<u8>>,
  payloads: ProofOnly<List<List<u8>>>,
}

spec fn RecordFile.is_whole(self) -> Bool {
  @log.size - @log.added.size <= @found.size
    and @log.added.size <= @log.size
    and @log.contents(@found) == records.file_of(@payloads)
    and records.are_lines(@payloads)
}

fn RecordFile.append(edit self, number: Size, entry: Entry) {
  proved require @is_whole() and number == @payloads.size
  claim if succeeds { @is_whole() and @log.synced_size == @log.size }
  claim if succeeds {
    @payloads.size == number + 1
      and @payloads[..number] == old @payloads
      and means(@payloads[number], entry)
  }

  payload = json.encode(entry)
  @log.add(records.frame(number, payload))
  @log.sync()
  @payloads = proof_only(@payloads + [payload.bytes])
}

// While one is open, other runs of the same query wait.
pub type Journal { pub readonly history: History, file: RecordFile }

// The file holds the whole history and nothing else, and is synced. A failed write ends that.
pub spec fn Journal.is_saved(self) -> Bool {
  @file.is_whole()
    and @file.log.synced_size == @file.log.size
    and describes(@file.payloads, @history)
}

// Opens a query's journal. If the query hasn't started, it starts as `plan` says.
pub fn open<E>(path: Path, plan: fn() -> Start fails E) -> Journal {
  claim if succeeds { result.is_saved() }

  // A query that was killed goes on with every reply that it had journaled. Only a query that
  // hasn't started calls `plan`, which reads the sources.
  claim every contents: List<u8>, payloads: List<List<u8>>, written: History {
    if io.holds(path.display(), contents) and holds_history(contents, payloads, written) {
      fails io.Error or (succeeds and is_same(result.history, written))
    }
  } except [plan]

  var log = io.open_appender(path)
  contents = log.file.read_all()
  Found { history, end, payloads } = find_history(contents, log.file.name)
  log.cut_to(end)  // A crash may have left part of a record.

  // A killed run may not have synced its last reply, which is about to be relied on. And a power
  // cut mustn't mix what was cut off with the next record, which would look like damage.
  log.sync()
  var file = RecordFile { log, found: proof_only(contents), payloads }
  if take history is some(so_far) { return Journal { history: so_far, file } }

  start = plan()
  file.append(0, :start(start))
  Journal { history: History { start, replies: Replies(), is_finished: false }, file }
}

pub fn Journal.name(self) -> Str { @file.log.file.name }

// When this returns, the reply will outlast a kill or a power cut.
pub fn Journal.record(edit self, take reply: Reply) {
  require not @history.is_finished
  proved require @is_saved() and @history.start.lists(reply.source)
  claim @history.start == old @history.start
  claim if succeeds { @is_saved() }
  claim if succeeds {
    @history.replies.all == old @history.replies.all + [old reply]
  }

  claim if succeeds { io.Appender.sync returned _ }

  @file.append(@history.replies.all.size + 1, :reply(reply))
  @history.replies.add(reply)
}

pub fn Journal.finish(edit self) {
  proved require @is_saved()
  claim if succeeds { @is_saved() and @history.is_finished }
  claim @history.replies.all == old @history.replies.all

  if @history.is_finished { return }
  @file.append(@history.replies.all.size + 1, :finish)
  @history.is_finished = true
}

pub fn Journal.close(take self) -> History { take @history }
