// A query's journal: how it started, then each reply, and at last a record that it's finished.
import io
import json { Json }
import ./problems { Problem }
import ./records
import ./replies { Replies, Reply }
import ./sources { Source }

pub data Edition { source: Source, edition: Text }

// The order is saved so that a later release, which might choose another, asks for nothing new.
pub data Start { query: Text, editions: List<Edition>, order: List<Size> }

pub fn Start.sources(self) -> List<Source> { @editions.map(edition => edition.source) }

type Entry = start(Start) | reply(Reply) | finish
Entry is Json { is_saved = true }

pub data History { start: Start, replies: Replies, is_finished: Bool }

pub fn damage(file: Str) -> Problem { :damaged("{file} is damaged") }

// Returns the history, or none if the query never started, and the end of the last whole record.
fn read_history(file: io.File) -> (History?, Size) {
  contents = file.read_all()
  scanned = records.scan(contents) else fail damage(file.name)
  var history: History? = none
  for payload in scanned.payloads {
    entry = json.decode_saved<Entry>(payload) catch _ { fail damage(file.name) }
    edit so_far = history else {
      :start(start) = entry else fail damage(file.name)
      history = History { start, replies: Replies(), is_finished: false }
      continue
    }

    if so_far.is_finished { fail damage(file.name) }
    match take entry {
      :start(_) => fail damage(file.name)
      :reply(reply) => so_far.replies.add(reply)
      :finish => so_far.is_finished = true
    }
  }

  (history, scanned.end)
}

// Reads a journal without changing it. Returns none if the query hasn't started, and fails with
// `busy` if it's still running after `wait`.
pub fn read(path: Path, wait: Duration) -> History? {
  file = io.open(path)
  file.lock(wait, shared: true)
  file.sync()  // A killed run may not have synced its last reply, which is about to be reported.
  read_history(file).0
}

// While one is open, other runs of the same query wait.
pub type Journal { pub readonly history: History, log: io.Appender }

fn append(edit log: io.Appender, number: Size, entry: Entry) {
  claim if succeeds { log.synced_size == log.size }

  log.add(records.frame(number, json.encode(entry)))
  log.sync()
}

// Opens a query's journal. If the query hasn't started, it starts as `plan` says.
pub fn open<E>(path: Path, plan: fn() -> Start fails E) -> Journal {
  var log = io.open_appender(path)
  (found, end) = read_history(log.file)
  log.cut_to(end)  // A crash may have left part of a record.
  if take found is some(history) {
    log.sync()  // A killed run may not have synced its last reply, which is about to be relied on.
    return Journal { history, log }
  }

  start = plan()
  append(edit log, 0, :start(start))
  Journal { history: History { start, replies: Replies(), is_finished: false }, log }
}

pub fn Journal.name(self) -> Str { @log.file.name }

// When this returns, the reply will outlast a kill or a power cut.
pub fn Journal.record(edit self, take reply: Reply) {
  require not @history.is_finished
  claim if succeeds {
    @history.replies.all == old @history.replies.all + [old reply]
  }

  claim if succeeds { io.Appender.sync returned _ }

  append(edit @log, @history.replies.all.size + 1, :reply(reply))
  @history.replies.add(reply)
}

pub fn Journal.finish(edit self) {
  if @history.is_finished { return }
  append(edit @log, @history.replies.all.size + 1, :finish)
  @history.is_finished = true
}

pub fn Journal.close(take self) -> History { take @history }
