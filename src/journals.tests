import system { FakeDisk }
import ./sources { Answer, Terms }
import ./values

with Fs, Disk, FileInfo, FileControl = FakeDisk.new()

fn start_of(query: Str) -> Start {
  source = sources.read_csv("towns", "town,postal", Terms { lookups: [["town"]], charge: 0.005 }).0
  Start { query, editions: [Edition { source, edition: "1" }], order: [0] }
}

fn opened(query: Str = "later") -> Journal { open("journal", () => start_of(query)) }

fn reply_for(town: values.Value) -> Reply {
  Reply {
    source: "towns",
    lookup: 0,
    answers: [Answer { key: [town], rows: [[town, "\n\u{1e}é"]] }],
  }
}

fn record_towns(towns: [values.Value]) {
  var journal = opened("first")
  for town in towns { journal.record(reply_for(town)) }
}

test "a journal is found as it was left, even after a power cut" {
  record_towns(["Alton", "Bree"])
  Disk.restart(each(0..4))
  var journal = opened()
  expect journal.history.start == start_of("first") and not journal.history.is_finished
  expect journal.history.replies.all == [reply_for("Alton"), reply_for("Bree")]
  expect journal.history.replies.rows("towns", 0, ["Bree"]) is some([["Bree", _]])
  expect not journal.history.replies.has("towns", 1, ["Bree"])
  expect not journal.history.replies.has("rates", 0, ["Bree"])

  journal.finish()
  journal.finish()
  _ = journal.close()
  expect opened().history.is_finished
}

test "a torn record is cut off before the next is added" {
  record_towns(["Alton", "Bree"])
  whole = io.read("journal")
  io.save("journal", whole[..whole.size - each(1, 30)])
  record_towns(["Cobb"])
  expect opened().history.replies.all == [reply_for("Alton"), reply_for("Cobb")]
}

test "records that make no sense are refused, and left as they are" {
  start = json.encode(Entry.start(start_of("first")))
  finish = json.encode(Entry.finish)
  stranger = json.encode(Entry.reply(Reply { ..reply_for("Alton"), source: "rates" }))
  editions = start_of("first").editions
  other = Edition { source: Source { ..editions[0].source, name: "other" }, edition: "2" }
  two_sources = json.encode(Entry.start(Start("first", editions + [other], [0])))
  cases: List<List<Text>> = [
    [finish],
    [start, start],
    [start, finish, finish],
    [start, "[]"],
    [start, stranger],
    [two_sources.replace("other", "towns")],
  ]

  for payloads in cases {
    contents = List.filled_by(payloads.size, at => records.frame(at, payloads[at])).join("")
    io.save("journal", contents)
    expect opened() fails Problem.damaged("journal is damaged")
    expect io.read_text("journal") == contents
  }
}

test "a power cut doesn't mix a new start with a torn one" {
  var torn = copy records.frame(0, "x".repeat(each(600, 3000))).bytes
  for at in 0..512 { torn[at] = 0 }
  io.save("journal", torn)

  Disk.power_loss_after = each(0..6)
  _ = opened("y".repeat(each(1, 1000))).close() catch io.Error(_) {}
  Disk.restart(each(0..20))
  expect opened().history.replies.all.is_empty()
}
