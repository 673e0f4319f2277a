import system { FakeDisk }
import ./journals { Edition, Start }
import ./sources { Terms }
import ./values

with Fs, Disk, FileInfo, FileControl = FakeDisk.new()

// Opens the journal, fetches the towns, and returns the keys of all the calls that it then has.
fn calls_after(towns: [values.Value], batch_size: sources.BatchSize) -> List<Text> {
  terms = Terms { lookups: [["town"]], batch_size }
  (source, rows) = sources.read_csv("towns", "town,postal\na,1\nb,2\n", terms)
  io.save("towns", tables.encode(source, rows))
  var journal = journals.open("journal", () => Start("", [Edition { source, edition: "1" }], []))
  fetch(edit journal, tables.open("towns"), 0, towns.map(town => Key.filled(1, town)), [], false)
  journal.history.replies.all.map(reply => reply.answers.map(answer => answer.key[0]).join(""))
}

test "keys are sent in full batches, and each is sent once" {
  expect calls_after(["a", "a", "b", "c", "a", "d", "e", "b"], 2) == ["ab", "cd", "e"]
}

test "a journaled key isn't sent again, even if it had no rows" {
  expect calls_after([], 3).is_empty()
  expect calls_after(["a", "x"], 3) == ["ax"]
  expect calls_after(["x", "b", "a"], 3) == ["ax", "b"]
  expect calls_after(["a", "b", "x"], 3) == ["ax", "b"]
}
