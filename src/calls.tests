import system { FakeDisk }
import ./journals { Edition, Start }
import ./sources { Terms }
import ./values

with Fs, Disk, FileInfo, FileControl = FakeDisk.new()

// Opens the journal, fetches the towns, and returns the keys of all the calls that it then has.
fn calls_after(
  towns: [values.Value],
  batch_size: sources.BatchSize,
  limit: sources.Charge? = none,
) -> List<Text> {
  terms = Terms { lookups: [["town"]], batch_size, charge: 0.25 }
  (source, rows) = sources.read_csv("towns", "town,postal\na,1\nb,2\n", terms)
  io.save("towns", tables.encode(source, rows))
  var journal = journals.open("journal", () => Start("", [Edition { source, edition: "1" }], []))
  var budget = Budget(limit, journal.history)
  keys = towns.map(town => Key.filled(1, town))
  fetch(edit journal, edit budget, tables.open("towns"), 0, keys, [], false)
  journal.history.replies.all.map(reply => reply.answers.map(answer => answer.key[0]).join(""))
}

test "keys are sent in full batches, and each is sent once" {
  expect calls_after(["a", "a", "b", "c", "a", "d", "e", "b"], 2) == ["ab", "cd", "e"]
}

test "a journaled key isn't sent again, even if it had no rows" {
  expect calls_after([], 3).is_empty()
  expect calls_after(["a", "x"], 3) == ["ax"]
  expect calls_after(["x", "b", "a"], 3) == ["ax", "b"]
  expect calls_after(["a", "b", "x"], 3) == ["ax", "b"]
}

test "a limit may be reached but not passed, and counts the calls that are already journaled" {
  towns: List<values.Value> = ["a", "b", "c", "d", "e"]
  expect calls_after(towns, 2, limit: 0.2499).is_empty()
  expect calls_after(towns, 2, limit: 0.25) == ["ab"]
  expect calls_after(towns, 2, limit: 0.25) == ["ab"]
  expect calls_after(towns, 2, limit: 0.7499) == ["ab", "cd"]
  expect calls_after(towns, 2, limit: 0) == ["ab", "cd"]
  expect calls_after(towns, 2) == ["ab", "cd", "e"]
}
