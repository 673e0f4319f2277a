import system { FakeDisk }
import ./counts { ColumnCounts }
import ./sources { Filter, Terms }

with Fs, Disk, FileInfo, FileControl = FakeDisk.new()

fn encoded(csv: Str) -> List<u8> {
  terms = Terms {
    lookups: [["postal"], ["premium"], []],
    numbers: ["premium"],
    filterable: ["premium"],
    batch_size: 5000,
  }

  (source, rows) = sources.read_csv("rates", "postal,premium\n{csv}", terms)
  encode(source, rows)
}

fn opened(contents: [u8]) -> Table {
  io.save("rates", contents)
  open("rates")
}

fn Table.rows_for(self, lookup: Size, keys: List<Key>, filters: List<Filter> = []) -> List<Text> {
  answers = @call(Request { lookup, keys, filters })
  answers.map(answer => answer.rows.map(row => row.join(":")).join(" "))
}

const small = "b,2.0\na,1\nb,3\n,2\n"

test "each lookup finds its rows, and a key with none gets an empty answer" {
  rates = opened(encoded(small))
  expect rates.row_count == 4
  expect rates.rows_for(0, [["b"], ["A"], ["a"], ["z"]]) == ["b:2.0 b:3", "", "a:1", ""]
  expect rates.rows_for(1, [["2"]]) == ["b:2.0 :2"]
  expect rates.rows_for(2, [[]]) == ["b:2.0 a:1 b:3 :2"]
  expect opened(encoded("")).rows_for(2, [[]]) == [""]
}

test "a table has counts of its values, in which blanks and spellings don't count" {
  columns = [ColumnCounts { filled: 3, pairs: 4 + 1 }, ColumnCounts { filled: 4, pairs: 4 + 1 + 1 }]
  expect opened(encoded(small)).counts == Counts { rows: 4, columns }
  expect opened(encoded("")).counts?.rows == 0
}

test "the source applies the filters that it's sent" {
  filter = Filter { column: 1, condition: :compare(:less, "3") }
  expect opened(encoded(small)).rows_for(0, [["b"]], [filter]) == ["b:2.0"]
}

test "keys are found in every block, in any order" {
  var csv = "", keys = List<Key>(), expected = List<Text>()
  for n in 0..3000 {
    csv += "p{n * 2},{n}\np{n * 2},7\n"
    keys.push(["p{n}"])
    expected.push(if n % 2 == 0 { "p{n}:{n / 2} p{n}:7" } else { "" })
  }

  rates = opened(encoded(csv))
  expect rates.extents_by_lookup[0].size > 10
  expect rates.rows_for(0, keys) == expected
}

test "a key with many rows isn't read for the keys beside it" {
  var contents = encoded("a,1\n{"c,2\n".repeat(5000)}e,3\n")
  table = opened(contents)
  large = table.extents_by_lookup[0][1]
  contents[large.at] ^= 1

  rates = opened(contents)
  expect rates.rows_for(0, [["a"], ["b"], ["d"], ["e"]]) == ["a:1", "", "", "e:3"]
  expect rates.rows_for(0, [["c"]]) fails Problem.damaged(_)
}

test "the edition changes with the rows, and an open table keeps its own" {
  first = opened(encoded(small))
  expect opened(encoded(small)).edition == first.edition
  expect opened(encoded(small.replace("3", "4"))).edition != first.edition
  expect first.rows_for(0, [["b"]]) == ["b:2.0 b:3"]
}

fn read_everything(contents: [u8]) {
  rates = opened(contents)
  _ = (rates.rows_for(0, [["a"]]), rates.rows_for(1, [["1"]]), rates.rows_for(2, [[]]))
}

test "any changed byte or lost end is noticed" {
  whole = encoded(small)
  for at in 0..whole.size {
    var changed = copy whole
    changed[at] ^= 1
    expect read_everything(changed) fails Problem.damaged(_)
    expect read_everything(whole[..at]) fails Problem.damaged(_)
  }
}
