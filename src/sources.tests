const rates_csv = "postal,trade,premium\n1010,baker,120.50\n1010,\"smith, black\",\n"

fn rates() -> Source {
  terms = Terms {
    lookups: [["postal", "trade"], ["premium"]],
    numbers: ["premium"],
    filterable: ["trade"],
    batch_size: 2,
    charge: 0.25,
  }

  read_csv("rates", rates_csv, terms).0
}

test "a table is read with its terms" {
  expect rates().lookups == [[0, 1], [2]]
  expect rates().columns[1] == Column { name: "trade", kind: :text, is_filterable: true }
  expect rates().columns[2] == Column { name: "premium", kind: :number, is_filterable: false }

  (plain, rows) = read_csv("plain", rates_csv, Terms {})
  expect plain.lookups == [[]]
  expect rows == [["1010", "baker", "120.50"], ["1010", "smith, black", ""]]
}

test "a table that doesn't fit its terms is refused" {
  expect read_csv("t", rates_csv, Terms { lookups: [["zip"]] }) fails :invalid(
    "there's no column \"zip\""
  )
  expect read_csv("t", rates_csv, Terms { numbers: ["trade"] }) fails :invalid(
    "line 2: trade \"baker\" isn't a number"
  )
  expect read_csv("t", each("", "a,\n", "a,a\n", "a,b\n1\n", "a\n\"1\n"), Terms {}) fails :invalid(
    _
  )
}

test "a request needs every input, and a batch that isn't too large" {
  one = Request { lookup: 0, keys: [["1010", "baker"]], filters: [] }
  expect rates().accepts(one)
  expect rates().accepts(Request { ..one, keys: [["1", "a"], ["2", "b"]] })
  expect not rates().accepts(Request { ..one, keys: [["1", "a"], ["2", "b"], ["3", "c"]] })
  expect not rates().accepts(Request { ..one, keys: [["1010"]] })
  expect not rates().accepts(Request { ..one, keys: [] })
  expect not rates().accepts(Request { ..one, lookup: 2 })
}

test "a row with a blank input has no key" {
  expect rates().key(["1010", "baker", "120.50"], [2, 0]) == some(["120.5", "1010"])
  expect rates().key(["1010", "", "120.50"], [0, 1]) is none
}
