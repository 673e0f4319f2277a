// The tables and queries that the scenarios on several subjects share.
import server/scenarios { CommandResult, run_command }
import ../main { Sample }

const quote_clients = Sample {
  name: "clients",
  terms: "--lookup broker --lookup name --filter trade",
  csv: """
    name,broker,town,trade
    Ann,b1,Alton,baker
    Bob,b1,Alton,baker
    Cy,b1,Bree,smith
    Di,b1,Cobb,baker
    Ed,b1,Alton,
    Flo,b2,Bree,baker
    """,
}

const quote_towns = Sample {
  name: "towns",
  terms: "--lookup town --batch 10 --charge 0.005",
  csv: "town,postal\nAlton,0101\nBree,0202\nCobb,0303\n",
}

pub const quote_rates = Sample {
  name: "rates",
  terms: "--lookup postal,trade --batch 2 --charge 0.25 --number premium",
  csv: """
    postal,trade,insurer,premium
    0101,baker,Acme,120.50
    0101,baker,Zenith,99
    0202,smith,Acme,1000
    0202,baker,Zenith,80
    """,
}

pub const quote_tables: List<Sample> = [quote_clients, quote_towns, quote_rates]
pub const add_rates = quote_rates.add_command()

pub const quotes = """
  select c.name, r.insurer, r.premium from rates r, towns t, clients c
  where r.postal = t.postal and r.trade = c.trade and t.town = c.town and c.broker = 'b1'
  """

pub const quote_rows = """
  name,insurer,premium
  Ann,Acme,120.50
  Ann,Zenith,99
  Bob,Acme,120.50
  Bob,Zenith,99
  Cy,Acme,1000

  """

pub const quote_calls: List<Text> = [
  "calling clients by broker: ('b1')",
  "calling towns by town: ('Alton') ('Bree') ('Cobb')",
  "calling rates by postal and trade: ('0101', 'baker') ('0202', 'smith')",
  "calling rates by postal and trade: ('0303', 'baker')",
]

pub const quote_bill = """
  source   calls  keys  rows  charge
  rates        2     3     3    0.50
  towns        1     3     3   0.005
  clients      1     1     5    0.00
  total                        0.505

  """

pub fn run_quotes() -> CommandResult { run_command("s run q - --trace", input: quotes) }

pub const unanswerable =
  "select * from rates r, clients c, towns t where r.trade = c.trade and t.town = 'Bree'"

pub const missing_inputs = """
  no ordering of the query's sources works
    to call r by postal and trade: nothing supplies r.postal
    to call r by postal and trade: r.trade could only come from c.trade, whose source can't be called either
    to call c by broker: nothing supplies c.broker
    to call c by name: nothing supplies c.name
  """

pub const home_rate_terms = "--lookup postal --lookup region --charge 1 --number premium"

// Six of the clients have a home, and each has a rate.
pub fn homeowners() -> List<Sample> {
  var clients = "name,broker,trade,postal\n", homes = "name,left_of,right_of\n"
  for n in 0..233 {
    clients += "c{n},b{n % 3},j{n % 2},p{n}\n"
    homes += "c{n * 40},c{(n * 40 + 2) % 233},c{(n * 40 + 4) % 233}\n"
  }

  rates = "postal,region,premium\n" + List.filled_by(234, n => "p{n},n,{100 + n}\n").join("")
  [
    Sample { name: "clients", csv: clients },
    Sample { name: "homes", csv: homes, terms: "--lookup name --charge 0.01" },
    Sample { name: "rates", csv: rates, terms: home_rate_terms },
  ]
}

// The release that kept no counts wrote this table, and this journal of a query that has made one
// of its two calls.
pub const uncounted_table = """
  cGxhbm5lciBzb3VyY2UgMQqBbCiiAq+ZeaBhYkVBbHRvbkQwMTAxYUVBbHRvbmFiREJyZWVEMDIwMmFEQnJlZYMX
  MlNSSnCF3zCdNo+QMr2740V0b3ducwGiA98wUDvw4ER0b3duwNjzAEZwb3N0YWzA2PMAYUEAGRAnAmGhBa1C10b5
  rEO0/PoRYUVBbHRvblggrJ63Kt0+ALj/DzjmS+Qk97FLsncQ9dGCF+h+4mT/gqNhREJyZWUYLwAAAAAAAABA/nsH
  SLNvVQ031c0e3ETUd09dW/tBjX0TsKnvK2ZgXas=
  """

pub const earlier_records: List<Text> = [
  `77d9dfcb 0 {"start":{"query":"select postal from towns where town in ('Alton', 'Bree')",`
    + `"editions":[{"source":{"name":"towns","columns":[{"name":"town","kind":"text",`
    + `"is_filterable":false},{"name":"postal","kind":"text","is_filterable":false}],`
    + `"lookups":[[0]],"batch_size":1,"charge":1.0000},`
    + `"edition":"fe7b0748b36f550d37d5cd1edc44d4774f5d5bfb418d7d13b0a9ef2b66605dab"}],"order":[0]}}`,
  `e8ed5401 1 {"reply":{"source":"towns","lookup":0,`
    + `"answers":[{"key":["Alton"],"rows":[["Alton","0101"]]}]}}`,
]
