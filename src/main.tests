// These tests run the real main on a simulated machine.
import codec
import sim { Sim }
import tasks
import server/scenarios {
  CommandResult, check_all_or_nothing, check_concurrent, main_host, power_loss, read_file,
  read_file_bytes, run_command, start_command, write_file,
}

// The file NAME.csv, and the options that `add` is given for it.
data Sample { name: Text, csv: Text, terms: Text = "" }

fn Sample.add_command(self) -> Text { "s add {@name} {@name}.csv {@terms}" }

fn with_files(samples: [Sample], scene: fn()) {
  names = samples.map(sample => "{sample.name}.csv")
  files = List.filled_by(samples.size, at => (names[at][..], samples[at].csv.bytes))
  scenarios.run(main, autostart: false, files: files, scene)
}

// Also adds the files to the store s.
fn with_sources(samples: [Sample], scene: fn()) {
  with_files(samples, () => {
    for sample in samples { expect_silent(sample.add_command()) }
    scene()
  })
}

fn expect_silent(arguments: Str) { expect run_command(arguments) == CommandResult {} }

const quote_clients = Sample {
  name: "clients",
  terms: "--lookup broker --lookup name --filter trade",
  csv: """
    name,broker,town,trade
    Ann,b1,Alton,baker
    Bob,b1,Alton,baker
    Cy,b1,Bree,smith
    Di,b1,Cobb,baker
    Ed,b1,Alton,
    Flo,b2,Bree,baker
    """,
}

const quote_towns = Sample {
  name: "towns",
  terms: "--lookup town --batch 10 --charge 0.005",
  csv: "town,postal\nAlton,0101\nBree,0202\nCobb,0303\n",
}

const quote_rates = Sample {
  name: "rates",
  terms: "--lookup postal,trade --batch 2 --charge 0.25 --number premium",
  csv: """
    postal,trade,insurer,premium
    0101,baker,Acme,120.50
    0101,baker,Zenith,99
    0202,smith,Acme,1000
    0202,baker,Zenith,80
    """,
}

const quote_tables: List<Sample> = [quote_clients, quote_towns, quote_rates]
const add_rates = quote_rates.add_command()

fn refusal(exit_code: Int, message: Str) -> CommandResult {
  CommandResult { exit_code, stderr: "planner: {message}\n" }
}

test "sources are added, listed, replaced and removed" with scenarios {
  with_sources(quote_tables, () => {
    expect_silent("s remove towns")
    expect run_command("s sources").stdout == """
      clients: 6 rows
        columns: name, broker, town, trade (filter)
        lookups: by broker, or by name
        a call takes up to 1 key, and costs 0.00
      rates: 4 rows
        columns: postal, trade, insurer, premium (number)
        lookups: by postal and trade
        a call takes up to 2 keys, and costs 0.25

      """

    expect run_command(add_rates)
      == refusal(2, "there's already a source \"rates\". To replace it, add --replace")
    expect_silent("s add rates towns.csv --replace --lookup ''")
    expect run_command("s sources").stdout.contains("postal\n  lookups: with no input\n")
  })
}

test "a source with bad terms isn't added" with scenarios {
  with_files(quote_tables, () => {
    expect run_command("s add a x.csv") == refusal(2, "x.csv: no such file or folder")
    expect run_command("s add a towns.csv --lookup zip") == refusal(2, "there's no column \"zip\"")
    expect run_command("s remove a") == refusal(2, "there's no source \"a\"")
    for words in ["a --batch 0", "a --charge -1", "a --charge 0.00001", "../a", "1a", "''"] {
      expect run_command("s add {words} towns.csv").exit_code == 2
    }

    expect_silent("s sources")
  })
}

test "a disk that fails to read the CSV file isn't the user's mistake" with scenarios {
  with_files(quote_tables, () => {
    result = simulate(replay: "error(Fs.read, 1, failed(other))", () => run_command(add_rates))
    expect result == refusal(3, "rates.csv: the system reported an error")
  })
}

test "a store that's a file isn't a failing disk" with scenarios {
  with_files(quote_tables, () => {
    expect run_command("towns.csv add a rates.csv")
      == refusal(2, "towns.csv/sources: it isn't a folder")
  })
}

test "whatever fails, a new source is there whole or not at all" with scenarios {
  with_files(quote_tables, () => check_all_or_nothing(add_rates, reads: ["s sources"]))
}

test "whatever fails, a replaced source is the old one or the new one" with scenarios {
  with_files(quote_tables, () => {
    expect_silent(add_rates)
    check_all_or_nothing("s add rates towns.csv --replace", reads: ["s sources"])
  })
}

table Concurrent | arguments: Str {
  add_one        | "s add a towns.csv"
  add_other      | "s add a rates.csv"
  replace        | "s add towns rates.csv --replace"
  remove         | "s remove towns"
  list           | "s sources"
}

test "two commands at once act as if one ran after the other" with scenarios {
  (first, second) = (each(Concurrent.all), each(Concurrent.all))
  with_files(quote_tables, () => {
    expect_silent("s add towns towns.csv")
    check_concurrent(first.arguments, second.arguments, reads: ["s sources"])
  })
}

const quotes = """
  select c.name, r.insurer, r.premium from rates r, towns t, clients c
  where r.postal = t.postal and r.trade = c.trade and t.town = c.town and c.broker = 'b1'
  """

test "a plan says where each input comes from, and who applies each filter" with scenarios {
  with_sources(quote_tables, () => {
    query = "{quotes} and r.trade != 'it''s' and premium < 500.0 and insurer != name"
    expect run_command("s explain -", input: query).stdout == """
      1. clients c, by broker
         input: c.broker = 'b1'
         source filters: c.trade != 'it''s'
         a call takes up to 1 key, and costs 0.00
      2. towns t, by town
         input: t.town = c.town
         a call takes up to 10 keys, and costs 0.005
      3. rates r, by postal and trade
         input: r.postal = t.postal
         input: r.trade = c.trade
         planner filters: r.premium < 500
         planner filters: r.insurer != c.name
         a call takes up to 2 keys, and costs 0.25

      """
  })
}

test "a source that's mentioned twice is sent only the filters that both have" with scenarios {
  with_sources(quote_tables, () => {
    query = """
      select * from clients, clients b where clients.name in ('Ann', 'Cy') and b.town = clients.town
      and b.broker = clients.broker and b.trade < 'x' and clients.trade < 'x' and b.trade > 'c'
      """

    expect run_command("s explain -", input: query).stdout == """
      1. clients, by name
         input: clients.name in ('Ann', 'Cy')
         source filters: clients.trade < 'x'
         a call takes up to 1 key, and costs 0.00
      2. clients b, by broker
         input: b.broker = clients.broker
         source filters: b.trade < 'x'
         planner filters: b.trade > 'c'
         planner filters: b.town = clients.town
         a call takes up to 1 key, and costs 0.00

      """
  })
}

test "a plan shows inputs that are equated, and a list that's only a filter" with scenarios {
  with_sources(quote_tables, () => {
    query = "select * from rates where postal = trade and trade = 'x' and premium in (1.50, 2)"
    expect run_command("s explain -", input: query).stdout == """
      1. rates, by postal and trade
         input: rates.postal = 'x'
         input: rates.trade = rates.postal
         planner filters: rates.premium in (1.5, 2)
         planner filters: rates.postal = rates.trade
         a call takes up to 2 keys, and costs 0.25

      """
  })
}

test "a null test supplies no input, and isn't sent to a source" with scenarios {
  with_sources(quote_tables, () => {
    query = "select * from clients where broker is not null and trade is null"
    expect run_command("s explain -", input: query).exit_code == 1
    expect run_command("s explain -", input: "{query} and name = 'Ed'").stdout == """
      1. clients, by name
         input: clients.name = 'Ed'
         planner filters: clients.broker is not null
         planner filters: clients.trade is null
         a call takes up to 1 key, and costs 0.00

      """
  })
}

test "a quoted source's name can't be a path" with scenarios {
  with_sources(quote_tables, () => {
    expect run_command("s explain -", input: `select * from "../sources/rates"`)
      == refusal(2, `there's no source "../sources/rates"`)
  })
}

const unanswerable =
  "select * from rates r, clients c, towns t where r.trade = c.trade and t.town = 'Bree'"

const missing_inputs = """
  no ordering of the query's sources works
    to call r by postal and trade: nothing supplies r.postal
    to call r by postal and trade: r.trade could only come from c.trade, whose source can't be called either
    to call c by broker: nothing supplies c.broker
    to call c by name: nothing supplies c.name
  """

test "an unanswerable query names the inputs that nothing supplies" with scenarios {
  with_sources(quote_tables, () => {
    expect run_command("s explain -", input: unanswerable) == refusal(1, missing_inputs)
    expect run_command("s explain 'select * from zones'")
      == refusal(2, "there's no source \"zones\"")
  })
}

const quote_rows = """
  name,insurer,premium
  Ann,Acme,120.50
  Ann,Zenith,99
  Bob,Acme,120.50
  Bob,Zenith,99
  Cy,Acme,1000

  """

const quote_calls: List<Text> = [
  "calling clients by broker: ('b1')",
  "calling towns by town: ('Alton') ('Bree') ('Cobb')",
  "calling rates by postal and trade: ('0101', 'baker') ('0202', 'smith')",
  "calling rates by postal and trade: ('0303', 'baker')",
]

fn run_quotes() -> CommandResult { run_command("s run q - --trace", input: quotes) }

fn calls_in(result: CommandResult) -> List<Text> {
  result.stderr.lines().filter(line => line.starts_with("calling ")).map(line => copy line)
}

test "a query returns its rows, and asks for each key once" with scenarios {
  with_sources(quote_tables, () => {
    result = run_quotes()
    expect result.exit_code == 0 and result.stdout == quote_rows
    expect calls_in(result) == quote_calls
  })
}

const quote_bill = """
  source   calls  keys  rows  charge
  rates        2     3     3    0.50
  towns        1     3     3   0.005
  clients      1     1     5    0.00
  total                        0.505

  """

test "the bill has each call once, at the charge that held when it was made" with scenarios {
  with_sources(quote_tables, () => {
    expect run_command("s bill q") == refusal(2, "there's no query \"q\"")
    answered = CommandResult { stdout: quote_rows, stderr: quote_bill }
    expect run_command("s run q -", input: quotes) == answered
    expect_silent("{add_rates.replace("0.25", "7")} --replace")
    expect run_command("s run q") == answered
    expect run_command("s bill q") == CommandResult { stdout: quote_bill }
  })
}

test "the largest charge adds up exactly" with scenarios {
  with_sources(quote_tables, () => {
    expect_silent("{add_rates.replace("0.25", "922337203685477.5807")} --replace")
    expect run_quotes().stderr.ends_with(" 1844674407370955.1664\n")
  })
}

test "a finished query is answered from its journal, even without its sources" with scenarios {
  with_sources(quote_tables, () => {
    _ = run_quotes()
    expect_silent("s remove rates")
    for result in [run_quotes(), run_command("s run q --trace")] {
      expect result.stdout == quote_rows and calls_in(result).is_empty()
    }
  })
}

test "two mentions of a source share its replies" with scenarios {
  with_sources(quote_tables, () => {
    query = """
      select a.name, b.name as other from clients a join clients b on b.broker = a.broker
      where a.broker = 'b1' and a.trade = 'smith' and b.trade = 'baker' and b.town != 'Alton'
      """

    result = run_command("s run q - --trace", input: query)
    expect result.stdout == "name,other\nCy,Di\n"
    expect calls_in(result) == ["calling clients by broker: ('b1')"]
    expect run_command("s bill q").stdout.count("clients") == 1
  })
}

const shops_and_depots = """
  select name, a.premium as shop, b.premium as depot from clients c, towns t, rates a, rates b
  where t.town = c.town and a.postal = t.postal and a.trade = c.trade
  and b.postal = t.depot and b.trade = c.trade
  """

const smith_rates = "p499,smith,900\np500,smith,950\n"

// Nearly all of the clients and the rates are for bakers, and the rates need no input.
fn bakers() -> List<Sample> {
  var clients = "name,town,trade\n", rates = "postal,trade,premium\n"
  for n in 1..=500 {
    clients += "c{n},t{n},{if n < 499 { "baker" } else { "smith" }}\n"
    rates += "p{n},baker,{100 + n}\n"
  }

  towns = "town,postal,depot\nt1,p1,p2\nt2,p2,p500\nt499,p499,p500\nt500,p500,p1\n"
  [
    Sample { name: "clients", csv: clients },
    Sample { name: "towns", csv: towns, terms: "--lookup town --batch 50 --charge 0.10" },
    Sample { name: "rates", csv: rates + smith_rates, terms: "--number premium" },
  ]
}

// Returns the sources in the order that `explain` prints them.
fn explained_order(query: Str) -> Text {
  lines = run_command("s explain -", input: query).stdout.lines().map(line => copy line)
  lines.filter(line => not line.starts_with(" ")).map(line => copy line.cut(',').0).join(" ")
}

test "sources aren't joined early on a column with few values" with scenarios {
  with_sources(bakers(), () => {
    expect explained_order(shops_and_depots) == "1. clients c 2. towns t 3. rates a 4. rates b"
    expect run_command("s run wide -", input: shops_and_depots).stdout
      == "name,shop,depot\nc1,101,102\nc2,102,600\nc499,900,950\n"
    expect run_command("s bill wide").stdout == """
      source   calls  keys  rows  charge
      clients      1     1   500    0.00
      towns       10   500     4    1.00
      rates        1     1   502    0.00
      total                         1.00

      """
  })
}

test "a left join doesn't change the order, even if its source has no counts" with scenarios {
  with_sources(bakers(), () => {
    expect_silent("s add depots towns.csv --lookup town --batch 50 --charge 0.10")
    write_file("s/sources/towns.table", codec.from_base64(uncounted_table) else panic("it's valid"))
    query = shops_and_depots
      .replace("towns t", "depots t")
      .replace("where", "left join towns x on x.town = c.town where")
    expect explained_order(query) == "1. clients c 2. depots t 3. rates a 4. rates b 5. towns x"
  })
}

test "a join that's small still goes before a paid source" with scenarios {
  with_sources(bakers(), () => {
    write_file("smiths.csv", "postal,trade,premium\n{smith_rates}")
    expect_silent("s add rates smiths.csv --number premium --replace")
    expect run_command("s run narrow -", input: shops_and_depots).stdout
      == "name,shop,depot\nc499,900,950\n"
    expect run_command("s bill narrow").stdout == """
      source   calls  keys  rows  charge
      clients      1     1   500    0.00
      towns        1     2     2    0.10
      rates        1     1     2    0.00
      total                         0.10

      """
  })
}

const home_rate_terms = "--lookup postal --lookup region --charge 1 --number premium"

// Six of the clients have a home, and each has a rate.
fn homeowners() -> List<Sample> {
  var clients = "name,broker,trade,postal\n", homes = "name,left_of,right_of\n"
  for n in 0..233 {
    clients += "c{n},b{n % 3},j{n % 2},p{n}\n"
    homes += "c{n * 40},c{(n * 40 + 2) % 233},c{(n * 40 + 4) % 233}\n"
  }

  rates = "postal,region,premium\n" + List.filled_by(234, n => "p{n},n,{100 + n}\n").join("")
  [
    Sample { name: "clients", csv: clients },
    Sample { name: "homes", csv: homes, terms: "--lookup name --charge 0.01" },
    Sample { name: "rates", csv: rates, terms: home_rate_terms },
  ]
}

test "a tie in size goes to the cheap source, which is usually earlier" with scenarios {
  query = """
    select c.name, premium from clients c, homes h, rates r, clients x, clients y
    where c.broker = 'b1' and h.name = c.name and r.postal = c.postal
    and x.name = h.left_of and x.trade = c.trade and y.name = h.right_of and y.trade = c.trade
    """

  with_sources(homeowners(), () => {
    result = run_command("s run tie - --limit 2.78", input: query)
    expect result.exit_code == 0 and result.stdout == "name,premium\nc160,260\nc40,140\n"
    expect result.stderr.ends_with(" 2.78\n")
  })
}

test "a source isn't taken for free because of a lookup that it won't use" with scenarios {
  query = """
    select c.name, premium from clients c, rates r, homes h
    where region = 'n' and r.postal = c.postal and h.name = c.name
    """

  with_sources(homeowners(), () => {
    if each(false, true) {
      expect_silent("s add rates rates.csv {home_rate_terms.replace("region", "''")} --replace")
    }

    result = run_command("s run keyed - --limit 8.33", input: query)
    expect result.exit_code == 0 and result.stderr.ends_with(" 8.33\n")
    expect result.stdout == "name,premium\nc0,100\nc120,220\nc160,260\nc200,300\nc40,140\nc80,180\n"
  })
}

fn insurers() -> List<Sample> {
  clients = """
    name,broker,postal,trade
    Ann,b1,0101,baker
    Bob,b1,0101,baker
    Cy,b1,0202,smith
    Di,b1,0303,baker
    Ed,b1,,baker
    Flo,b1,0404,mason
    Gus,b2,0505,baker
    """

  rates = """
    insurer,postal,trade,premium
    Acme,0101,baker,120.50
    Acme,0202,smith,1000
    Acme,0505,baker,70
    Brio,0101,baker,99
    Brio,0202,smith,450
    Brio,0202,smith,80
    Brio,0303,baker,300
    """

  terms = "--lookup insurer,postal,trade --batch 3 --charge 0.25 --number premium --filter premium"
  [
    Sample { name: "clients", csv: clients, terms: "--lookup broker" },
    Sample { name: "rates", csv: rates, terms },
  ]
}

const both_premiums = "select name, a.premium as acme, b.premium as brio from clients c"
const acme = "left join rates a on a.insurer = 'Acme' and a.postal = c.postal and a.trade = c.trade"
const brio = "left join rates b on b.insurer = 'Brio' and b.postal = c.postal and b.trade = c.trade"

test "a left join keeps the clients that an insurer declines" with scenarios {
  with_sources(insurers(), () => {
    result = run_command("s run side -", input: "{both_premiums} {acme} {brio} where broker = 'b1'")
    expect result.exit_code == 0 and result.stdout == """
      name,acme,brio
      Ann,120.50,99
      Bob,120.50,99
      Cy,1000,80
      Cy,1000,450
      Di,,300
      Ed,,
      Flo,,

      """
  })
}

test "Brio is asked only about those whom Acme declined, wherever a run is stopped" with scenarios {
  query = "{both_premiums} {acme} and a.premium < 500 {brio} and a.premium is null"
  rows = "name,acme,brio\nAnn,120.50,\nBob,120.50,\nCy,,80\nCy,,450\nDi,,300\nEd,,\nFlo,,\n"
  bill = """
    source   calls  keys  rows  charge
    clients      1     1     6    0.00
    rates        3     7     5    0.75
    total                         0.75

    """

  with_sources(insurers(), () => {
    first = run_command("s run q - --trace", input: "{query} where broker = 'b1'")
    expect first.exit_code == 0 and first.stdout == rows
    expect run_command("s bill q") == CommandResult { stdout: bill }

    kept = each(0..=4)
    keep_only_calls(kept)
    resumed = run_command("s run q --trace")
    expect resumed.stdout == rows and resumed.stderr.ends_with(bill)
    expect calls_in(resumed) == calls_in(first)[kept..]
  })
}

test "whatever fails, a reply that two left joins share hides no match" with scenarios {
  set_time_limit(120s)
  again = brio.replace("Brio", "Acme")
  query =
    "{both_premiums} {acme} and a.premium < 500 {again} and b.premium > 500 where broker = 'b1'"
  with_sources(insurers(), () => {
    first = simulate(() => run_command("s run q - --trace", input: query))
    second = run_command("s run q - --trace", input: query)
    expect second.stdout
      == "name,acme,brio\nAnn,120.50,\nBob,120.50,\nCy,,1000\nDi,,\nEd,,\nFlo,,\n"
    expect second.stdout.starts_with(first.stdout) and second.stderr.ends_with(" 0.50\n")
    expect_no_repeats([first, second])
  })
}

test "null tests list who got no quote, and later sources aren't paid for the rest" with scenarios {
  with_sources(insurers(), () => {
    from = "clients c {acme} {brio.replace("left", "left outer")}"
    tests = "broker = 'b1' and a.premium is null and b.premium is null"
    result =
      run_command("s run q - --trace", input: "select name, c.postal from {from} where {tests}")
    expect result.exit_code == 0 and result.stdout == "name,postal\nEd,\nFlo,0404\n"
    expect result.stderr.count("'Brio'") == 2
  })
}

test "constants that contradict each other in an on stop just that mention's calls" with scenarios {
  with_sources(insurers(), () => {
    query = "{both_premiums} {acme} and a.premium < 5 and a.premium > 7 {brio}"
    result = run_command("s run q - --trace", input: "{query} where broker = 'b1' and name = 'Ann'")
    expect result.stdout == "name,acme,brio\nAnn,,99\n"
    expect calls_in(result)[1..]
      == ["calling rates by insurer and postal and trade: ('Brio', '0101', 'baker')"]
  })
}

test "a plan tells what decides a match from what drops rows" with scenarios {
  with_sources(insurers(), () => {
    query =
      "select name from clients c {acme} and premium < 500 and name != 'Di' and name is not null"
    tests = "where broker = 'b1' and premium is null and c.trade is not null"
    expect run_command("s explain -", input: "{query} {tests}").stdout == """
      1. clients c, by broker
         input: c.broker = 'b1'
         planner filters: c.trade is not null
         a call takes up to 1 key, and costs 0.00
      2. rates a, by insurer and postal and trade (left join)
         input: a.insurer = 'Acme'
         input: a.postal = c.postal
         input: a.trade = c.trade
         source filters: a.premium < 500
         matches only if: a.insurer = 'Acme'
         matches only if: a.postal = c.postal
         matches only if: a.trade = c.trade
         matches only if: a.premium < 500
         matches only if: c.name != 'Di'
         matches only if: c.name is not null
         drops rows unless: a.premium is null
         a call takes up to 3 keys, and costs 0.25

      """
  })
}

test "an on supplies no earlier source" with scenarios {
  with_sources(insurers(), () => {
    query = "select name, premium from clients c {acme} and c.broker = 'b1'"
    expect run_command("s run stuck -", input: query) == refusal(1, """
      no ordering of the query's sources works
        to call c by broker: nothing supplies c.broker
        to call a by insurer and postal and trade: a.postal could only come from c.postal, whose source can't be called either
        to call a by insurer and postal and trade: a.trade could only come from c.trade, whose source can't be called either
      """)
  })
}

test "a left join that lacks an input is unanswerable, whatever a later on says" with scenarios {
  with_sources(insurers(), () => {
    first = "left join rates a on a.postal = c.postal and a.trade = c.trade"
    query = "{both_premiums} {first} {brio} and a.insurer = 'Acme' where broker = 'b1'"
    expect run_command("s run stuck - --trace", input: query) == refusal(1, """
      no ordering of the query's sources works
        to call a by insurer and postal and trade: nothing supplies a.insurer
      """)
  })
}

test "comparing a left-joined column in where is a mistake" with scenarios {
  with_sources(insurers(), () => {
    query = "select name, premium from clients c {acme} where broker = 'b1' and a.premium < 500"
    result = run_command("s run trap -", input: query)
    expect result.exit_code == 2 and result.stdout == "" and result.stderr.contains("left join")
  })
}

fn stopped(rows: Str, bill: Str, limit: Str) -> CommandResult {
  line = "planner: stopped by the limit of {limit}: the next call is to rates, and costs 0.25\n"
  CommandResult { exit_code: 4, stdout: rows, stderr: "{bill}{line}" }
}

test "a run stops at its limit, and prints what has been paid for" with scenarios {
  clients = """
    name,broker,postal,trade
    Ann,b1,0101,baker
    Bob,b1,0101,baker
    Cy,b1,0202,smith
    Di,b1,0303,baker
    Ed,b1,0404,mason
    Flo,b1,0505,baker
    """

  rates = "postal,trade,premium\n0101,baker,120.50\n0202,smith,1000\n0404,mason,300\n0505,baker,70"
  query = """
    select name, premium from clients c join rates r on r.postal = c.postal and r.trade = c.trade
    where broker = 'b1'
    """

  rows = "name,premium\nAnn,120.50\nBob,120.50\nCy,1000\n"
  bill = """
    source   calls  keys  rows  charge
    clients      1     1     6    0.00
    rates        2     4     3    0.50
    so far                        0.50

    """

  samples = [
    Sample { name: "clients", csv: clients, terms: "--lookup broker" },
    Sample { ..quote_rates, csv: rates },
  ]

  with_sources(samples, () => {
    expect run_command("s run q - --limit 0", input: query)
      == stopped("name,premium\n", run_command("s bill q").stdout, "0.00")
    expect run_command("s run q --limit 0.49")
      == stopped(rows, run_command("s bill q").stdout, "0.49")
    expect run_command("s run q --limit 0.50") == stopped("{rows}Ed,300\n", bill, "0.50")
    expect run_command("s run q --limit 0.25 --trace") == stopped("{rows}Ed,300\n", bill, "0.25")
    expect run_command("s bill q") == CommandResult { stdout: bill }
    expect run_command("s queries").stdout == "q: unfinished, 3 calls, 0.50\n"

    last = run_command(each("s run q --limit 0.75", "s run q"))
    expect last.exit_code == 0 and last.stdout == "{rows}Ed,300\nFlo,70\n"
    expect run_command("s run q --limit 0") == last
    expect run_command("s run unlimited -", input: query) == last
  })
}

test "a limit that isn't an amount calls nothing, and doesn't take the name" with scenarios {
  with_sources(quote_tables, () => {
    for amount in [
      "-1", "-0.01", "0.00001", "1,000", "$1", "ten", "''", "922337203685477.5808", "",
    ] {
      result = run_command("s run q - --trace --limit {amount}", input: quotes)
      expect result.exit_code == 2 and result.stdout == "" and calls_in(result).is_empty()
    }

    expect read_file("s/queries/q.journal") is none
  })
}

test "a stopped run shows nobody as declined by an insurer that wasn't asked" with scenarios {
  with_sources(insurers(), () => {
    query = "{both_premiums} {acme} {brio} where broker = 'b1'"
    expect run_command("s run q - --limit 0.50", input: query).stdout == "name,acme,brio\nEd,,\n"
    expect run_command("s run q --limit 0.75").stdout
      == "name,acme,brio\nAnn,120.50,99\nBob,120.50,99\nCy,1000,80\nCy,1000,450\nDi,,300\nEd,,\n"

    declined = "select name from clients c {acme} where broker = 'b1' and premium is null"
    expect run_command("s run declined - --limit 0.25", input: declined).stdout == "name\nDi\nEd\n"
    expect run_command("s run declined --limit 0.50").stdout == "name\nDi\nEd\nFlo\n"
  })
}

test "after a stop, a later mention still uses the replies that it shares" with scenarios {
  with_sources(insurers(), () => {
    query = "{both_premiums} {acme} {brio.replace("Brio", "Acme")} where broker = 'b1'"
    result = run_command("s run q - --limit 0.25", input: query.replace("left join", "join"))
    expect result.exit_code == 4
    expect result.stdout == "name,acme,brio\nAnn,120.50,120.50\nBob,120.50,120.50\nCy,1000,1000\n"
  })
}

test "a free call is made even above the limit, but not after a stop" with scenarios {
  query = quotes.replace("where", "left join clients x on x.name = c.name where")
  with_sources(quote_tables, () => {
    first = run_command("s run q - --trace --limit 0.5", input: query)
    expect first.exit_code == 4 and calls_in(first) == quote_calls[..3]

    _ = run_command("s run q")
    keep_only_calls(4)
    resumed = run_command("s run q --trace --limit 0")
    expect resumed.exit_code == 0 and resumed.stdout == quote_rows and calls_in(resumed).size == 3
  })
}

test "a name stands for one query, and one that can't start doesn't take it" with scenarios {
  with_sources(quote_tables, () => {
    expect run_command("s run q - --trace", input: unanswerable) == refusal(1, missing_inputs)
    expect run_command("s run q") == refusal(2, "there's no query \"q\"")
    expect read_file("s/queries/q.journal") is none

    expect run_quotes().stdout == quote_rows
    expect run_command("s run q -", input: quotes.replace("from", "\nFROM")).stdout == quote_rows
    expect run_command("s run q -", input: quotes.replace("b1", "b2"))
      == refusal(2, "\"q\" is already the name of a different query")
  })
}

// Leaves the journal as a kill would have, after this many of its calls.
fn keep_only_calls(count: Int) {
  lines = (read_file("s/queries/q.journal") else panic("the query has run")).lines()
  write_file("s/queries/q.journal", "{lines[..count + 1].join("\n")}\n")
}

test "queries are listed, shown and forgotten" with scenarios {
  with_sources(quote_tables, () => {
    expect_silent("s queries")
    expect run_command("s forget q") == refusal(2, "there's no query \"q\"")
    _ = run_quotes()
    expect run_command("s queries").stdout == "q: finished, 4 calls, 0.505\n"

    keep_only_calls(2)
    expect run_command("s bill q").stdout.ends_with("so far                       0.005\n")
    expect run_command("s journal q").stdout == """
      > select c.name, r.insurer, r.premium from rates r, towns t, clients c
      > where r.postal = t.postal and r.trade = c.trade and t.town = c.town and c.broker = 'b1'
      1. clients by broker: ('b1') -> 5 rows
      2. towns by town: ('Alton') ('Bree') ('Cobb') -> 3 rows
      unfinished, 2 calls, 0.005

      """

    expect_silent("s forget q")
    expect_silent("s queries")
    expect calls_in(run_quotes()) == quote_calls
  })
}

test "an unfinished query goes on only while its sources are as they were" with scenarios {
  with_sources(quote_tables, () => {
    _ = run_quotes()
    keep_only_calls(1)
    write_file("newer.csv", quote_rates.csv.replace("99", "98"))
    expect_silent(each("s remove rates", "{add_rates.replace("rates.csv", "newer.csv")} --replace"))
    changed = "the source \"rates\" has changed since this query started"
    expect run_quotes() == refusal(2, "{changed}. Add it again as it was, or start a new query")

    expect_silent("{add_rates} --replace")
    result = run_quotes()
    expect result.stdout == quote_rows and calls_in(result) == quote_calls[1..]
  })
}

test "a run with a limit still prints what was paid for, once a source has changed" with scenarios {
  query = """
    select name, premium from clients c left join rates r on r.postal = c.postal and premium > 101
    where name in ('c1', 'c2', 'c3', 'c4')
    """

  changed = "the source \"rates\" has changed since this query started"
  refused = refusal(2, "{changed}. Add it again as it was, or start a new query")
  with_sources(homeowners(), () => {
    first = run_command("s run part - --limit 2", input: query)
    expect first.exit_code == 4 and first.stdout == "name,premium\nc1,\nc2,102\n"
    bill = run_command("s bill part").stdout

    write_file("new.csv", "postal,region,premium\np1,n,901\np2,n,902\np3,n,903\np4,n,904\n")
    expect_silent(each("s remove rates", "s add rates new.csv {home_rate_terms} --replace"))
    for limit in ["0", "2", "100"] {
      expect run_command("s run part --trace --limit {limit}")
        == CommandResult { exit_code: 2, stdout: first.stdout, stderr: bill + refused.stderr }
    }

    expect run_command("s run part") == refused
    expect run_command("s queries").stdout == "part: unfinished, 3 calls, 2.00\n"
  })
}

// The release that kept no counts wrote this table, and this journal of a query that has made one
// of its two calls.
const uncounted_table = """
  cGxhbm5lciBzb3VyY2UgMQqBbCiiAq+ZeaBhYkVBbHRvbkQwMTAxYUVBbHRvbmFiREJyZWVEMDIwMmFEQnJlZYMX
  MlNSSnCF3zCdNo+QMr2740V0b3ducwGiA98wUDvw4ER0b3duwNjzAEZwb3N0YWzA2PMAYUEAGRAnAmGhBa1C10b5
  rEO0/PoRYUVBbHRvblggrJ63Kt0+ALj/DzjmS+Qk97FLsncQ9dGCF+h+4mT/gqNhREJyZWUYLwAAAAAAAABA/nsH
  SLNvVQ031c0e3ETUd09dW/tBjX0TsKnvK2ZgXas=
  """

const earlier_records: List<Text> = [
  `77d9dfcb 0 {"start":{"query":"select postal from towns where town in ('Alton', 'Bree')",`
    + `"editions":[{"source":{"name":"towns","columns":[{"name":"town","kind":"text",`
    + `"is_filterable":false},{"name":"postal","kind":"text","is_filterable":false}],`
    + `"lookups":[[0]],"batch_size":1,"charge":1.0000},`
    + `"edition":"fe7b0748b36f550d37d5cd1edc44d4774f5d5bfb418d7d13b0a9ef2b66605dab"}],"order":[0]}}`,
  `e8ed5401 1 {"reply":{"source":"towns","lookup":0,`
    + `"answers":[{"key":["Alton"],"rows":[["Alton","0101"]]}]}}`,
]

test "an earlier release's query goes on, even if its table is added again" with scenarios {
  is_added_again = each(false, true)
  with_files(quote_tables, () => {
    write_file("s/sources/towns.table", codec.from_base64(uncounted_table) else panic("it's valid"))
    write_file("s/queries/q.journal", earlier_records.map(line => "\u{1e}{line}\n").join(""))
    if is_added_again {
      write_file("towns.csv", "town,postal\nAlton,0101\nBree,0202\n")
      expect_silent("s add towns towns.csv --lookup town --charge 1 --replace")
    }

    limited = run_command("s run q --limit 1.99")
    expect limited.exit_code == 4 and limited.stdout == "postal\n0101\n"

    result = run_command("s run q --trace")
    expect result.stdout == "postal\n0101\n0202\n"
    expect calls_in(result) == ["calling towns by town: ('Bree')"]
    expect run_command(`s run new "select postal from towns where town = 'Bree'"`).stdout
      == "postal\n0202\n"
  })
}

test "a source's file isn't used under another's name" with scenarios {
  with_sources(quote_tables, () => {
    towns = read_file_bytes("s/sources/towns.table") else panic("it was added")
    write_file("s/sources/rates.table", towns)
    expect run_quotes() == refusal(3, "s/sources/rates.table holds the source \"towns\"")
  })
}

fn expect_damage_is_reported(damage: fn(Str) -> Text) {
  damaged = damage(read_file("s/queries/q.journal") else panic("the query has run"))
  write_file("s/queries/q.journal", damaged)
  expect run_quotes() == refusal(3, "s/queries/q.journal is damaged")
  expect read_file("s/queries/q.journal") == damaged
  expect run_command("s queries").stdout == "q: damaged\n"
  expect_silent("s forget q")
}

test "a damaged journal is reported and kept, and no call is made" with scenarios {
  with_sources(quote_tables, () => {
    _ = run_quotes()
    expect_damage_is_reported(journal => journal.replace("120.50", "120.51"))
  })
}

test "a journal whose line endings were converted isn't taken for an empty one" with scenarios {
  with_sources(quote_tables, () => {
    _ = run_quotes()
    expect_damage_is_reported(journal => journal.replace("\n", each("\r\n", "\r")))
  })
}

test "damage to a killed query's last reply isn't taken for an unfinished write" with scenarios {
  with_sources(quote_tables, () => {
    _ = run_quotes()
    keep_only_calls(3)
    expect_damage_is_reported(journal => journal.replace("120.50", "120.51"))
  })
}

// A run only goes on to its next call once the last reply is journaled. So only the call that it
// had under way can ever be made again, and only if the run was cut short.
fn expect_no_repeats(runs: [CommandResult]) {
  var settled = List<Text>()
  for run in runs {
    made = calls_in(run)
    expect not made.any(call => settled.has(call))
    settled.extend(
      if run.exit_code is 0 | 4 { made } else { made.first_items(max(made.size - 1, 0)) }
    )
  }
}

fn has_unsaved_bytes() -> Bool { main_host().edit_disk(disk => disk.has_lost_writes()) }

// A record whose sync fails is cut off again, unless a kill or a second error stops that. Then it
// reads back as if it were saved, until the power is cut. It never counted as journaled, so only
// its own call may be made again, or else the journal may be reported as damaged.
fn expect_to_resume(first: CommandResult, usual_code: Int = 0) {
  expect [usual_code, 3, 137, 143].has(first.exit_code)  // done, a disk error, SIGKILL or SIGTERM
  expect quote_rows.starts_with(first.stdout)
  if first.exit_code == usual_code { expect first.stdout == quote_rows }

  failed_twice = first.exit_code is 137 | 143 or Sim.disk_error_count() >= 2
  was_left_unsaved = failed_twice and has_unsaved_bytes()
  listing = run_command("s journal q").stdout
  was_lost = was_left_unsaved and not has_unsaved_bytes()  // Only a power cut clears them.

  second = run_quotes()
  if was_lost and second == refusal(3, "s/queries/q.journal is damaged") { return }
  expect second.stdout == quote_rows and second.stderr.ends_with(quote_bill)

  // The lost record is the last. It's a reply unless it's the query's start or its finish.
  kept = listing.count(" -> ")
  is_reply = kept > 0 and kept == calls_in(first).size and listing.contains("\nunfinished, ")
  expect calls_in(second) == quote_calls[kept..]
    or (was_lost and is_reply and calls_in(second) == quote_calls[kept - 1..])

  power_loss()
  third = run_quotes()
  expect third == CommandResult { stdout: quote_rows, stderr: quote_bill }
  expect_no_repeats([first, second, third])
}

test "whatever fails, no journaled reply is requested again" with scenarios {
  set_time_limit(120s)
  with_sources(quote_tables, () => expect_to_resume(simulate(() => run_quotes())))
}

// The records that a new run of `quotes` writes, and which of that run's syncs saves each.
table Record   | sync: Int {
  start        | 5
  first_reply  | 6
  second_reply | 7
  third_reply  | 8
  last_reply   | 9
  finish       | 10
}

// The ways in which a run can fail to cut a record off again.
table FailedCut | fault: Str {
  kill          | "crash(Disk.truncate_and_reopen, 1)"
  disk_error    | "error(Disk.truncate_and_reopen, 1, failed(other))"
}

// Returns the faults by which the record's sync fails, it isn't cut off, and the power is later
// cut.
fn left_unsaved(record: Record, cut: FailedCut = :kill) -> Text {
  failed_sync = "error(Disk.sync_yielding, {record.sync}, failed(other))"
  "{failed_sync}, {cut.fault}, late_power_loss(after_failed_sync, 1)"
}

// Only a long search gets to these in the test above.
test "a record that's left unsaved costs no other reply" with scenarios {
  faults = left_unsaved(each(Record.all), each(FailedCut.all))
  with_sources(quote_tables, () => {
    first = simulate(replay: faults, () => run_quotes())
    expect has_unsaved_bytes()
    expect_to_resume(first)
  })
}

test "a reply that the disk only seemed to keep is requested again, and billed once"
    with scenarios {
  faults = left_unsaved(:first_reply)
  with_sources(quote_tables, () => {
    expect calls_in(simulate(replay: faults, () => run_quotes())) == quote_calls[..1]
    expect run_command("s queries").stdout == "q: unfinished, 1 call, 0.00\n"
    result = run_quotes()
    expect result.stdout == quote_rows and result.stderr.ends_with(quote_bill)
    expect calls_in(result) == quote_calls
  })
}

// The query's start is left unsaved, and the power is cut after a run has gone on from it. That
// zeroes the whole journal, which is taken for one that has lost its end (see NOTES.md).
test "a query that went on from an unsaved record still has the right rows and bill"
    with scenarios {
  faults = left_unsaved(:start)
  with_sources(quote_tables, () => {
    expect calls_in(simulate(replay: faults, () => run_quotes())).is_empty()
    for result in [run_quotes(), run_quotes()] {
      expect result.stdout == quote_rows and result.stderr.ends_with(quote_bill)
    }
  })
}

test "a query that's resumed from a torn journal can fail again" with scenarios {
  set_time_limit(120s)
  with_sources(quote_tables, () => {
    _ = run_quotes()
    keep_only_calls(2)
    torn = read_file("s/queries/q.journal") else panic("the query has run")
    write_file("s/queries/q.journal", torn[..torn.size - 5])

    resumed = simulate(() => run_quotes())
    last = run_quotes()
    expect last.stdout == quote_rows and last.stderr.ends_with(quote_bill)
    expect not (calls_in(resumed) + calls_in(last)).has(quote_calls[0])
    expect_no_repeats([resumed, last])
  })
}

test "three runs of one query at once make each call once" with scenarios {
  set_time_limit(120s)
  with_sources(quote_tables, () => {
    results = simulate(only: [], () => tasks.map_index(3, _ => run_quotes()))
    expect results.all(
      result => result.stdout == quote_rows and result.stderr.ends_with(quote_bill)
    )
    expect results.flat_map(result => calls_in(result)) == quote_calls
  })
}

test "runs of one query at once share its bill, whatever their limits" with scenarios {
  set_time_limit(120s)
  limits = ["0.255", "0.50", "0.005"]
  with_sources(quote_tables, () => {
    results = simulate(only: [], () => tasks.map_index(3, at => {
      run_command("s run q - --trace --limit {limits[at]}", input: quotes)
    }))

    expect results.all(result => result.exit_code == 4)
    expect results.flat_map(result => calls_in(result)).sorted() == quote_calls[..3].sorted()
  })
}

// This allows all but the last call, which returns no rows.
fn run_limited() -> CommandResult { run_command("s run q - --trace --limit 0.50", input: quotes) }

test "whatever fails, a limit isn't passed, and the query ends as if it had none" with scenarios {
  set_time_limit(120s)
  with_sources(quote_tables, () => {
    first = simulate(() => run_limited())
    expect not calls_in(first).has(quote_calls[3])
    expect_to_resume(first, usual_code: 4)
  })
}

// The power cut zeroes the whole journal, as it would after a run with no limit (see NOTES.md).
test "a stopped run that went on from an unsaved record leaves the rows and bill right"
    with scenarios {
  faults = left_unsaved(:start)
  with_sources(quote_tables, () => {
    expect calls_in(simulate(replay: faults, () => run_limited())).is_empty()
    expect calls_in(run_limited()) == quote_calls[..3]
    last = run_quotes()
    expect last.stdout == quote_rows and last.stderr == "{quote_calls.join("\n")}\n{quote_bill}"
  })
}

table QueryCommand | arguments: Str {
  run              | `s run q "select postal from towns where town = 'Bree'"`
  run_other        | `s run q "select postal from towns where town = 'Cobb'"`
  resume           | "s run q"
  bill             | "s bill q"
  forget           | "s forget q"
  replace          | "s add towns towns.csv --replace"
}

test "two commands on one query act as if one ran after the other" with scenarios {
  set_time_limit(600s)
  (first, second, has_run) = (each(QueryCommand.all), each(QueryCommand.all), each(false, true))
  with_files(quote_tables, () => {
    expect_silent("s add towns towns.csv --lookup town --charge 1")
    if has_run {
      expect run_command(QueryCommand.run.arguments).exit_code == 0
    }

    check_concurrent(first.arguments, second.arguments, reads: ["s journal q", "s sources"])
  })
}

table AnyCommand | arguments: Str {
  add            | "add a rates.csv"
  remove         | "remove towns"
  list_sources   | "sources"
  explain        | "explain 'select * from towns'"
  run            | "run other 'select * from towns'"
  resume         | "run q"
  bill           | "bill q"
  journal        | "journal q"
  queries        | "queries"
  forget         | "forget q"
}

test "whatever fails, a command that was rightly given isn't blamed" with scenarios {
  set_time_limit(120s)
  command = each(AnyCommand.all)
  with_files(quote_tables, () => {
    expect_silent("s add towns towns.csv")
    expect run_command("s run q 'select * from towns'").exit_code == 0
    expect simulate(() => run_command("s {command.arguments}")).exit_code is 0 | 3 | 137 | 143
  })
}

test "every command takes an impossible store for a mistake" with scenarios {
  store = each("towns.csv", "towns.csv/s", "s".repeat(300))
  with_files(quote_tables, () => {
    expect run_command("{store} {each(AnyCommand.all).arguments}").exit_code == 2
  })
}

test "a reader that goes away ends the tool with 141" with scenarios {
  with_sources(quote_tables, () => {
    process = start_command("s sources")
    process.close_output()
    expect process.wait_for_exit(1m) == 141
  })
}
