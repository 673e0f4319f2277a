// Runs that are stopped by `--limit`.
import server/scenarios { CommandResult, read_file, run_command }
import ../main { Sample, calls_in, keep_only_calls, with_sources }
import ./fixtures { quote_calls, quote_rates, quote_rows, quote_tables, quotes }

fn stopped(rows: Str, bill: Str, limit: Str) -> CommandResult {
  line = "planner: stopped by the limit of {limit}: the next call is to rates, and costs 0.25\n"
  CommandResult { exit_code: 4, stdout: rows, stderr: "{bill}{line}" }
}

test "a run stops at its limit, and prints what has been paid for" with scenarios {
  clients = """
    name,broker,postal,trade
    Ann,b1,0101,baker
    Bob,b1,0101,baker
    Cy,b1,0202,smith
    Di,b1,0303,baker
    Ed,b1,0404,mason
    Flo,b1,0505,baker
    """

  rates = "postal,trade,premium\n0101,baker,120.50\n0202,smith,1000\n0404,mason,300\n0505,baker,70"
  query = """
    select name, premium from clients c join rates r on r.postal = c.postal and r.trade = c.trade
    where broker = 'b1'
    """

  rows = "name,premium\nAnn,120.50\nBob,120.50\nCy,1000\n"
  bill = """
    source   calls  keys  rows  charge
    clients      1     1     6    0.00
    rates        2     4     3    0.50
    so far                        0.50

    """

  samples = [
    Sample { name: "clients", csv: clients, terms: "--lookup broker" },
    Sample { ..quote_rates, csv: rates },
  ]

  with_sources(samples, () => {
    expect run_command("s run q - --limit 0", input: query)
      == stopped("name,premium\n", run_command("s bill q").stdout, "0.00")
    expect run_command("s run q --limit 0.49")
      == stopped(rows, run_command("s bill q").stdout, "0.49")
    expect run_command("s run q --limit 0.50") == stopped("{rows}Ed,300\n", bill, "0.50")
    expect run_command("s run q --limit 0.25 --trace") == stopped("{rows}Ed,300\n", bill, "0.25")
    expect run_command("s bill q") == CommandResult { stdout: bill }
    expect run_command("s queries").stdout == "q: unfinished, 3 calls, 0.50\n"

    last = run_command(each("s run q --limit 0.75", "s run q"))
    expect last.exit_code == 0 and last.stdout == "{rows}Ed,300\nFlo,70\n"
    expect run_command("s run q --limit 0") == last
    expect run_command("s run unlimited -", input: query) == last
  })
}

test "a limit that isn't an amount calls nothing, and doesn't take the name" with scenarios {
  with_sources(quote_tables, () => {
    for amount in [
      "-1", "-0.01", "0.00001", "1,000", "$1", "ten", "''", "922337203685477.5808", "",
    ] {
      result = run_command("s run q - --trace --limit {amount}", input: quotes)
      expect result.exit_code == 2 and result.stdout == "" and calls_in(result).is_empty()
    }

    expect read_file("s/queries/q.journal") is none
  })
}

test "a free call is made even above the limit, but not after a stop" with scenarios {
  query = quotes.replace("where", "left join clients x on x.name = c.name where")
  with_sources(quote_tables, () => {
    first = run_command("s run q - --trace --limit 0.5", input: query)
    expect first.exit_code == 4 and calls_in(first) == quote_calls[..3]

    _ = run_command("s run q")
    keep_only_calls(4)
    resumed = run_command("s run q --trace --limit 0")
    expect resumed.exit_code == 0 and resumed.stdout == quote_rows and calls_in(resumed).size == 3
  })
}
