// Left joins of clients to the insurers that may decline them.
import server/scenarios { CommandResult, run_command }
import ../main { Sample, calls_in, expect_no_repeats, keep_only_calls, refusal, with_sources }

fn insurers() -> List<Sample> {
  clients = """
    name,broker,postal,trade
    Ann,b1,0101,baker
    Bob,b1,0101,baker
    Cy,b1,0202,smith
    Di,b1,0303,baker
    Ed,b1,,baker
    Flo,b1,0404,mason
    Gus,b2,0505,baker
    """

  rates = """
    insurer,postal,trade,premium
    Acme,0101,baker,120.50
    Acme,0202,smith,1000
    Acme,0505,baker,70
    Brio,0101,baker,99
    Brio,0202,smith,450
    Brio,0202,smith,80
    Brio,0303,baker,300
    """

  terms = "--lookup insurer,postal,trade --batch 3 --charge 0.25 --number premium --filter premium"
  [
    Sample { name: "clients", csv: clients, terms: "--lookup broker" },
    Sample { name: "rates", csv: rates, terms },
  ]
}

const both_premiums = "select name, a.premium as acme, b.premium as brio from clients c"
const acme = "left join rates a on a.insurer = 'Acme' and a.postal = c.postal and a.trade = c.trade"
const brio = "left join rates b on b.insurer = 'Brio' and b.postal = c.postal and b.trade = c.trade"

test "a left join keeps the clients that an insurer declines" with scenarios {
  with_sources(insurers(), () => {
    result = run_command("s run side -", input: "{both_premiums} {acme} {brio} where broker = 'b1'")
    expect result.exit_code == 0 and result.stdout == """
      name,acme,brio
      Ann,120.50,99
      Bob,120.50,99
      Cy,1000,80
      Cy,1000,450
      Di,,300
      Ed,,
      Flo,,

      """
  })
}

test "Brio is asked only about those whom Acme declined, wherever a run is stopped" with scenarios {
  query = "{both_premiums} {acme} and a.premium < 500 {brio} and a.premium is null"
  rows = "name,acme,brio\nAnn,120.50,\nBob,120.50,\nCy,,80\nCy,,450\nDi,,300\nEd,,\nFlo,,\n"
  bill = """
    source   calls  keys  rows  charge
    clients      1     1     6    0.00
    rates        3     7     5    0.75
    total                         0.75

    """

  with_sources(insurers(), () => {
    first = run_command("s run q - --trace", input: "{query} where broker = 'b1'")
    expect first.exit_code == 0 and first.stdout == rows
    expect run_command("s bill q") == CommandResult { stdout: bill }

    kept = each(0..=4)
    keep_only_calls(kept)
    resumed = run_command("s run q --trace")
    expect resumed.stdout == rows and resumed.stderr.ends_with(bill)
    expect calls_in(resumed) == calls_in(first)[kept..]
  })
}

test "whatever fails, a reply that two left joins share hides no match" with scenarios {
  set_time_limit(120s)
  again = brio.replace("Brio", "Acme")
  query =
    "{both_premiums} {acme} and a.premium < 500 {again} and b.premium > 500 where broker = 'b1'"
  with_sources(insurers(), () => {
    first = simulate(() => run_command("s run q - --trace", input: query))
    second = run_command("s run q - --trace", input: query)
    expect second.stdout
      == "name,acme,brio\nAnn,120.50,\nBob,120.50,\nCy,,1000\nDi,,\nEd,,\nFlo,,\n"
    expect second.stdout.starts_with(first.stdout) and second.stderr.ends_with(" 0.50\n")
    expect_no_repeats([first, second])
  })
}

test "null tests list who got no quote, and later sources aren't paid for the rest" with scenarios {
  with_sources(insurers(), () => {
    from = "clients c {acme} {brio.replace("left", "left outer")}"
    tests = "broker = 'b1' and a.premium is null and b.premium is null"
    result =
      run_command("s run q - --trace", input: "select name, c.postal from {from} where {tests}")
    expect result.exit_code == 0 and result.stdout == "name,postal\nEd,\nFlo,0404\n"
    expect result.stderr.count("'Brio'") == 2
  })
}

test "constants that contradict each other in an on stop just that mention's calls" with scenarios {
  with_sources(insurers(), () => {
    query = "{both_premiums} {acme} and a.premium < 5 and a.premium > 7 {brio}"
    result = run_command("s run q - --trace", input: "{query} where broker = 'b1' and name = 'Ann'")
    expect result.stdout == "name,acme,brio\nAnn,,99\n"
    expect calls_in(result)[1..]
      == ["calling rates by insurer and postal and trade: ('Brio', '0101', 'baker')"]
  })
}

test "a plan tells what decides a match from what drops rows" with scenarios {
  with_sources(insurers(), () => {
    query =
      "select name from clients c {acme} and premium < 500 and name != 'Di' and name is not null"
    tests = "where broker = 'b1' and premium is null and c.trade is not null"
    expect run_command("s explain -", input: "{query} {tests}").stdout == """
      1. clients c, by broker
         input: c.broker = 'b1'
         planner filters: c.trade is not null
         a call takes up to 1 key, and costs 0.00
      2. rates a, by insurer and postal and trade (left join)
         input: a.insurer = 'Acme'
         input: a.postal = c.postal
         input: a.trade = c.trade
         source filters: a.premium < 500
         matches only if: a.insurer = 'Acme'
         matches only if: a.postal = c.postal
         matches only if: a.trade = c.trade
         matches only if: a.premium < 500
         matches only if: c.name != 'Di'
         matches only if: c.name is not null
         drops rows unless: a.premium is null
         a call takes up to 3 keys, and costs 0.25

      """
  })
}

test "an on supplies no earlier source" with scenarios {
  with_sources(insurers(), () => {
    query = "select name, premium from clients c {acme} and c.broker = 'b1'"
    expect run_command("s run stuck -", input: query) == refusal(1, """
      no ordering of the query's sources works
        to call c by broker: nothing supplies c.broker
        to call a by insurer and postal and trade: a.postal could only come from c.postal, whose source can't be called either
        to call a by insurer and postal and trade: a.trade could only come from c.trade, whose source can't be called either
      """)
  })
}

test "a left join that lacks an input is unanswerable, whatever a later on says" with scenarios {
  with_sources(insurers(), () => {
    first = "left join rates a on a.postal = c.postal and a.trade = c.trade"
    query = "{both_premiums} {first} {brio} and a.insurer = 'Acme' where broker = 'b1'"
    expect run_command("s run stuck - --trace", input: query) == refusal(1, """
      no ordering of the query's sources works
        to call a by insurer and postal and trade: nothing supplies a.insurer
      """)
  })
}

test "comparing a left-joined column in where is a mistake" with scenarios {
  with_sources(insurers(), () => {
    query = "select name, premium from clients c {acme} where broker = 'b1' and a.premium < 500"
    result = run_command("s run trap -", input: query)
    expect result.exit_code == 2 and result.stdout == "" and result.stderr.contains("left join")
  })
}

test "a stopped run shows nobody as declined by an insurer that wasn't asked" with scenarios {
  with_sources(insurers(), () => {
    query = "{both_premiums} {acme} {brio} where broker = 'b1'"
    expect run_command("s run q - --limit 0.50", input: query).stdout == "name,acme,brio\nEd,,\n"
    expect run_command("s run q --limit 0.75").stdout
      == "name,acme,brio\nAnn,120.50,99\nBob,120.50,99\nCy,1000,80\nCy,1000,450\nDi,,300\nEd,,\n"

    declined = "select name from clients c {acme} where broker = 'b1' and premium is null"
    expect run_command("s run declined - --limit 0.25", input: declined).stdout == "name\nDi\nEd\n"
    expect run_command("s run declined --limit 0.50").stdout == "name\nDi\nEd\nFlo\n"
  })
}

test "after a stop, a later mention still uses the replies that it shares" with scenarios {
  with_sources(insurers(), () => {
    query = "{both_premiums} {acme} {brio.replace("Brio", "Acme")} where broker = 'b1'"
    result = run_command("s run q - --limit 0.25", input: query.replace("left join", "join"))
    expect result.exit_code == 4
    expect result.stdout == "name,acme,brio\nAnn,120.50,120.50\nBob,120.50,120.50\nCy,1000,1000\n"
  })
}
