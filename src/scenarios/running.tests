// A query's rows, calls and bill, and the name that it's kept under.
import server/scenarios { CommandResult, read_file, run_command }
import ../main { calls_in, expect_silent, keep_only_calls, refusal, with_sources }
import ./fixtures {
  add_rates, missing_inputs, quote_bill, quote_calls, quote_rows, quote_tables, quotes, run_quotes,
  unanswerable,
}

test "a query returns its rows, and asks for each key once" with scenarios {
  with_sources(quote_tables, () => {
    result = run_quotes()
    expect result.exit_code == 0 and result.stdout == quote_rows
    expect calls_in(result) == quote_calls
  })
}

test "the bill has each call once, at the charge that held when it was made" with scenarios {
  with_sources(quote_tables, () => {
    expect run_command("s bill q") == refusal(2, "there's no query \"q\"")
    answered = CommandResult { stdout: quote_rows, stderr: quote_bill }
    expect run_command("s run q -", input: quotes) == answered
    expect_silent("{add_rates.replace("0.25", "7")} --replace")
    expect run_command("s run q") == answered
    expect run_command("s bill q") == CommandResult { stdout: quote_bill }
  })
}

test "the largest charge adds up exactly" with scenarios {
  with_sources(quote_tables, () => {
    expect_silent("{add_rates.replace("0.25", "922337203685477.5807")} --replace")
    expect run_quotes().stderr.ends_with(" 1844674407370955.1664\n")
  })
}

test "two mentions of a source share its replies" with scenarios {
  with_sources(quote_tables, () => {
    query = """
      select a.name, b.name as other from clients a join clients b on b.broker = a.broker
      where a.broker = 'b1' and a.trade = 'smith' and b.trade = 'baker' and b.town != 'Alton'
      """

    result = run_command("s run q - --trace", input: query)
    expect result.stdout == "name,other\nCy,Di\n"
    expect calls_in(result) == ["calling clients by broker: ('b1')"]
    expect run_command("s bill q").stdout.count("clients") == 1
  })
}

test "a name stands for one query, and one that can't start doesn't take it" with scenarios {
  with_sources(quote_tables, () => {
    expect run_command("s run q - --trace", input: unanswerable) == refusal(1, missing_inputs)
    expect run_command("s run q") == refusal(2, "there's no query \"q\"")
    expect read_file("s/queries/q.journal") is none

    expect run_quotes().stdout == quote_rows
    expect run_command("s run q -", input: quotes.replace("from", "\nFROM")).stdout == quote_rows
    expect run_command("s run q -", input: quotes.replace("b1", "b2"))
      == refusal(2, "\"q\" is already the name of a different query")
  })
}

test "queries are listed, shown and forgotten" with scenarios {
  with_sources(quote_tables, () => {
    expect_silent("s queries")
    expect run_command("s forget q") == refusal(2, "there's no query \"q\"")
    _ = run_quotes()
    expect run_command("s queries").stdout == "q: finished, 4 calls, 0.505\n"

    keep_only_calls(2)
    expect run_command("s bill q").stdout.ends_with("so far                       0.005\n")
    expect run_command("s journal q").stdout == """
      > select c.name, r.insurer, r.premium from rates r, towns t, clients c
      > where r.postal = t.postal and r.trade = c.trade and t.town = c.town and c.broker = 'b1'
      1. clients by broker: ('b1') -> 5 rows
      2. towns by town: ('Alton') ('Bree') ('Cobb') -> 3 rows
      unfinished, 2 calls, 0.005

      """

    expect_silent("s forget q")
    expect_silent("s queries")
    expect calls_in(run_quotes()) == quote_calls
  })
}
