// Queries whose sources have changed, or that an earlier release began.
import codec
import server/scenarios { CommandResult, run_command, write_file }
import ../main { calls_in, expect_silent, keep_only_calls, refusal, with_files, with_sources }
import ./fixtures {
  add_rates, earlier_records, home_rate_terms, homeowners, quote_calls, quote_rates, quote_rows,
  quote_tables, run_quotes, uncounted_table,
}

test "a finished query is answered from its journal, even without its sources" with scenarios {
  with_sources(quote_tables, () => {
    _ = run_quotes()
    expect_silent("s remove rates")
    for result in [run_quotes(), run_command("s run q --trace")] {
      expect result.stdout == quote_rows and calls_in(result).is_empty()
    }
  })
}

test "an unfinished query goes on only while its sources are as they were" with scenarios {
  with_sources(quote_tables, () => {
    _ = run_quotes()
    keep_only_calls(1)
    write_file("newer.csv", quote_rates.csv.replace("99", "98"))
    expect_silent(each("s remove rates", "{add_rates.replace("rates.csv", "newer.csv")} --replace"))
    changed = "the source \"rates\" has changed since this query started"
    expect run_quotes() == refusal(2, "{changed}. Add it again as it was, or start a new query")

    expect_silent("{add_rates} --replace")
    result = run_quotes()
    expect result.stdout == quote_rows and calls_in(result) == quote_calls[1..]
  })
}

test "a run with a limit still prints what was paid for, once a source has changed" with scenarios {
  query = """
    select name, premium from clients c left join rates r on r.postal = c.postal and premium > 101
    where name in ('c1', 'c2', 'c3', 'c4')
    """

  changed = "the source \"rates\" has changed since this query started"
  refused = refusal(2, "{changed}. Add it again as it was, or start a new query")
  with_sources(homeowners(), () => {
    first = run_command("s run part - --limit 2", input: query)
    expect first.exit_code == 4 and first.stdout == "name,premium\nc1,\nc2,102\n"
    bill = run_command("s bill part").stdout

    write_file("new.csv", "postal,region,premium\np1,n,901\np2,n,902\np3,n,903\np4,n,904\n")
    expect_silent(each("s remove rates", "s add rates new.csv {home_rate_terms} --replace"))
    for limit in ["0", "2", "100"] {
      expect run_command("s run part --trace --limit {limit}")
        == CommandResult { exit_code: 2, stdout: first.stdout, stderr: bill + refused.stderr }
    }

    expect run_command("s run part") == refused
    expect run_command("s queries").stdout == "part: unfinished, 3 calls, 2.00\n"
  })
}

test "an earlier release's query goes on, even if its table is added again" with scenarios {
  is_added_again = each(false, true)
  with_files(quote_tables, () => {
    write_file("s/sources/towns.table", codec.from_base64(uncounted_table) else panic("it's valid"))
    write_file("s/queries/q.journal", earlier_records.map(line => "\u{1e}{line}\n").join(""))
    if is_added_again {
      write_file("towns.csv", "town,postal\nAlton,0101\nBree,0202\n")
      expect_silent("s add towns towns.csv --lookup town --charge 1 --replace")
    }

    limited = run_command("s run q --limit 1.99")
    expect limited.exit_code == 4 and limited.stdout == "postal\n0101\n"

    result = run_command("s run q --trace")
    expect result.stdout == "postal\n0101\n0202\n"
    expect calls_in(result) == ["calling towns by town: ('Bree')"]
    expect run_command(`s run new "select postal from towns where town = 'Bree'"`).stdout
      == "postal\n0202\n"
  })
}
