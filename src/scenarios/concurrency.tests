// Commands that run at the same time.
import tasks
import server/scenarios { check_concurrent, run_command }
import ../main { calls_in, expect_silent, with_files, with_sources }
import ./fixtures { quote_bill, quote_calls, quote_rows, quote_tables, quotes, run_quotes }

table SourceCommand | arguments: Str {
  add_one           | "s add a towns.csv"
  add_other         | "s add a rates.csv"
  replace           | "s add towns rates.csv --replace"
  remove            | "s remove towns"
  list              | "s sources"
}

table QueryCommand | arguments: Str {
  run              | `s run q "select postal from towns where town = 'Bree'"`
  run_other        | `s run q "select postal from towns where town = 'Cobb'"`
  resume           | "s run q"
  bill             | "s bill q"
  forget           | "s forget q"
  replace          | "s add towns towns.csv --replace"
}

test "two commands at once act as if one ran after the other" with scenarios {
  (first, second) = (each(SourceCommand.all), each(SourceCommand.all))
  with_files(quote_tables, () => {
    expect_silent("s add towns towns.csv")
    check_concurrent(first.arguments, second.arguments, reads: ["s sources"])
  })
}

test "three runs of one query at once make each call once" with scenarios {
  set_time_limit(120s)
  with_sources(quote_tables, () => {
    results = simulate(only: [], () => tasks.map_index(3, _ => run_quotes()))
    expect results.all(
      result => result.stdout == quote_rows and result.stderr.ends_with(quote_bill)
    )
    expect results.flat_map(result => calls_in(result)) == quote_calls
  })
}

test "runs of one query at once share its bill, whatever their limits" with scenarios {
  set_time_limit(120s)
  limits = ["0.255", "0.50", "0.005"]
  with_sources(quote_tables, () => {
    results = simulate(only: [], () => tasks.map_index(3, at => {
      run_command("s run q - --trace --limit {limits[at]}", input: quotes)
    }))

    expect results.all(result => result.exit_code == 4)
    expect results.flat_map(result => calls_in(result)).sorted() == quote_calls[..3].sorted()
  })
}

test "two commands on one query act as if one ran after the other" with scenarios {
  set_time_limit(600s)
  (first, second, has_run) = (each(QueryCommand.all), each(QueryCommand.all), each(false, true))
  with_files(quote_tables, () => {
    expect_silent("s add towns towns.csv --lookup town --charge 1")
    if has_run {
      expect run_command(QueryCommand.run.arguments).exit_code == 0
    }

    check_concurrent(first.arguments, second.arguments, reads: ["s journal q", "s sources"])
  })
}
