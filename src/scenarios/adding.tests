// Adding, listing, replacing and removing sources.
import server/scenarios { check_all_or_nothing, run_command }
import ../main { expect_silent, refusal, with_files, with_sources }
import ./fixtures { add_rates, quote_tables }

test "sources are added, listed, replaced and removed" with scenarios {
  with_sources(quote_tables, () => {
    expect_silent("s remove towns")
    expect run_command("s sources").stdout == """
      clients: 6 rows
        columns: name, broker, town, trade (filter)
        lookups: by broker, or by name
        a call takes up to 1 key, and costs 0.00
      rates: 4 rows
        columns: postal, trade, insurer, premium (number)
        lookups: by postal and trade
        a call takes up to 2 keys, and costs 0.25

      """

    expect run_command(add_rates)
      == refusal(2, "there's already a source \"rates\". To replace it, add --replace")
    expect_silent("s add rates towns.csv --replace --lookup ''")
    expect run_command("s sources").stdout.contains("postal\n  lookups: with no input\n")
  })
}

test "a source with bad terms isn't added" with scenarios {
  with_files(quote_tables, () => {
    expect run_command("s add a x.csv") == refusal(2, "x.csv: no such file or folder")
    expect run_command("s add a towns.csv --lookup zip") == refusal(2, "there's no column \"zip\"")
    expect run_command("s remove a") == refusal(2, "there's no source \"a\"")
    for words in ["a --batch 0", "a --charge -1", "a --charge 0.00001", "../a", "1a", "''"] {
      expect run_command("s add {words} towns.csv").exit_code == 2
    }

    expect_silent("s sources")
  })
}

test "a disk that fails to read the CSV file isn't the user's mistake" with scenarios {
  with_files(quote_tables, () => {
    result = simulate(replay: "error(Fs.read, 1, failed(other))", () => run_command(add_rates))
    expect result == refusal(3, "rates.csv: the system reported an error")
  })
}

test "a store that's a file isn't a failing disk" with scenarios {
  with_files(quote_tables, () => {
    expect run_command("towns.csv add a rates.csv")
      == refusal(2, "towns.csv/sources: it isn't a folder")
  })
}

test "whatever fails, a new source is there whole or not at all" with scenarios {
  with_files(quote_tables, () => check_all_or_nothing(add_rates, reads: ["s sources"]))
}

test "whatever fails, a replaced source is the old one or the new one" with scenarios {
  with_files(quote_tables, () => {
    expect_silent(add_rates)
    check_all_or_nothing("s add rates towns.csv --replace", reads: ["s sources"])
  })
}
