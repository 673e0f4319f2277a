// Files of the store that aren't as they were written.
import server/scenarios { read_file, read_file_bytes, run_command, write_file }
import ../main { expect_silent, keep_only_calls, refusal, with_sources }
import ./fixtures { quote_tables, run_quotes }

fn expect_damage_is_reported(damage: fn(Str) -> Text) {
  damaged = damage(read_file("s/queries/q.journal") else panic("the query has run"))
  write_file("s/queries/q.journal", damaged)
  expect run_quotes() == refusal(3, "s/queries/q.journal is damaged")
  expect read_file("s/queries/q.journal") == damaged
  expect run_command("s queries").stdout == "q: damaged\n"
  expect_silent("s forget q")
}

test "a source's file isn't used under another's name" with scenarios {
  with_sources(quote_tables, () => {
    towns = read_file_bytes("s/sources/towns.table") else panic("it was added")
    write_file("s/sources/rates.table", towns)
    expect run_quotes() == refusal(3, "s/sources/rates.table holds the source \"towns\"")
  })
}

test "a damaged journal is reported and kept, and no call is made" with scenarios {
  with_sources(quote_tables, () => {
    _ = run_quotes()
    expect_damage_is_reported(journal => journal.replace("120.50", "120.51"))
  })
}

test "a journal whose line endings were converted isn't taken for an empty one" with scenarios {
  with_sources(quote_tables, () => {
    _ = run_quotes()
    expect_damage_is_reported(journal => journal.replace("\n", each("\r\n", "\r")))
  })
}

test "damage to a killed query's last reply isn't taken for an unfinished write" with scenarios {
  with_sources(quote_tables, () => {
    _ = run_quotes()
    keep_only_calls(3)
    expect_damage_is_reported(journal => journal.replace("120.50", "120.51"))
  })
}
