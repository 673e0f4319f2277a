// The exit codes that all of the commands share.
import server/scenarios { run_command, start_command }
import ../main { expect_silent, with_files, with_sources }
import ./fixtures { quote_tables }

table AnyCommand | arguments: Str {
  add            | "add a rates.csv"
  remove         | "remove towns"
  list_sources   | "sources"
  explain        | "explain 'select * from towns'"
  run            | "run other 'select * from towns'"
  resume         | "run q"
  bill           | "bill q"
  journal        | "journal q"
  queries        | "queries"
  forget         | "forget q"
}

test "whatever fails, a command that was rightly given isn't blamed" with scenarios {
  set_time_limit(120s)
  command = each(AnyCommand.all)
  with_files(quote_tables, () => {
    expect_silent("s add towns towns.csv")
    expect run_command("s run q 'select * from towns'").exit_code == 0
    expect simulate(() => run_command("s {command.arguments}")).exit_code is 0 | 3 | 137 | 143
  })
}

test "every command takes an impossible store for a mistake" with scenarios {
  store = each("towns.csv", "towns.csv/s", "s".repeat(300))
  with_files(quote_tables, () => {
    expect run_command("{store} {each(AnyCommand.all).arguments}").exit_code == 2
  })
}

test "a reader that goes away ends the tool with 141" with scenarios {
  with_sources(quote_tables, () => {
    process = start_command("s sources")
    process.close_output()
    expect process.wait_for_exit(1m) == 141
  })
}
