// Runs that meet kills, power cuts and disk errors.
import sim { Sim }
import server/scenarios { CommandResult, main_host, power_loss, read_file, run_command, write_file }
import ../main { calls_in, expect_no_repeats, keep_only_calls, refusal, with_sources }
import ./fixtures { quote_bill, quote_calls, quote_rows, quote_tables, quotes, run_quotes }

// The records that a new run of `quotes` writes, and which of that run's syncs saves each.
table Record   | sync: Int {
  start        | 5
  first_reply  | 6
  second_reply | 7
  third_reply  | 8
  last_reply   | 9
  finish       | 10
}

// The ways in which a run can fail to cut a record off again.
table FailedCut | fault: Str {
  kill          | "crash(Disk.truncate_and_reopen, 1)"
  disk_error    | "error(Disk.truncate_and_reopen, 1, failed(other))"
}

// With these faults the record's sync fails, it isn't cut off again, and the power is later lost.
fn left_unsaved(record: Record, cut: FailedCut = :kill) -> Text {
  failed_sync = "error(Disk.sync_yielding, {record.sync}, failed(other))"
  "{failed_sync}, {cut.fault}, late_power_loss(after_failed_sync, 1)"
}

fn has_unsaved_bytes() -> Bool { main_host().edit_disk(disk => disk.has_lost_writes()) }

// A record whose sync fails is cut off again, unless a kill or a second error stops that. Then it
// reads back as if it were saved, until the power is cut. It never counted as journaled, so only
// its own call may be made again, or else the journal may be reported as damaged.
fn expect_to_resume(first: CommandResult, usual_code: Int = 0) {
  expect [usual_code, 3, 137, 143].has(first.exit_code)  // done, a disk error, SIGKILL or SIGTERM
  expect quote_rows.starts_with(first.stdout)
  if first.exit_code == usual_code { expect first.stdout == quote_rows }

  failed_twice = first.exit_code is 137 | 143 or Sim.disk_error_count() >= 2
  was_left_unsaved = failed_twice and has_unsaved_bytes()
  listing = run_command("s journal q").stdout
  was_lost = was_left_unsaved and not has_unsaved_bytes()  // Only a power cut clears them.

  second = run_quotes()
  if was_lost and second == refusal(3, "s/queries/q.journal is damaged") { return }
  expect second.stdout == quote_rows and second.stderr.ends_with(quote_bill)

  // The lost record is the last. It's a reply unless it's the query's start or its finish.
  kept = listing.count(" -> ")
  is_reply = kept > 0 and kept == calls_in(first).size and listing.contains("\nunfinished, ")
  expect calls_in(second) == quote_calls[kept..]
    or (was_lost and is_reply and calls_in(second) == quote_calls[kept - 1..])

  power_loss()
  third = run_quotes()
  expect third == CommandResult { stdout: quote_rows, stderr: quote_bill }
  expect_no_repeats([first, second, third])
}

// This allows all but the last call, which returns no rows.
fn run_limited() -> CommandResult { run_command("s run q - --trace --limit 0.50", input: quotes) }

test "whatever fails, no journaled reply is requested again" with scenarios {
  set_time_limit(120s)
  with_sources(quote_tables, () => expect_to_resume(simulate(() => run_quotes())))
}

// Only a long search gets to these in the test above.
test "a record that's left unsaved costs no other reply" with scenarios {
  faults = left_unsaved(each(Record.all), each(FailedCut.all))
  with_sources(quote_tables, () => {
    first = simulate(replay: faults, () => run_quotes())
    expect has_unsaved_bytes()
    expect_to_resume(first)
  })
}

test "a reply that the disk only seemed to keep is requested again, and billed once"
    with scenarios {
  faults = left_unsaved(:first_reply)
  with_sources(quote_tables, () => {
    expect calls_in(simulate(replay: faults, () => run_quotes())) == quote_calls[..1]
    expect run_command("s queries").stdout == "q: unfinished, 1 call, 0.00\n"
    result = run_quotes()
    expect result.stdout == quote_rows and result.stderr.ends_with(quote_bill)
    expect calls_in(result) == quote_calls
  })
}

// The query's start is left unsaved, and the power is cut after a run has gone on from it. That
// zeroes the whole journal, which is taken for one that has lost its end (see NOTES.md).
test "a query that went on from an unsaved record still has the right rows and bill"
    with scenarios {
  faults = left_unsaved(:start)
  with_sources(quote_tables, () => {
    expect calls_in(simulate(replay: faults, () => run_quotes())).is_empty()
    for result in [run_quotes(), run_quotes()] {
      expect result.stdout == quote_rows and result.stderr.ends_with(quote_bill)
    }
  })
}

test "a query that's resumed from a torn journal can fail again" with scenarios {
  set_time_limit(120s)
  with_sources(quote_tables, () => {
    _ = run_quotes()
    keep_only_calls(2)
    torn = read_file("s/queries/q.journal") else panic("the query has run")
    write_file("s/queries/q.journal", torn[..torn.size - 5])

    resumed = simulate(() => run_quotes())
    last = run_quotes()
    expect last.stdout == quote_rows and last.stderr.ends_with(quote_bill)
    expect not (calls_in(resumed) + calls_in(last)).has(quote_calls[0])
    expect_no_repeats([resumed, last])
  })
}

test "whatever fails, a limit isn't passed, and the query ends as if it had none" with scenarios {
  set_time_limit(120s)
  with_sources(quote_tables, () => {
    first = simulate(() => run_limited())
    expect not calls_in(first).has(quote_calls[3])
    expect_to_resume(first, usual_code: 4)
  })
}

// The power cut zeroes the whole journal, as it would after a run with no limit (see NOTES.md).
test "a stopped run that went on from an unsaved record leaves the rows and bill right"
    with scenarios {
  faults = left_unsaved(:start)
  with_sources(quote_tables, () => {
    expect calls_in(simulate(replay: faults, () => run_limited())).is_empty()
    expect calls_in(run_limited()) == quote_calls[..3]
    last = run_quotes()
    expect last.stdout == quote_rows and last.stderr == "{quote_calls.join("\n")}\n{quote_bill}"
  })
}
