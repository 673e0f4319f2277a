// Helpers that run the real main on a simulated machine. The tests are in scenarios/, by subject.
import server/scenarios { CommandResult, read_file, run_command, write_file }

// The file NAME.csv, and the options that `add` is given for it.
pub data Sample { name: Text, csv: Text, terms: Text = "" }

pub fn Sample.add_command(self) -> Text { "s add {@name} {@name}.csv {@terms}" }

pub fn with_files(samples: [Sample], scene: fn()) {
  names = samples.map(sample => "{sample.name}.csv")
  files = List.filled_by(samples.size, at => (names[at][..], samples[at].csv.bytes))
  scenarios.run(main, autostart: false, files: files, scene)
}

// Also adds the files to the store s.
pub fn with_sources(samples: [Sample], scene: fn()) {
  with_files(samples, () => {
    for sample in samples { expect_silent(sample.add_command()) }
    scene()
  })
}

pub fn expect_silent(arguments: Str) { expect run_command(arguments) == CommandResult {} }

pub fn refusal(exit_code: Int, message: Str) -> CommandResult {
  CommandResult { exit_code, stderr: "planner: {message}\n" }
}

pub fn calls_in(result: CommandResult) -> List<Text> {
  result.stderr.lines().filter(line => line.starts_with("calling ")).map(line => copy line)
}

// Leaves the journal as a kill would have, after this many of its calls.
pub fn keep_only_calls(count: Int) {
  lines = (read_file("s/queries/q.journal") else panic("the query has run")).lines()
  write_file("s/queries/q.journal", "{lines[..count + 1].join("\n")}\n")
}

// A run only goes on to its next call once the last reply is journaled. So only the call that it
// had under way can ever be made again, and only if the run was cut short.
pub fn expect_no_repeats(runs: [CommandResult]) {
  var settled = List<Text>()
  for run in runs {
    made = calls_in(run)
    expect not made.any(call => settled.has(call))
    settled.extend(
      if run.exit_code is 0 | 4 { made } else { made.first_items(max(made.size - 1, 0)) }
    )
  }
}
