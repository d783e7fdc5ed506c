// Helpers that run the real main on a simulated machine.
import server/scenarios { CommandResult, run_command }
import ./main

pub const one_week = "--from 2027-01-04 --to 2027-01-10"

// Runs the command with the file as its standard input.
pub fn run_on(file: Str, options: Str) -> CommandResult {
  var ended: CommandResult? = none
  scenarios.run(main.main, autostart: false, () => {
    ended = run_command("- {options}", input: file)
  })

  ended else panic("the scene has run")
}

// The command prints just these lines, and no error.
pub fn expect_printed(file: Str, options: Str, lines: Str, exit_code: Int = 0) {
  expect run_on(file, options) == CommandResult { exit_code, stdout: "{lines}\n" }
}

// The file gets just one error, at a place such as "3:1", and no list, cover or gaps.
pub fn expect_refused_at(place: Str, file: Str) {
  for option in ["", " --cover", " --gaps"] {
    ended = run_on(file, "{one_week}{option}")
    expect ended.exit_code == 1 and ended.stdout.is_empty()
    expect ended.stderr.starts_with("-:{place}: ") and ended.stderr.lines().size == 3
  }
}
