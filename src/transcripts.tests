// Plays a script through the real main, for tests that check all that it prints.
import server/scenarios { CommandResult, run_command }
import ./main

pub fn expect_report(arguments: Str, script: Str, report: Str) {
  scenarios.run(main.main, autostart: false, () => {
    expect run_command(arguments, input: script) == CommandResult { exit_code: 0, stdout: report }
  })
}
