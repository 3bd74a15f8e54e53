// These tests run the real main on a simulated machine.
import server/scenarios { CommandResult, run_command, start_command }

const duel: [u8] = embed "../examples/duel.txt"
const duel_report: [u8] = embed "../test/duel.out"
const circle: [u8] = embed "../examples/circle.txt"
const circle_report: [u8] = embed "../test/circle.out"
const readme: [u8] = embed "../README.md"

fn with_tool(scene: fn()) {
  scenarios.run(
    main,
    autostart: false,
    files: [("duel", duel.utf8_lossy()), ("circle", circle.utf8_lossy())],
    scene,
  )
}

// All that a successful run prints before the network's totals.
fn report_of(arguments: Str) -> Text {
  result = run_command(arguments)
  expect result.exit_code == 0 and result.stderr == ""
  result.stdout.cut_text("Network: ").0
}

test "the examples end the same way, whatever the network does" (seed: Int) with scenarios {
  set_time_limit(120s)
  with_tool(
    () => for faults in ["", "--loss 80", "--crashes 40", "--max-delay 30"] {
      expect report_of("run duel --seed={seed} {faults}").bytes == duel_report
      expect report_of("run circle --seed={seed} {faults}").bytes == circle_report
    }
  )
}

fn readme_between(start: Str, end: Str) -> Text {
  text = readme.utf8_lossy()
  rest = text.cut_text(start).1 else panic("README.md has lost its example")
  rest.cut_text(end).0
}

test "the example in README.md runs as shown" with scenarios {
  script = readme_between("tmp/main run <<'END'\n", "END\n")
  report = readme_between("```text\n", "```")
  with_tool(() => {
    expect run_command("run", input: script) == CommandResult { exit_code: 0, stdout: report }
  })
}

test "a script can come from standard input, and time only passes when it says" with scenarios {
  script = "peers ann bob\nann invites bob\nshow\nwait 1\n"
  with_tool(() => {
    expect run_command("run --loss 0 --crashes 0 --max-delay 1 --history", input: script).stdout
      == """
        View of ann: 2 actions
          History:
            [ae128fa1] ann founds the group
            [b992fbbe] ann invites bob, after ae128fa1
          Members:
            administrator  ann
            member         bob

        View of bob: 1 action
          History:
            [ae128fa1] ann founds the group
          Members:
            administrator  ann

        ---

        View of ann, bob: 2 actions
          History:
            [ae128fa1] ann founds the group
            [b992fbbe] ann invites bob, after ae128fa1
          Members:
            administrator  ann
            member         bob

        Network: 1 tick, 3 messages sent, 0 lost, 0 crashes

        """
  })
}

test "a random run's script repeats it" with scenarios {
  with_tool(() => {
    script = run_command("random --seed 3 --script").stdout
    expect run_command("run --seed 3", input: script) == run_command("random --seed 3")
    expect report_of("random --seed 3").starts_with("View of ann, bob, cy, dee, eve: 31 actions")
    expect report_of("random --seed 3") != report_of("random --seed 4")
    expect run_command("random --peers 1").exit_code == 2
  })
}

test "a mistake in a script exits with 1, and one in the command with 2" with scenarios {
  with_tool(() => {
    expect run_command("run", input: "peers ann\nshow\nbob invites cy")
      == CommandResult { exit_code: 1, stderr: "membership: line 3: bob isn't one of the peers\n" }
    expect run_command("run x")
      == CommandResult { exit_code: 2, stderr: "membership: \"x\": no such file or folder\n" }
    expect run_command("run duel {each("--loss 100", "--crashes 100", "--max-delay 0")}").exit_code
      == 2
    expect run_command("--help").stdout.contains("usage")
  })
}

test "a reader that goes away ends the tool with 141" with scenarios {
  with_tool(() => {
    process = start_command("run duel")
    process.close_output()
    expect process.wait_for_exit(1m) == 141
  })
}

test "a crashed peer can't leave" with scenarios {
  with_tool(() => {
    result =
      run_command("run", input: "peers ann bob\nann invites bob\nsync\ncrash bob\nbob leaves\n")
    expect result.exit_code == 1 and result.stdout == "" and result.stderr.contains("crashed")
  })
}

test "a # in the middle of a word is a mistake, and nothing is played" with scenarios {
  with_tool(() => {
    message = "a # only begins a comment at the start of a line, or after a space or tab"
    expect run_command(
      "run",
      input: "peers ann bob\nann invites bob\nsync\nshow\nann removes bob#2\nsync\n",
    ) == CommandResult { exit_code: 1, stderr: "membership: line 5: {message}\n" }
    expect run_command("run", input: "peers ann bob\nann invites bob\nsync# wait for bob\n")
      == CommandResult { exit_code: 1, stderr: "membership: line 3: {message}\n" }
  })
}
