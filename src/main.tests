// These tests run the real main on a simulated machine.
import server/scenarios { CommandResult, run_command, start_command }

const duel: [u8] = embed "../examples/duel.txt"
const duel_report: [u8] = embed "../test/duel.out"
const circle: [u8] = embed "../examples/circle.txt"
const circle_report: [u8] = embed "../test/circle.out"

fn with_tool(scene: fn()) {
  scenarios.run(
    main,
    autostart: false,
    files: [("duel", duel.utf8_lossy()), ("circle", circle.utf8_lossy())],
    scene,
  )
}

// All that a successful run prints before the network's totals.
fn report_of(arguments: Str) -> Text {
  result = run_command(arguments)
  expect result.exit_code == 0 and result.stderr == ""
  result.stdout.cut_text("Network: ").0
}

test "the examples end the same way, whatever the network does" (seed: Int) with scenarios {
  set_time_limit(120s)
  with_tool(
    () => for faults in ["", "--loss 80", "--crashes 40", "--max-delay 30"] {
      expect report_of("run duel --seed={seed} {faults}").bytes == duel_report
      expect report_of("run circle --seed={seed} {faults}").bytes == circle_report
    }
  )
}

test "a script can come from standard input, and time only passes when it says" with scenarios {
  script = "peers ann bob\nann invites bob\nshow\nwait 1\n"
  with_tool(() => {
    expect run_command("run --loss 0 --crashes 0 --max-delay 1 --history", input: script).stdout
      == """
        View of ann: 2 actions
          History:
            [ae128fa1] ann founds the group
            [b992fbbe] ann invites bob, after ae128fa1
          Members:
            administrator  ann
            member         bob

        View of bob: 1 action
          History:
            [ae128fa1] ann founds the group
          Members:
            administrator  ann

        ---

        View of ann, bob: 2 actions
          History:
            [ae128fa1] ann founds the group
            [b992fbbe] ann invites bob, after ae128fa1
          Members:
            administrator  ann
            member         bob

        Network: 1 tick, 3 messages sent, 0 lost, 0 crashes

        """
  })
}

test "a random run's script repeats it" with scenarios {
  with_tool(() => {
    script = run_command("random --seed 3 --script").stdout
    expect run_command("run --seed 3", input: script) == run_command("random --seed 3")
    expect report_of("random --seed 3").starts_with("View of ann, bob, cy, dee, eve: 31 actions")
    expect report_of("random --seed 3") != report_of("random --seed 4")
    expect run_command("random --peers 1").exit_code == 2
  })
}

test "a mistake in a script exits with 1, and one in the command with 2" with scenarios {
  with_tool(() => {
    expect run_command("run", input: "peers ann\nshow\nbob invites cy")
      == CommandResult { exit_code: 1, stderr: "membership: line 3: bob isn't one of the peers\n" }
    expect run_command("run x")
      == CommandResult { exit_code: 2, stderr: "membership: \"x\": no such file or folder\n" }
    expect run_command("run duel {each("--loss 100", "--crashes 100", "--max-delay 0")}").exit_code
      == 2
    expect run_command("--help").stdout.contains("usage")
  })
}

test "a reader that goes away ends the tool with 141" with scenarios {
  with_tool(() => {
    process = start_command("run duel")
    process.close_output()
    expect process.wait_for_exit(1m) == 141
  })
}

fn expect_report(arguments: Str, script: Str, report: Str) {
  with_tool(() => {
    expect run_command(arguments, input: script) == CommandResult { exit_code: 0, stdout: report }
  })
}

test "a demotion voids what its subject did at the same time, and any promotion of them"
    with scenarios {
  script = """
    peers ann bob cy
    ann invites bob
    ann promotes bob
    ann invites cy
    ann promotes cy
    sync
    bob invites dee
    sync
    split ann
    ann demotes bob
    bob invites eve
    cy invites bob
    cy promotes bob
    heal
    sync
    bob removes dee
    sync
    cy demotes cy
    cy demotes dee
    sync
    """

  report = """
    View of ann, bob, cy: 13 actions
      Members:
        administrator  ann
        administrator  cy
        member         bob
        member         dee
      Discarded:
        [b54b509a] bob invites eve
          bob was being demoted at the same time: [7fe9cd5d] ann demotes bob
        [2e45c47e] cy promotes bob
          bob was being demoted at the same time: [7fe9cd5d] ann demotes bob
        [c3e6b220] bob removes dee
          bob was no longer an administrator: [7fe9cd5d] ann demotes bob
        [63a9cba8] cy demotes cy
          nobody can demote themselves

    Network: 73 ticks, 79 messages sent, 17 lost, 2 crashes

    """

  expect_report("run", script, report)
}

test "a founder who resigns and is promoted again is the junior in a duel" with scenarios {
  script = """
    peers ann bob
    ann invites bob
    ann promotes bob
    ann resigns
    sync
    bob promotes ann
    sync
    split ann | bob
    ann removes bob
    bob demotes ann
    heal
    sync
    """

  report = """
    View of ann, bob: 7 actions
      History:
        [ae128fa1] ann founds the group
        [b992fbbe] ann invites bob, after ae128fa1
        [83df19a3] ann promotes bob, after b992fbbe
        [1a3bf773] ann resigns, after 83df19a3
        [c3b2a915] bob promotes ann, after 1a3bf773
        [2472f14d] bob demotes ann, after c3b2a915
        [96f7da9f] ann removes bob, after c3b2a915
      Members:
        administrator  bob
        member         ann
      Discarded:
        [96f7da9f] ann removes bob
          bob is the most senior in a circle of removals with [2472f14d] bob demotes ann

    Network: 53 ticks, 35 messages sent, 8 lost, 1 crash

    """

  expect_report("run --history", script, report)
}

test "leaving voids an invitation at the same time, but not a later one" with scenarios {
  script = """
    peers ann bob cy
    ann invites bob
    ann promotes bob
    sync
    split ann
    bob invites dee
    bob leaves
    cy leaves
    ann invites cy
    heal
    sync
    show
    ann invites bob
    sync
    """

  report = """
    View of ann, bob, cy: 7 actions
      Members:
        administrator  ann
        member         dee
      Discarded:
        [374b6d73] ann invites cy
          cy was leaving at the same time: [ee60c7a6] cy leaves

    ---

    View of ann, bob, cy: 8 actions
      Members:
        administrator  ann
        member         dee
        member         bob
      Discarded:
        [374b6d73] ann invites cy
          cy was leaving at the same time: [ee60c7a6] cy leaves

    Network: 69 ticks, 63 messages sent, 17 lost, 0 crashes

    """

  expect_report("run", script, report)
}

test "a departure counts while its author is being removed or promoted" with scenarios {
  script = """
    peers ann bob cy
    ann invites bob
    ann invites cy
    sync
    split ann
    bob leaves
    cy resigns
    ann removes bob
    ann invites bob
    ann promotes cy
    heal
    sync
    """

  report = """
    View of ann, bob, cy: 8 actions
      Members:
        administrator  ann
        member         cy
      Discarded:
        [d3f5fdad] ann invites bob
          bob was leaving at the same time: [21b91b70] bob leaves
        [a2ac736e] ann promotes cy
          cy was resigning at the same time: [9e71b973] cy resigns

    Network: 78 ticks, 69 messages sent, 20 lost, 1 crash

    """

  expect_report("run", script, report)
}

test "a departure that was discarded stays so once its author has a successor" with scenarios {
  script = """
    peers ann bob
    ann invites bob
    ann invites cy
    ann leaves
    sync
    show
    ann promotes bob
    ann resigns
    sync
    """

  report = """
    View of ann, bob: 4 actions
      Members:
        administrator  ann
        member         bob
        member         cy
      Discarded:
        [777a52f8] ann leaves
          the group would have had no administrator

    ---

    View of ann, bob: 6 actions
      Members:
        administrator  bob
        member         ann
        member         cy
      Discarded:
        [777a52f8] ann leaves
          the group would have had no administrator

    Network: 47 ticks, 27 messages sent, 5 lost, 2 crashes

    """

  expect_report("run", script, report)
}

test "of two last administrators who go at the same time, the senior stays" with scenarios {
  script = """
    peers ann bob cy
    ann invites bob
    ann promotes bob
    ann invites cy
    ann promotes cy
    ann leaves
    sync
    split cy
    bob leaves
    cy resigns
    sync
    show
    heal
    sync
    """

  report = """
    View of ann, bob: 7 actions
      Members:
        administrator  cy

    View of cy: 7 actions
      Members:
        administrator  bob
        member         cy

    ---

    View of ann, bob, cy: 8 actions
      Members:
        administrator  bob
        member         cy
      Discarded:
        [3353d0ac] bob leaves
          the group would have had no administrator

    Network: 104 ticks, 78 messages sent, 14 lost, 2 crashes

    """

  expect_report("run", script, report)
}

test "an administrator who was being removed isn't the one who is kept" with scenarios {
  script = """
    peers ann bob
    ann invites bob
    ann promotes bob
    ann invites cy
    sync
    split ann | bob
    ann resigns
    bob removes ann
    bob leaves
    heal
    sync
    """

  report = """
    View of ann, bob: 7 actions
      Members:
        administrator  bob
        member         cy
      Discarded:
        [09955706] bob leaves
          the group would have had no administrator

    Network: 52 ticks, 35 messages sent, 11 lost, 1 crash

    """

  expect_report("run", script, report)
}

test "a crashed peer can't leave" with scenarios {
  with_tool(() => {
    result =
      run_command("run", input: "peers ann bob\nann invites bob\nsync\ncrash bob\nbob leaves\n")
    expect result.exit_code == 1 and result.stdout == "" and result.stderr.contains("crashed")
  })
}
