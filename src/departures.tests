// Resigning and leaving, and which departure is discarded to keep an administrator.
import server/scenarios
import ./outcomes { admins_of, outcome }
import ./stories { Story }
import ./transcripts { expect_report }

test "a departure needs no authority, and no removal or demotion voids it" {
  expect outcome([], "eve leaves, eve resigns") == ["ann*"]
  expect outcome(["bob"], "ann demotes bob, bob leaves") == ["ann*"]
  expect outcome(["bob"], "bob invites cy, bob resigns, bob invites dee")
    == ["ann* bob cy", "bob invites dee: not admin, after bob resigns"]
}

test "leaving voids an invitation at the same time, but not a later one" with scenarios {
  script = """
    peers ann bob cy
    ann invites bob
    ann promotes bob
    sync
    split ann
    bob invites dee
    bob leaves
    cy leaves
    ann invites cy
    heal
    sync
    show
    ann invites bob
    sync
    """

  report = """
    View of ann, bob, cy: 7 actions
      Members:
        administrator  ann
        member         dee
      Discarded:
        [374b6d73] ann invites cy
          cy was leaving at the same time: [ee60c7a6] cy leaves

    ---

    View of ann, bob, cy: 8 actions
      Members:
        administrator  ann
        member         dee
        member         bob
      Discarded:
        [374b6d73] ann invites cy
          cy was leaving at the same time: [ee60c7a6] cy leaves

    Network: 69 ticks, 63 messages sent, 17 lost, 0 crashes

    """

  expect_report("run", script, report)
}

test "a departure counts while its author is being removed or promoted" with scenarios {
  script = """
    peers ann bob cy
    ann invites bob
    ann invites cy
    sync
    split ann
    bob leaves
    cy resigns
    ann removes bob
    ann invites bob
    ann promotes cy
    heal
    sync
    """

  report = """
    View of ann, bob, cy: 8 actions
      Members:
        administrator  ann
        member         cy
      Discarded:
        [d3f5fdad] ann invites bob
          bob was leaving at the same time: [21b91b70] bob leaves
        [a2ac736e] ann promotes cy
          cy was resigning at the same time: [9e71b973] cy resigns

    Network: 78 ticks, 69 messages sent, 20 lost, 1 crash

    """

  expect_report("run", script, report)
}

test "the only administrator can't go, however often they try, and what they do next counts" {
  expect outcome([], "ann resigns, ann leaves, ann invites bob")
    == ["ann* bob", "ann leaves: needed", "ann resigns: needed"]
}

test "of administrators who go in turn, the last stays, and at the same time, the senior" {
  expect outcome(["bob"], "ann leaves, sync, bob leaves") == ["bob*", "bob leaves: needed"]
  expect outcome(["bob"], "ann leaves, bob leaves") == ["ann*", "ann leaves: needed"]
  expect outcome(["bob", "cy"], "ann leaves, cy hears ann, cy resigns, bob resigns")
    == ["bob* cy", "bob resigns: needed"]
}

test "only an administrator's departure is discarded, or sets another aside" {
  expect outcome(["bob"], "ann invites cy, ann leaves, bob leaves, cy hears ann, cy leaves")
    == ["ann*", "ann leaves: needed"]
}

// Once her resignation is discarded, ann leaves as an administrator who had seen bob go.
test "a departure stays discarded, and the next is chosen afresh" {
  expect outcome(["bob"], "ann resigns, bob resigns, ann hears bob, ann leaves")
    == ["ann* bob", "ann leaves: needed", "ann resigns: needed"]
}

test "nobody is kept by a promotion that they hadn't seen, or that a demotion ended" {
  expect outcome([], "ann invites bob, ann promotes bob, ann leaves, bob leaves") == [
    "ann*",
    "ann invites bob: while bob leaves",
    "ann leaves: needed",
    "ann promotes bob: while bob leaves",
  ]
  expect outcome(["bob"], "ann leaves, bob demotes ann, bob leaves")
    == ["bob*", "bob leaves: needed"]
}

test "someone who went and came back is only as senior as their new promotion" {
  expect outcome(["bob"], "ann resigns, sync, bob promotes ann, sync, ann leaves, bob leaves")
    == ["bob*", "bob leaves: needed"]
}

test "the winner of a duel can't leave the group to the loser, or to nobody" {
  expect outcome(["bob"], "ann demotes bob, bob demotes ann, ann leaves")
    == ["ann* bob", "ann leaves: needed", "bob demotes ann: outranked in a circle of 2"]
}

// bob is listed first only because he demoted ann, and only stays because he's needed. She hasn't
// heard of any of it, so her removal answers that demotion, and she was the senior then.
test "a late strike can make a discarded departure count after all" {
  var story = Story.with_admins(["bob"])
  story.tell("bob demotes ann, bob leaves, bob promotes ann")
  expect admins_of(story.group()) == ["bob", "ann"]
  story.tell("bob removes ann, ann demotes bob")
  group = story.group()
  expect admins_of(group) == ["ann"] and group.member("bob") is none
}

test "a departure that was discarded stays so once its author has a successor" with scenarios {
  script = """
    peers ann bob
    ann invites bob
    ann invites cy
    ann leaves
    sync
    show
    ann promotes bob
    ann resigns
    sync
    """

  report = """
    View of ann, bob: 4 actions
      Members:
        administrator  ann
        member         bob
        member         cy
      Discarded:
        [777a52f8] ann leaves
          the group would have had no administrator

    ---

    View of ann, bob: 6 actions
      Members:
        administrator  bob
        member         ann
        member         cy
      Discarded:
        [777a52f8] ann leaves
          the group would have had no administrator

    Network: 47 ticks, 27 messages sent, 5 lost, 2 crashes

    """

  expect_report("run", script, report)
}

test "of two last administrators who go at the same time, the senior stays" with scenarios {
  script = """
    peers ann bob cy
    ann invites bob
    ann promotes bob
    ann invites cy
    ann promotes cy
    ann leaves
    sync
    split cy
    bob leaves
    cy resigns
    sync
    show
    heal
    sync
    """

  report = """
    View of ann, bob: 7 actions
      Members:
        administrator  cy

    View of cy: 7 actions
      Members:
        administrator  bob
        member         cy

    ---

    View of ann, bob, cy: 8 actions
      Members:
        administrator  bob
        member         cy
      Discarded:
        [3353d0ac] bob leaves
          the group would have had no administrator

    Network: 104 ticks, 78 messages sent, 14 lost, 2 crashes

    """

  expect_report("run", script, report)
}

test "an administrator who was being removed isn't the one who is kept" with scenarios {
  script = """
    peers ann bob
    ann invites bob
    ann promotes bob
    ann invites cy
    sync
    split ann | bob
    ann resigns
    bob removes ann
    bob leaves
    heal
    sync
    """

  report = """
    View of ann, bob: 7 actions
      Members:
        administrator  bob
        member         cy
      Discarded:
        [09955706] bob leaves
          the group would have had no administrator

    Network: 52 ticks, 35 messages sent, 11 lost, 1 crash

    """

  expect_report("run", script, report)
}
