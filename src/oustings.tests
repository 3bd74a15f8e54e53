// What a removal or a demotion ends, what it voids and what it keeps.
import server/scenarios
import ./outcomes { outcome }
import ./transcripts { expect_report }

test "a removal keeps what the remover had seen, and ends the role" {
  expect outcome(["bob"], "bob invites cy, sync, ann removes bob, sync, bob invites dee")
    == ["ann* cy", "bob invites dee: not admin, after ann removes bob"]
}

test "nobody removes themselves" {
  expect outcome([], "ann removes ann") == ["ann*", "ann removes ann: self"]
}

test "a removal voids concurrent actions, and keeps those that the remover had seen" {
  expect outcome(["bob"], "bob invites cy, ann hears bob, bob invites dee, ann removes bob")
    == ["ann* cy", "bob invites dee: while ann removes bob"]
}

test "a junior administrator can remove a senior one who doesn't answer" {
  expect outcome(["bob"], "ann invites cy, bob removes ann")
    == ["bob*", "ann invites cy: while bob removes ann"]
}

test "a voided removal voids nothing" {
  expect outcome(["bob", "cy"], "cy removes bob, bob removes ann, ann invites dee")
    == ["ann* cy* dee", "bob removes ann: while cy removes bob"]
}

test "an outsider's removal voids nothing" {
  expect outcome([], "eve removes ann, ann invites bob")
    == ["ann* bob", "eve removes ann: not admin, never was"]
}

test "a removal beats an invitation or a promotion that was made at the same time" {
  expect outcome(["bob"], "ann invites cy, sync, ann promotes cy, bob removes cy")
    == ["ann* bob*", "ann promotes cy: while bob removes cy"]
  expect outcome(["bob", "cy"], "ann removes cy, ann invites cy, bob removes cy")
    == ["ann* bob*", "ann invites cy: while bob removes cy"]
}

test "with two removers, an action is only kept if both had seen it" {
  expect outcome(["bob", "cy"], "cy invites dee, ann hears cy, ann removes cy, bob removes cy")
    == ["ann* bob*", "cy invites dee: while bob removes cy"]
}

test "a demotion takes the role and its seniority, and leaves a member's place in the list" {
  expect outcome(["bob"], "ann invites cy, sync, bob demotes ann") == ["bob* ann cy"]
  expect outcome(["bob", "cy"], "ann demotes bob, ann promotes bob") == ["ann* cy* bob*"]
}

test "a demotion voids a promotion at the same time, even of a plain member, but no invitation" {
  expect outcome(["bob"], "ann invites cy, sync, ann demotes cy, bob invites cy, bob promotes cy")
    == ["ann* bob* cy", "bob promotes cy: while ann demotes cy"]
}

test "a demotion voids what its subject did at the same time, and any promotion of them"
    with scenarios {
  script = """
    peers ann bob cy
    ann invites bob
    ann promotes bob
    ann invites cy
    ann promotes cy
    sync
    bob invites dee
    sync
    split ann
    ann demotes bob
    bob invites eve
    cy invites bob
    cy promotes bob
    heal
    sync
    bob removes dee
    sync
    cy demotes cy
    cy demotes dee
    sync
    """

  report = """
    View of ann, bob, cy: 13 actions
      Members:
        administrator  ann
        administrator  cy
        member         bob
        member         dee
      Discarded:
        [b54b509a] bob invites eve
          bob was being demoted at the same time: [7fe9cd5d] ann demotes bob
        [2e45c47e] cy promotes bob
          bob was being demoted at the same time: [7fe9cd5d] ann demotes bob
        [c3e6b220] bob removes dee
          bob was no longer an administrator: [7fe9cd5d] ann demotes bob
        [63a9cba8] cy demotes cy
          nobody can demote themselves

    Network: 73 ticks, 79 messages sent, 17 lost, 2 crashes

    """

  expect_report("run", script, report)
}
