// Circles that are wider than a duel, or that wait for each other.
import server/scenarios
import ./outcomes { admins_of, outcome }
import ./stories { Story, opening }
import ./transcripts { expect_report }

test "in a circle of three, the most senior is spared, and the rules settle the rest" {
  expect outcome(["bob", "cy"], "ann removes bob, bob removes cy, cy removes ann") == [
    "ann* cy*",
    "bob removes cy: while ann removes bob",
    "cy removes ann: outranked in a circle of 3",
  ]
}

test "in a circle of four, every other administrator stays" {
  steps = "ann removes dee, dee removes bob, bob removes cy, cy removes ann"
  expect outcome(["bob", "cy", "dee"], steps) == [
    "ann* bob*",
    "cy removes ann: outranked in a circle of 4",
    "dee removes bob: while ann removes dee",
  ]
}

test "a circle spares its most senior target from both demotion and removal" {
  expect outcome(["bob"], "ann demotes bob, bob demotes ann, bob removes ann") == [
    "ann* bob",
    "bob demotes ann: outranked in a circle of 3",
    "bob removes ann: outranked in a circle of 3",
  ]
  expect outcome(["bob", "cy"], "ann demotes bob, bob removes cy, cy demotes ann") == [
    "ann* cy* bob",
    "bob removes cy: while ann demotes bob",
    "cy demotes ann: outranked in a circle of 3",
  ]
}

test "seniority doesn't save someone from a removal outside the circle" {
  expect outcome(["bob", "cy"], "ann removes bob, bob removes ann, cy removes ann")
    == ["bob* cy*", "ann removes bob: while cy removes ann"]
}

test "a new administrator can defend a senior one, but can't oust one" {
  ousting = "ann removes bob, bob recruits cy, cy removes ann"
  expect outcome(["bob"], ousting) == [
    "ann*",
    "bob invites cy: while ann removes bob",
    "bob promotes cy: while ann removes bob",
    "cy removes ann: outranked in a circle of 2",
  ]

  defending = "bob removes ann, ann recruits cy, cy removes bob"
  expect outcome(["bob"], defending) == ["ann* cy*", "bob removes ann: outranked in a circle of 2"]
}

// cy is an administrator, and senior to dee, whether or not bob's promotion of him counts. So
// nothing that ann does can void his removal of her.
test "a repeated promotion doesn't draw a removal into a circle" {
  steps = "ann invites cy, sync, bob promotes cy, ann invites dee, ann promotes cy, "
    + "ann promotes dee, dee hears ann, cy hears ann, {each("cy hears cy", "cy hears bob")}, "
    + "ann removes bob, cy removes ann, cy removes dee, dee removes cy"
  expect outcome(["bob"], steps) == [
    "bob* cy*",
    "ann removes bob: while cy removes ann",
    "dee removes cy: outranked in a circle of 2",
  ]
}

test "a circle that waits on another is settled after it" {
  steps = "ann removes bob, bob removes ann, ann removes cy, cy removes dee, dee removes cy"
  expect outcome(["bob", "cy", "dee"], steps) == [
    "ann* dee*",
    "bob removes ann: outranked in a circle of 2",
    "cy removes dee: while ann removes cy",
  ]
}

// cy was promoted by both dee and eve, so their duel leaves cy's removal of ann open, and with it
// ann's of dee. That's a circle of four removals, in which ann is the one who is spared.
test "a duel that other removals hang on can be part of a larger circle" {
  var story = Story.new()
  story.tell("{opening}, ann invites eve, sync, ann promotes eve, eve hears ann, eve promotes cy")
  story.tell("dee promotes cy, cy hears dee, ann hears cy, cy hears eve")
  story.tell("cy removes ann, ann removes dee, dee removes eve, eve removes dee")
  expect admins_of(story.group()) == ["ann", "eve", "cy"]
}

// Here eve is a stranger to dee, so dee's removal can't put her promotion of cy in doubt.
test "but a removal of a stranger only stops their answer, and draws in nothing else of theirs" {
  var story = Story.new()
  story.tell("{opening}, ann recruits eve, eve promotes cy")
  story.tell("dee promotes cy, cy hears dee, ann hears cy, cy hears eve")
  story.tell("cy removes ann, ann removes dee, dee removes eve, eve removes dee")
  expect admins_of(story.group()) == ["dee", "cy", "eve"]
}

// Without the first duel, cy is listed before bob. Without the second, ann is listed before dee.
// But if cy wins, his removal of ann counts, so they can't both stay.
test "of two duels that hang on each other, only one may go by the list" {
  var story = Story.new()
  story.tell("{opening}, ann promotes bob, dee invites eve, dee promotes cy, dee promotes bob")
  story.tell("bob hears dee, ann hears dee, cy hears ann, cy removes ann")
  story.tell("bob removes cy, cy removes bob, ann removes dee, dee removes ann")
  expect admins_of(story.group()) == ["dee", "cy"]
}

test "whom a circle removes is no longer a member, and can't be promoted" with scenarios {
  script = """
    peers ann bob cy
    ann invites bob
    ann promotes bob
    ann invites cy
    ann promotes cy
    sync
    split ann | bob | cy
    ann removes bob
    bob removes cy
    cy removes ann
    heal
    sync
    ann promotes bob
    sync
    """

  report = """
    View of ann, bob, cy: 9 actions
      History:
        [ae128fa1] ann founds the group
        [b992fbbe] ann invites bob, after ae128fa1
        [83df19a3] ann promotes bob, after b992fbbe
        [374b6d73] ann invites cy, after 83df19a3
        [facce4ec] ann promotes cy, after 374b6d73
        [14019449] ann removes bob, after facce4ec
        [2da8b7bb] cy removes ann, after facce4ec
        [af43c879] bob removes cy, after facce4ec
        [0fc900e4] ann promotes bob, after 14019449 2da8b7bb af43c879
      Members:
        administrator  ann
        administrator  cy
      Discarded:
        [2da8b7bb] cy removes ann
          ann is the most senior in a circle of removals with [14019449] ann removes bob, [af43c879] bob removes cy
        [af43c879] bob removes cy
          bob was being removed at the same time: [14019449] ann removes bob
        [0fc900e4] ann promotes bob
          bob was no longer a member: [14019449] ann removes bob

    Network: 67 ticks, 61 messages sent, 21 lost, 1 crash

    """

  expect_report("run --history", script, report)
}

test "a mistyped name can sway which of two circles is settled first" with scenarios {
  script = """
    peers ann a b c d j k
    ann invites b
    ann promotes b
    ann invites a
    ann promotes a
    ann invites c
    ann promotes c
    ann invites d
    ann promotes d
    ann invites j
    ann promotes j
    ann invites k
    ann promotes k
    sync
    split a | d
    a demotes j
    d demotes k
    j demotes c
    k demotes b
    sync
    ann promotes b
    ann promotes c
    sync
    split a j | d k | b | c
    sync
    split a | d | b | c
    a removes Bob
    a removes b
    b removes a
    c removes d
    d removes c
    heal
    sync
    """

  report = """
    View of ann, a, b, c, d, j, k: 24 actions
      Members:
        administrator  ann
        administrator  b
        administrator  d
        administrator  j
        member         k
      Discarded:
        [4a4d96d1] a demotes j
          a was being removed at the same time: [658e2067] b removes a
        [ff42ec84] k demotes b
          k was being demoted at the same time: [8c2da792] d demotes k
        [26c580d0] c removes d
          d is the most senior in a circle of removals with [7115dd3b] d removes c
        [905d6d36] a removes Bob
          nobody had invited Bob in what its author had seen
        [dd002d10] a removes b
          b is the most senior in a circle of removals with [658e2067] b removes a

    Network: 277 ticks, 610 messages sent, 304 lost, 15 crashes

    """

  expect_report("run", script, report)
}
