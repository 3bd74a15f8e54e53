// Removing or demoting a stranger who strikes back. After "bob recruits cy", cy is a stranger to
// everyone but bob.
import server/scenarios
import ./outcomes { admins_of, outcome, seniors_and_juniors }
import ./stories { Story }
import ./transcripts { expect_report }

test "the senior stays in a duel with a stranger, who loses nothing either" {
  by_ann = "ann {each("removes", "demotes")} cy"
  by_cy = "cy {each("removes", "demotes")} ann"
  expect outcome(["bob"], "bob recruits cy, {by_ann}, {by_cy}, cy invites dee")
    == ["ann* bob* cy* dee", "{by_ann}: stranger", "{by_cy}: outranked in a circle of 2"]
}

test "two strangers who remove each other both stay" {
  steps = "bob recruits cy, ann recruits dee, cy removes dee, dee removes cy"
  expect outcome(["bob"], steps)[1..] == ["cy removes dee: stranger", "dee removes cy: stranger"]
}

test "removing a stranger is no defense for a junior, or for one who has no authority" {
  expect outcome(["bob"], "bob recruits cy, ann resigns, ann removes cy, cy removes ann")
    == ["bob* cy*", "ann removes cy: stranger"]

  // dee is promoted later than cy, and cy has heard of that, but dee hasn't heard of cy.
  junior = "bob recruits cy, ann invites eve, ann recruits dee, cy hears ann"
  expect outcome(["bob"], "{junior}, dee removes cy, cy removes dee")
    == ["ann* bob* cy* eve", "dee removes cy: stranger"]
}

test "removing a stranger doesn't stop them from removing anyone else" {
  expect outcome(["bob"], "bob recruits cy, ann removes cy, cy removes bob, bob removes ann")
    == ["ann* cy*", "ann removes cy: stranger", "bob removes ann: while cy removes bob"]
  expect outcome(["bob"], "bob recruits cy, ann removes cy, cy removes ann, cy removes bob")
    == ["ann* cy*", "ann removes cy: stranger", "cy removes ann: outranked in a circle of 2"]
}

test "a wider circle around a duel with a stranger spares its most senior target" {
  expect outcome(
    ["bob"],
    "bob recruits cy, ann removes cy, cy removes ann, ann removes bob, bob removes ann",
  )
    == [
      "ann*",
      "ann removes cy: stranger",
      "bob invites cy: while ann removes bob",
      "bob promotes cy: while ann removes bob",
      "bob removes ann: outranked in a circle of 4",
      "cy removes ann: outranked in a circle of 4",
    ]

  // ann is the one who is spared, and her demotion leaves dee no defense against cy.
  steps = "bob recruits cy, dee removes cy, cy removes dee, dee removes ann, ann demotes dee"
  expect outcome(["bob", "dee"], steps)
    == ["ann* bob* cy*", "dee removes ann: outranked in a circle of 4", "dee removes cy: stranger"]
}

test "the senior stays in duels with two strangers at once" {
  steps = "bob recruits cy, bob recruits dee, "
    + "ann removes cy, ann demotes dee, cy demotes ann, dee removes ann"
  expect outcome(["bob"], steps) == [
    "ann* bob* cy* dee*",
    "ann demotes dee: stranger",
    "ann removes cy: stranger",
    "cy demotes ann: outranked in a circle of 4",
    "dee removes ann: outranked in a circle of 4",
  ]
}

test "the one who is listed first stays, whether or not the two had heard of each other" {
  var with_strangers = 0
  for seed in 0..40 {
    start = Story.estranged(seed, 0)
    admins = admins_of(start.group())
    for (senior, junior) in seniors_and_juniors(start.group()) {
      var story = copy start
      story.tell("{senior} removes {junior}, {junior} removes {senior}")
      group = story.group()
      expect group.member(senior)?.role == :admin
      if group.verdicts.has(:discarded(:stranger))
          and group.verdicts.any(verdict => verdict is :discarded(:outranked(_))) {
        expect admins_of(group) == admins
        with_strangers += 1
      }
    }
  }

  expect with_strangers >= 50
}

test "the founder stays in a duel with a stranger who is promoted twice" with scenarios {
  script = """
    peers ann bob cy dee
    ann invites bob
    ann promotes bob
    sync
    split ann
    bob invites cy
    bob promotes cy
    sync
    cy invites dee
    cy promotes dee
    sync
    split ann | dee
    dee removes bob
    bob promotes cy
    sync
    ann removes cy
    cy removes ann
    heal
    sync
    """

  report = """
    View of ann, bob, cy, dee: 11 actions
      Members:
        administrator  ann
        administrator  cy
        administrator  dee
      Discarded:
        [0034a70e] ann removes cy
          nobody had invited cy in what its author had seen
        [bbba75a7] bob promotes cy
          bob was being removed at the same time: [0d13f833] dee removes bob
        [e60156da] cy removes ann
          ann is the most senior in a circle of removals with [0034a70e] ann removes cy

    Network: 78 ticks, 117 messages sent, 40 lost, 4 crashes

    """

  expect_report("run", script, report)
}

test "two who each answer the same stranger both stay, and so does the stranger" with scenarios {
  script = """
    peers ann bob cy dee
    ann invites bob
    ann promotes bob
    ann invites dee
    ann promotes dee
    sync
    split ann | dee
    bob invites cy
    bob promotes cy
    sync
    ann removes cy
    cy removes ann
    cy removes dee
    dee removes cy
    heal
    sync
    """

  report = """
    View of ann, bob, cy, dee: 11 actions
      Members:
        administrator  ann
        administrator  bob
        administrator  dee
        administrator  cy
      Discarded:
        [ae889ac0] dee removes cy
          nobody had invited cy in what its author had seen
        [f4551905] ann removes cy
          nobody had invited cy in what its author had seen
        [c3126262] cy removes ann
          ann is the most senior in a circle of removals with [f4551905] ann removes cy
        [9eb83b5e] cy removes dee
          dee is the most senior in a circle of removals with [ae889ac0] dee removes cy

    Network: 93 ticks, 128 messages sent, 39 lost, 5 crashes

    """

  expect_report("run", script, report)
}

test "each duel with a stranger goes by its own seniority" with scenarios {
  script = """
    peers ann bob cy dee eve
    ann invites bob
    ann promotes bob
    ann invites dee
    sync
    split bob cy
    bob invites cy
    bob promotes cy
    ann invites eve
    ann invites fay
    ann promotes dee
    sync
    split ann | dee
    sync
    ann demotes cy
    dee removes cy
    cy removes ann
    cy demotes dee
    cy invites gus
    heal
    sync
    """

  report = """
    View of ann, bob, cy, dee, eve: 14 actions
      Members:
        administrator  ann
        administrator  bob
        administrator  cy
        member         dee
        member         eve
        member         fay
        member         gus
      Discarded:
        [18750ecf] cy removes ann
          ann is the most senior in a circle of removals with [88cd259f] ann demotes cy
        [54d4e8f9] dee removes cy
          nobody had invited cy in what its author had seen
        [88cd259f] ann demotes cy
          nobody had invited cy in what its author had seen

    Network: 321 ticks, 414 messages sent, 200 lost, 9 crashes

    """

  expect_report("run", script, report)
}

test "a defense isn't named if the one who is spared had another answer" with scenarios {
  script = """
    peers ann bob cy
    ann invites bob
    ann promotes bob
    sync
    split ann
    bob invites cy
    bob promotes cy
    sync
    split ann | bob | cy
    ann demotes cy
    cy removes ann
    split ann bob | cy
    sync
    ann removes cy
    heal
    sync
    """

  report = """
    View of ann, bob, cy: 8 actions
      Members:
        administrator  ann
        administrator  bob
      Discarded:
        [8f6bace7] ann demotes cy
          nobody had invited cy in what its author had seen
        [bef84ef5] cy removes ann
          ann is the most senior in a circle of removals with [3e90879a] ann removes cy

    Network: 117 ticks, 92 messages sent, 36 lost, 1 crash

    """

  expect_report("run", script, report)
}
