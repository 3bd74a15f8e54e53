// Which promotion makes someone senior, and what takes that away.
import server/scenarios
import ./outcomes { admins_of, outcome }
import ./stories { Story, opening }
import ./transcripts { expect_report }

test "seniority goes by promotion, and is lost by a removal" {
  duel = "sync, bob removes cy, cy removes bob"
  expect outcome([], "ann invites bob, ann invites cy, ann promotes cy, ann promotes bob, {duel}")
    == ["ann* cy*", "bob removes cy: outranked in a circle of 2"]
  expect outcome(["bob", "cy"], "ann removes bob, ann invites bob, ann promotes bob, {duel}")
    == ["ann* cy*", "bob removes cy: outranked in a circle of 2"]
}

test "a forged early promotion gives no seniority" {
  steps = "ann invites cy, cy hears ann, cy promotes cy, ann invites bob, ann promotes bob"
  expect outcome([], "{steps}, ann promotes cy, sync, bob removes cy, cy removes bob") == [
    "ann* bob*",
    "cy promotes cy: not admin, never was",
    "cy removes bob: outranked in a circle of 2",
  ]
}

test "a founder who resigns and is promoted again is the junior in a duel" with scenarios {
  script = """
    peers ann bob
    ann invites bob
    ann promotes bob
    ann resigns
    sync
    bob promotes ann
    sync
    split ann | bob
    ann removes bob
    bob demotes ann
    heal
    sync
    """

  report = """
    View of ann, bob: 7 actions
      History:
        [ae128fa1] ann founds the group
        [b992fbbe] ann invites bob, after ae128fa1
        [83df19a3] ann promotes bob, after b992fbbe
        [1a3bf773] ann resigns, after 83df19a3
        [c3b2a915] bob promotes ann, after 1a3bf773
        [2472f14d] bob demotes ann, after c3b2a915
        [96f7da9f] ann removes bob, after c3b2a915
      Members:
        administrator  bob
        member         ann
      Discarded:
        [96f7da9f] ann removes bob
          bob is the most senior in a circle of removals with [2472f14d] bob demotes ann

    Network: 53 ticks, 35 messages sent, 8 lost, 1 crash

    """

  expect_report("run --history", script, report)
}

// The administrators after this story, and then after bob and cy have also removed each other.
fn before_and_after_duel(steps: Str) -> List<Text> {
  var story = Story.new()
  story.tell(steps)
  before = admins_of(story.group())
  story.tell("bob removes cy, cy removes bob")
  [before.join(" "), admins_of(story.group()).join(" ")]
}

// dee promotes bob, unknown to everyone. Then ann promotes cy and bob, and tells them.
const unseen_promotion = "dee promotes bob, ann invites eve, ann promotes cy, ann promotes bob, "
  + "bob hears ann, cy hears ann"

test "a promotion gives seniority even if its subject hasn't heard of it" {
  expect before_and_after_duel(
    "{opening}, {unseen_promotion}, {each("cy hears dee", "cy hears cy")}"
  ) == ["ann dee bob cy", "ann dee bob"]
}

test "a void promotion that its subject hasn't heard of gives none" {
  expect before_and_after_duel("{opening}, {unseen_promotion}, ann removes dee")
    == ["ann cy bob", "ann cy"]
}

test "a duel waits for another that decides whether such a promotion is void" {
  expect before_and_after_duel("{opening}, {unseen_promotion}, ann removes dee, dee removes ann")
    == ["ann cy bob", "ann cy"]
}

// dee's promotion of cy is void, since eve removed dee. cy made eve an administrator, and bob
// hasn't heard of that, so the duel puts it all in doubt.
const void_promotion = "ann invites eve, sync, dee promotes cy, ann invites zed, ann promotes bob, "
  + "ann promotes cy, bob hears ann, cy hears ann, cy promotes eve, eve hears cy, eve removes dee"

test "a void promotion gives no seniority, even if the duel puts its fate in doubt" {
  expect before_and_after_duel("{opening}, {void_promotion}, {each("cy hears cy", "cy hears eve")}")
    == ["ann bob cy eve", "ann dee bob"]
}

test "nor does one that was ended in an earlier duel, which this one puts in doubt" {
  steps = "{opening}, ann promotes cy, ann promotes bob, sync, ann removes cy, cy removes ann, "
    + "bob hears ann, bob recruits cy"
  expect before_and_after_duel(steps) == ["ann dee bob cy", "ann dee bob"]
}

test "the loser can't win after all by voiding the winner's promotion afterward" {
  var story = Story.new()
  story.tell(
    "{opening}, {unseen_promotion}, bob removes cy, cy removes bob, cy hears bob, cy removes dee"
  )
  expect admins_of(story.group()) == ["ann", "dee", "bob"]
}

// If dee's removal of ann counted, it would void the promotion by which bob beat cy.
test "a removal that has been answered doesn't reopen an earlier duel" {
  var story = Story.new()
  story.tell("{opening}, ann promotes bob, dee invites eve, dee promotes cy, dee promotes bob")
  story.tell("bob hears dee, cy hears dee, bob removes cy, cy removes bob")
  story.tell("cy removes ann, cy recruits ann")
  story.tell("ann removes dee, dee removes ann")
  expect admins_of(story.group()) == ["ann", "bob"]
}

test "a promotion that nobody in an old duel had heard of doesn't undo a later removal" {
  var story = Story.new()
  story.tell("{opening}, ann promotes bob")
  story.tell("dee invites eve, dee promotes bob, dee promotes cy, bob hears dee, cy hears dee")
  story.tell("bob removes cy, cy removes bob, bob hears cy, bob removes ann")
  expect admins_of(story.group()) == ["dee", "bob"]
}

test "a removal ends seniority, even for someone who comes back through their own recruit" {
  steps = "{opening}, ann promotes bob, ann promotes cy, sync, bob invites eve, bob promotes eve, "
    + "ann hears bob, ann removes bob, eve hears ann, eve recruits bob"
  expect before_and_after_duel(steps) == ["ann dee cy eve bob", "ann dee cy"]
}

test "a removal that had seen one side of a duel doesn't change who won it" {
  var story = Story.with_admins(["bob", "cy"])
  story.tell("bob removes cy, cy removes bob, ann hears bob, ann removes bob")
  expect admins_of(story.group()) == ["ann"]
}

test "but it does if it voids the promotion that made the winner senior" {
  var story = Story.new()
  story.tell("{opening}, {unseen_promotion}")
  story.tell("bob removes cy, cy removes bob, ann hears bob, ann removes bob")
  expect admins_of(story.group()) == ["ann", "dee", "cy"]
}

test "even a mistyped removal lengthens the chain behind a later promotion" {
  race = "ann promotes bob, dee invites eve, dee promotes cy, sync"
  expect before_and_after_duel("{opening}, {race}") == ["ann dee bob cy", "ann dee bob"]
  expect before_and_after_duel("{opening}, ann removes Bob, ann demotes Bob, {race}")
    == ["ann dee cy bob", "ann dee cy"]
}

test "a departure after a duel doesn't change who won it" {
  duel = "bob demotes cy, cy removes bob"
  lost = "cy removes bob: outranked in a circle of 2"
  expect outcome(["bob", "cy"], "{duel}, bob resigns") == ["ann* bob cy", lost]
  expect outcome(["bob", "cy"], "{duel}, cy leaves") == ["ann* bob*", lost]
}
