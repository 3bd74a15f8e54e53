// Duels between administrators who hold different actions. These tests have no idea of seniority of
// their own. They expect the winner to be whoever the report listed first before the duel.
import ./action { Action, Change }
import ./group { Group }
import ./outcomes { admins_of, roles_in, seniors_and_juniors }
import ./stories { Story }

// The administrators after this story, and then after bob and cy have also removed each other.
fn before_and_after_duel(steps: Str) -> List<Text> {
  var story = Story.new()
  story.tell(steps)
  before = admins_of(story.group())
  story.tell("bob removes cy, cy removes bob")
  [before.join(" "), admins_of(story.group()).join(" ")]
}

const opening = "ann invites bob, ann invites cy, ann invites dee, ann promotes dee, sync"

// dee promotes bob, unknown to everyone. Then ann promotes cy and bob, and tells them.
const unseen_promotion = "dee promotes bob, ann invites eve, ann promotes cy, ann promotes bob, "
  + "bob hears ann, cy hears ann"

test "a promotion gives seniority even if its subject hasn't heard of it" {
  expect before_and_after_duel(
    "{opening}, {unseen_promotion}, {each("cy hears dee", "cy hears cy")}"
  ) == ["ann dee bob cy", "ann dee bob"]
}

test "a void promotion that its subject hasn't heard of gives none" {
  expect before_and_after_duel("{opening}, {unseen_promotion}, ann removes dee")
    == ["ann cy bob", "ann cy"]
}

test "a duel waits for another that decides whether such a promotion is void" {
  expect before_and_after_duel("{opening}, {unseen_promotion}, ann removes dee, dee removes ann")
    == ["ann cy bob", "ann cy"]
}

// dee's promotion of cy is void, since eve removed dee. cy made eve an administrator, and bob
// hasn't heard of that, so the duel puts it all in doubt.
const void_promotion = "ann invites eve, sync, dee promotes cy, ann invites zed, ann promotes bob, "
  + "ann promotes cy, bob hears ann, cy hears ann, cy promotes eve, eve hears cy, eve removes dee"

test "a void promotion gives no seniority, even if the duel puts its fate in doubt" {
  expect before_and_after_duel("{opening}, {void_promotion}, {each("cy hears cy", "cy hears eve")}")
    == ["ann bob cy eve", "ann dee bob"]
}

test "nor does one that was ended in an earlier duel, which this one puts in doubt" {
  steps = "{opening}, ann promotes cy, ann promotes bob, sync, ann removes cy, cy removes ann, "
    + "bob hears ann, bob recruits cy"
  expect before_and_after_duel(steps) == ["ann dee bob cy", "ann dee bob"]
}

test "the loser can't win after all by voiding the winner's promotion afterward" {
  var story = Story.new()
  story.tell(
    "{opening}, {unseen_promotion}, bob removes cy, cy removes bob, cy hears bob, cy removes dee"
  )
  expect admins_of(story.group()) == ["ann", "dee", "bob"]
}

// If dee's removal of ann counted, it would void the promotion by which bob beat cy.
test "a removal that has been answered doesn't reopen an earlier duel" {
  var story = Story.new()
  story.tell("{opening}, ann promotes bob, dee invites eve, dee promotes cy, dee promotes bob")
  story.tell("bob hears dee, cy hears dee, bob removes cy, cy removes bob")
  story.tell("cy removes ann, cy recruits ann")
  story.tell("ann removes dee, dee removes ann")
  expect admins_of(story.group()) == ["ann", "bob"]
}

test "a promotion that nobody in an old duel had heard of doesn't undo a later removal" {
  var story = Story.new()
  story.tell("{opening}, ann promotes bob")
  story.tell("dee invites eve, dee promotes bob, dee promotes cy, bob hears dee, cy hears dee")
  story.tell("bob removes cy, cy removes bob, bob hears cy, bob removes ann")
  expect admins_of(story.group()) == ["dee", "bob"]
}

test "a removal ends seniority, even for someone who comes back through their own recruit" {
  steps = "{opening}, ann promotes bob, ann promotes cy, sync, bob invites eve, bob promotes eve, "
    + "ann hears bob, ann removes bob, eve hears ann, eve recruits bob"
  expect before_and_after_duel(steps) == ["ann dee cy eve bob", "ann dee cy"]
}

test "a removal that had seen one side of a duel doesn't change who won it" {
  var story = Story.with_admins(["bob", "cy"])
  story.tell("bob removes cy, cy removes bob, ann hears bob, ann removes bob")
  expect admins_of(story.group()) == ["ann"]
}

test "but it does if it voids the promotion that made the winner senior" {
  var story = Story.new()
  story.tell("{opening}, {unseen_promotion}")
  story.tell("bob removes cy, cy removes bob, ann hears bob, ann removes bob")
  expect admins_of(story.group()) == ["ann", "dee", "cy"]
}

// cy was promoted by both dee and eve, so their duel leaves cy's removal of ann open, and with it
// ann's of dee. That's a circle of four removals, in which ann is the one who is spared.
test "a duel that other removals hang on can be part of a larger circle" {
  var story = Story.new()
  story.tell("{opening}, ann invites eve, sync, ann promotes eve, eve hears ann, eve promotes cy")
  story.tell("dee promotes cy, cy hears dee, ann hears cy, cy hears eve")
  story.tell("cy removes ann, ann removes dee, dee removes eve, eve removes dee")
  expect admins_of(story.group()) == ["ann", "eve", "cy"]
}

// Here eve is a stranger to dee, so dee's removal can't put her promotion of cy in doubt.
test "but a removal of a stranger only stops their answer, and draws in nothing else of theirs" {
  var story = Story.new()
  story.tell("{opening}, ann recruits eve, eve promotes cy")
  story.tell("dee promotes cy, cy hears dee, ann hears cy, cy hears eve")
  story.tell("cy removes ann, ann removes dee, dee removes eve, eve removes dee")
  expect admins_of(story.group()) == ["dee", "cy", "eve"]
}

// Without the first duel, cy is listed before bob. Without the second, ann is listed before dee.
// But if cy wins, his removal of ann counts, so they can't both stay.
test "of two duels that hang on each other, only one may go by the list" {
  var story = Story.new()
  story.tell("{opening}, ann promotes bob, dee invites eve, dee promotes cy, dee promotes bob")
  story.tell("bob hears dee, ann hears dee, cy hears ann, cy removes ann")
  story.tell("bob removes cy, cy removes bob, ann removes dee, dee removes ann")
  expect admins_of(story.group()) == ["dee", "cy"]
}

// Whether this removal or demotion would count, and leave its author in, if it weren't answered.
fn works_unanswered(start: Story, author: Str, change: Change, subject: Str) -> Bool {
  var story = copy start
  story.act(author, change, subject)
  group = story.group()
  before = start.actions()
  removal = group.history.actions.find_where(action => not before.has(action))
    else panic("it has just been made")
  group.verdicts[removal] is :counts and group.member(author)?.role == :admin
}

// Whether a duel that followed these actions has drawn a third removal into its circle.
fn has_larger_circle(group: Group, before: [Action]) -> Bool {
  group.verdicts.any(
    verdict => verdict is :discarded(:outranked(circle))
      and circle.size > 2
      and circle.any(at => not before.has(group.history.actions[at]))
  )
}

// Tries each duel that this story could end with, and returns how many there were.
fn expect_listed_first_to_win(
  start: Story,
  by_senior: Change = :remove,
  by_junior: Change = :remove,
) -> Int {
  var duels = 0
  for (senior, junior) in seniors_and_juniors(start.group()) {
    if not works_unanswered(start, senior, by_senior, junior) { continue }
    if not works_unanswered(start, junior, by_junior, senior) { continue }
    var story = copy start
    story.tell("{senior} {by_senior.word} {junior}, {junior} {by_junior.word} {senior}")
    group = story.group()
    if has_larger_circle(group, start.actions()) { continue }
    expect group.member(senior)?.role == :admin and group.member(junior)?.role != :admin
    expect by_senior is :demote or group.member(junior) is none
    duels += 1
  }

  duels
}

test "whatever each had heard, the one who is listed first wins a duel" (seed: Int) {
  _ = expect_listed_first_to_win(Story.drifting(seed, 20))
}

test "such stories have plenty of duels" {
  var duels = 0
  for seed in 0..100 {
    duels += expect_listed_first_to_win(Story.drifting(seed, 20))
  }

  expect duels >= 200
}

// Only about one story in 300 has a seniority that its duel puts in doubt, so this takes many.
test "the one who is listed first wins, even if other removals hang on the duel" {
  set_time_limit(120s)
  var duels = 0
  for seed in 0..2000 { duels += expect_listed_first_to_win(Story.recruiting(seed)) }
  expect duels >= 6000
}

test "the one who is listed first wins by demotion or removal, whoever has come and gone" {
  set_time_limit(120s)
  by_senior: Change = each(:remove, :demote)
  by_junior: Change = each(:remove, :demote)
  var duels = 0
  for seed in 0..200 {
    for start in [Story.drifting(seed, 20, :mixed), Story.recruiting(seed, :mixed)] {
      duels += expect_listed_first_to_win(start, by_senior, by_junior)
    }
  }

  expect duels >= 600
}

test "even a mistyped removal lengthens the chain behind a later promotion" {
  race = "ann promotes bob, dee invites eve, dee promotes cy, sync"
  expect before_and_after_duel("{opening}, {race}") == ["ann dee bob cy", "ann dee bob"]
  expect before_and_after_duel("{opening}, ann removes Bob, ann demotes Bob, {race}")
    == ["ann dee cy bob", "ann dee cy"]
}
