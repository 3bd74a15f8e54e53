// Two administrators who remove or demote each other at the same time. seniority.tests says who is
// senior, and stranger_duel.tests what happens if one is a stranger to the other.
import random
import ./action { Action, Change }
import ./group { Group }
import ./outcomes { admins_of, outcome, roles_in, seniors_and_juniors }
import ./stories { Story }

test "when two administrators remove only each other, the senior one stays" {
  expect outcome(["bob"], "ann removes bob, bob removes ann")
    == ["ann*", "bob removes ann: outranked in a circle of 2"]
  expect outcome(["cy", "bob"], "cy invites dee, cy removes bob, bob invites eve, bob removes cy")
    == [
      "ann* cy* dee",
      "bob invites eve: while cy removes bob",
      "bob removes cy: outranked in a circle of 2",
    ]
}

test "it's too late to strike back once you've seen your removal" {
  expect outcome(["bob"], "bob removes ann, sync, ann removes bob")
    == ["bob*", "ann removes bob: not admin, after bob removes ann"]
}

// Ends a quarrel, and tops it up so that at least two administrators are left.
fn after_quarrel(seed: Int) -> Story {
  var story = Story.random(seed, 12)
  story.sync()
  leader = admins_of(story.group())[0]
  deputy = if leader == "eve" { "dee" } else { "eve" }
  story.tell("{leader} invites {deputy}, {leader} promotes {deputy}, sync")
  story
}

test "whatever came before, the one who is listed first wins a duel" (seed: Int) {
  start = after_quarrel(seed)
  admins = admins_of(start.group())
  for (senior, junior) in seniors_and_juniors(start.group()) {
    var story = copy start
    story.tell("{senior} removes {junior}, {junior} removes {senior}")
    expect admins_of(story.group()) == admins.filter(admin => admin != junior)
  }
}

test "nothing that a junior and their recruits do stops a senior from removing them" (seed: Int) {
  var story = after_quarrel(seed), rng = random.new(seed)
  admins = admins_of(story.group())
  (senior, junior) = (admins[0], admins[admins.size - 1])
  before = roles_in(story.group())
  story.act(senior, :remove, junior)

  plotters = stories.people.filter(person => person == junior or not admins.has(person))
  for _ in 0..12 {
    author = plotters[rng.below(plotters.size)]
    other = plotters[rng.below(plotters.size)]
    match rng.below(4) {
      0 => story.act(author, :remove, senior)
      1 => story.act(author, :remove, stories.people[rng.below(stories.people.size)])
      2 => story.hear(author, other)
      else => story.recruit(author, other)
    }
  }

  after = roles_in(story.group())
  expect after == before.filter(((name, _)) => name != junior)
}

// Whether this removal or demotion would count, and leave its author in, if it weren't answered.
fn works_unanswered(start: Story, author: Str, change: Change, subject: Str) -> Bool {
  var story = copy start
  story.act(author, change, subject)
  group = story.group()
  before = start.actions()
  ousting = group.history.actions.find_where(action => not before.has(action))
    else panic("it has just been made")
  group.verdicts[ousting] is :counts and group.member(author)?.role == :admin
}

// Whether a duel that followed these actions has drawn a third ousting into its circle.
fn has_larger_circle(group: Group, before: [Action]) -> Bool {
  group.verdicts.any(
    verdict => verdict is :discarded(:outranked(circle))
      and circle.size > 2
      and circle.any(at => not before.has(group.history.actions[at]))
  )
}

// Tries each duel that this story could end with, and returns how many there were. It has no idea
// of seniority of its own, and expects the winner to be whoever was listed first before the duel.
fn expect_listed_first_to_win(
  start: Story,
  by_senior: Change = :remove,
  by_junior: Change = :remove,
) -> Int {
  var duels = 0
  for (senior, junior) in seniors_and_juniors(start.group()) {
    if not works_unanswered(start, senior, by_senior, junior) { continue }
    if not works_unanswered(start, junior, by_junior, senior) { continue }
    var story = copy start
    story.tell("{senior} {by_senior.word} {junior}, {junior} {by_junior.word} {senior}")
    group = story.group()
    if has_larger_circle(group, start.actions()) { continue }
    expect group.member(senior)?.role == :admin and group.member(junior)?.role != :admin
    expect by_senior is :demote or group.member(junior) is none
    duels += 1
  }

  duels
}

test "whatever each had heard, the one who is listed first wins a duel" (seed: Int) {
  _ = expect_listed_first_to_win(Story.drifting(seed, 20))
}

test "such stories have plenty of duels" {
  var duels = 0
  for seed in 0..100 {
    duels += expect_listed_first_to_win(Story.drifting(seed, 20))
  }

  expect duels >= 200
}

// Only about one story in 300 has a seniority that its duel puts in doubt, so this takes many.
test "the one who is listed first wins, even if other removals hang on the duel" {
  set_time_limit(120s)
  var duels = 0
  for seed in 0..2000 { duels += expect_listed_first_to_win(Story.recruiting(seed)) }
  expect duels >= 6000
}

test "the one who is listed first wins by demotion or removal, whoever has come and gone" {
  set_time_limit(120s)
  by_senior: Change = each(:remove, :demote)
  by_junior: Change = each(:remove, :demote)
  var duels = 0
  for seed in 0..200 {
    for start in [Story.drifting(seed, 20, :mixed), Story.recruiting(seed, :mixed)] {
      duels += expect_listed_first_to_win(start, by_senior, by_junior)
    }
  }

  expect duels >= 600
}

test "whatever is done to others, the founder survives a duel, and a stranger's changes no role" {
  set_time_limit(120s)
  var with_strangers = 0
  for seed in 0..300 {
    start = Story.estranged(seed, 8, :mixed, is_founder_safe: true)
    before = start.group()
    for rival in stories.people[1..] {
      var story = copy start
      by_ann = if seed % 2 == 0 { "removes" } else { "demotes" }
      by_rival = if seed % 3 == 0 { "demotes" } else { "removes" }
      story.tell("ann {by_ann} {rival}, {rival} {by_rival} ann")
      group = story.group()
      expect group.member("ann")?.role == :admin
      if stranger_count(group) > stranger_count(before) and not may_sway_seniority(before) {
        expect roles_in(group) == roles_in(before)
        with_strangers += 1
      }
    }
  }

  expect with_strangers >= 200
}

// Whether a strike at ann could answer an ousting of hers, which another circle's seniority would
// then leave out, and so go by an earlier promotion.
fn may_sway_seniority(group: Group) -> Bool {
  actions = group.history.actions
  promoted = actions.filter(action => action.verb is :promote).map(action => copy action.subject)
  Set.of(promoted).size < promoted.size and any at, action in actions {
    action.author == "ann" and action.verb is :remove | :demote and group.verdicts[at] is :counts
  }
}

fn stranger_count(group: Group) -> Int {
  group.verdicts.count(verdict => verdict is :discarded(:stranger))
}
