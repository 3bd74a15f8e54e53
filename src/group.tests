import random
import ./outcomes { admins_of, outcome, roles_in, seniors_and_juniors }
import ./stories { Story }

test "administrators invite, promote and remove" {
  expect outcome([], "sync") == ["ann*"]
  expect outcome([], "ann invites bob, ann invites cy, ann promotes cy") == ["ann* cy* bob"]
  expect outcome(["bob"], "bob invites cy, bob removes ann") == ["bob* cy"]
}

test "nobody else does" {
  expect outcome([], "ann invites bob, sync, bob invites cy, eve removes ann")
    == ["ann* bob", "bob invites cy: not admin, never was", "eve removes ann: not admin, never was"]
}

test "a promotion only empowers someone who has seen it" {
  expect outcome([], "ann invites bob, sync, ann promotes bob, bob invites cy")
    == ["ann* bob*", "bob invites cy: not admin, never was"]
}

test "only a member can be promoted" {
  expect outcome([], "ann promotes bob, sync, bob invites cy") == [
    "ann*",
    "ann promotes bob: not member, never was",
    "bob invites cy: not admin, needs ann promotes bob",
  ]
  expect outcome(["bob"], "ann removes bob, ann promotes bob")
    == ["ann*", "ann promotes bob: not member, after ann removes bob"]
}

test "a removal keeps what the remover had seen, and ends the role" {
  expect outcome(["bob"], "bob invites cy, sync, ann removes bob, sync, bob invites dee")
    == ["ann* cy", "bob invites dee: not admin, after ann removes bob"]
}

test "someone who is invited back starts again" {
  expect outcome(["bob", "cy"], "ann removes bob, ann invites bob") == ["ann* cy* bob"]
  expect outcome(["bob", "cy"], "ann removes bob, ann invites bob, ann promotes bob")
    == ["ann* cy* bob*"]
}

test "a repeated invitation or promotion changes nothing" {
  expect outcome(["bob", "cy"], "ann invites bob, ann promotes bob") == ["ann* bob* cy*"]
}

test "nobody removes themselves" {
  expect outcome([], "ann removes ann") == ["ann*", "ann removes ann: self"]
}

test "a removal voids concurrent actions, and keeps those that the remover had seen" {
  expect outcome(["bob"], "bob invites cy, ann hears bob, bob invites dee, ann removes bob")
    == ["ann* cy", "bob invites dee: while ann removes bob"]
}

test "a junior administrator can remove a senior one who doesn't answer" {
  expect outcome(["bob"], "ann invites cy, bob removes ann")
    == ["bob*", "ann invites cy: while bob removes ann"]
}

test "an invitation falls with the voided actions that it depended on" {
  steps = "ann removes bob, bob recruits cy, cy invites dee"
  expect outcome(["bob"], steps) == [
    "ann*",
    "bob invites cy: while ann removes bob",
    "bob promotes cy: while ann removes bob",
    "cy invites dee: not admin, needs bob promotes cy",
  ]
}

test "a promotion falls with its invitation, unless the promoter had seen another" {
  steps = "ann removes bob, bob invites dee, cy hears bob"
  expect outcome(["bob", "cy"], "{steps}, cy promotes dee") == [
    "ann* cy*",
    "bob invites dee: while ann removes bob",
    "cy promotes dee: not member, needs bob invites dee",
  ]
  expect outcome(["bob", "cy"], "{steps}, cy invites dee, cy promotes dee")
    == ["ann* cy* dee*", "bob invites dee: while ann removes bob"]
}

test "a voided removal voids nothing" {
  expect outcome(["bob", "cy"], "cy removes bob, bob removes ann, ann invites dee")
    == ["ann* cy* dee", "bob removes ann: while cy removes bob"]
}

test "an outsider's removal voids nothing" {
  expect outcome([], "eve removes ann, ann invites bob")
    == ["ann* bob", "eve removes ann: not admin, never was"]
}

test "a removal beats an invitation or a promotion that was made at the same time" {
  expect outcome(["bob"], "ann invites cy, sync, ann promotes cy, bob removes cy")
    == ["ann* bob*", "ann promotes cy: while bob removes cy"]
  expect outcome(["bob", "cy"], "ann removes cy, ann invites cy, bob removes cy")
    == ["ann* bob*", "ann invites cy: while bob removes cy"]
}

test "with two removers, an action is only kept if both had seen it" {
  expect outcome(["bob", "cy"], "cy invites dee, ann hears cy, ann removes cy, bob removes cy")
    == ["ann* bob*", "cy invites dee: while bob removes cy"]
}

test "it's too late to strike back once you've seen your removal" {
  expect outcome(["bob"], "bob removes ann, sync, ann removes bob")
    == ["bob*", "ann removes bob: not admin, after bob removes ann"]
}

test "when two administrators remove only each other, the senior one stays" {
  expect outcome(["bob"], "ann removes bob, bob removes ann")
    == ["ann*", "bob removes ann: outranked in a circle of 2"]
  expect outcome(["cy", "bob"], "cy invites dee, cy removes bob, bob invites eve, bob removes cy")
    == [
      "ann* cy* dee",
      "bob invites eve: while cy removes bob",
      "bob removes cy: outranked in a circle of 2",
    ]
}

test "seniority goes by promotion, and is lost by a removal" {
  duel = "sync, bob removes cy, cy removes bob"
  expect outcome([], "ann invites bob, ann invites cy, ann promotes cy, ann promotes bob, {duel}")
    == ["ann* cy*", "bob removes cy: outranked in a circle of 2"]
  expect outcome(["bob", "cy"], "ann removes bob, ann invites bob, ann promotes bob, {duel}")
    == ["ann* cy*", "bob removes cy: outranked in a circle of 2"]
}

test "a forged early promotion gives no seniority" {
  steps = "ann invites cy, cy hears ann, cy promotes cy, ann invites bob, ann promotes bob"
  expect outcome([], "{steps}, ann promotes cy, sync, bob removes cy, cy removes bob") == [
    "ann* bob*",
    "cy promotes cy: not admin, never was",
    "cy removes bob: outranked in a circle of 2",
  ]
}

test "in a circle of three, the most senior is spared, and the rules settle the rest" {
  expect outcome(["bob", "cy"], "ann removes bob, bob removes cy, cy removes ann") == [
    "ann* cy*",
    "bob removes cy: while ann removes bob",
    "cy removes ann: outranked in a circle of 3",
  ]
}

test "in a circle of four, every other administrator stays" {
  steps = "ann removes dee, dee removes bob, bob removes cy, cy removes ann"
  expect outcome(["bob", "cy", "dee"], steps) == [
    "ann* bob*",
    "cy removes ann: outranked in a circle of 4",
    "dee removes bob: while ann removes dee",
  ]
}

test "seniority doesn't save someone from a removal outside the circle" {
  expect outcome(["bob", "cy"], "ann removes bob, bob removes ann, cy removes ann")
    == ["bob* cy*", "ann removes bob: while cy removes ann"]
}

test "a circle that waits on another is settled after it" {
  steps = "ann removes bob, bob removes ann, ann removes cy, cy removes dee, dee removes cy"
  expect outcome(["bob", "cy", "dee"], steps) == [
    "ann* dee*",
    "bob removes ann: outranked in a circle of 2",
    "cy removes dee: while ann removes cy",
  ]
}

// cy is an administrator, and senior to dee, whether or not bob's promotion of him counts. So
// nothing that ann does can void his removal of her.
test "a repeated promotion doesn't draw a removal into a circle" {
  steps = "ann invites cy, sync, bob promotes cy, ann invites dee, ann promotes cy, "
    + "ann promotes dee, dee hears ann, cy hears ann, {each("cy hears cy", "cy hears bob")}, "
    + "ann removes bob, cy removes ann, cy removes dee, dee removes cy"
  expect outcome(["bob"], steps) == [
    "bob* cy*",
    "ann removes bob: while cy removes ann",
    "dee removes cy: outranked in a circle of 2",
  ]
}

test "a new administrator can defend a senior one, but can't oust one" {
  ousting = "ann removes bob, bob recruits cy, cy removes ann"
  expect outcome(["bob"], ousting) == [
    "ann*",
    "bob invites cy: while ann removes bob",
    "bob promotes cy: while ann removes bob",
    "cy removes ann: outranked in a circle of 2",
  ]

  defending = "bob removes ann, ann recruits cy, cy removes bob"
  expect outcome(["bob"], defending) == ["ann* cy*", "bob removes ann: outranked in a circle of 2"]
}

test "a demotion takes the role and its seniority, and leaves a member's place in the list" {
  expect outcome(["bob"], "ann invites cy, sync, bob demotes ann") == ["bob* ann cy"]
  expect outcome(["bob", "cy"], "ann demotes bob, ann promotes bob") == ["ann* cy* bob*"]
}

test "a demotion voids a promotion at the same time, even of a plain member, but no invitation" {
  expect outcome(["bob"], "ann invites cy, sync, ann demotes cy, bob invites cy, bob promotes cy")
    == ["ann* bob* cy", "bob promotes cy: while ann demotes cy"]
}

test "a circle spares its most senior target from both demotion and removal" {
  expect outcome(["bob"], "ann demotes bob, bob demotes ann, bob removes ann") == [
    "ann* bob",
    "bob demotes ann: outranked in a circle of 3",
    "bob removes ann: outranked in a circle of 3",
  ]
  expect outcome(["bob", "cy"], "ann demotes bob, bob removes cy, cy demotes ann") == [
    "ann* cy* bob",
    "bob removes cy: while ann demotes bob",
    "cy demotes ann: outranked in a circle of 3",
  ]
}

test "a departure after a duel doesn't change who won it" {
  duel = "bob demotes cy, cy removes bob"
  lost = "cy removes bob: outranked in a circle of 2"
  expect outcome(["bob", "cy"], "{duel}, bob resigns") == ["ann* bob cy", lost]
  expect outcome(["bob", "cy"], "{duel}, cy leaves") == ["ann* bob*", lost]
}

test "every action in a quarrel gets a verdict" (seed: Int) {
  group = Story.random(seed, 30).group()
  expect group.verdicts.all(verdict => verdict is not :undecided)
}

// Ends a quarrel, and tops it up so that at least two administrators are left.
fn after_quarrel(seed: Int) -> Story {
  var story = Story.random(seed, 12)
  story.sync()
  leader = admins_of(story.group())[0]
  deputy = if leader == "eve" { "dee" } else { "eve" }
  story.tell("{leader} invites {deputy}, {leader} promotes {deputy}, sync")
  story
}

test "whatever came before, the one who is listed first wins a duel" (seed: Int) {
  start = after_quarrel(seed)
  admins = admins_of(start.group())
  for (senior, junior) in seniors_and_juniors(start.group()) {
    var story = copy start
    story.tell("{senior} removes {junior}, {junior} removes {senior}")
    expect admins_of(story.group()) == admins.filter(admin => admin != junior)
  }
}

test "nothing that a junior and their recruits do stops a senior from removing them" (seed: Int) {
  var story = after_quarrel(seed), rng = random.new(seed)
  admins = admins_of(story.group())
  (senior, junior) = (admins[0], admins[admins.size - 1])
  before = roles_in(story.group())
  story.act(senior, :remove, junior)

  plotters = stories.people.filter(person => person == junior or not admins.has(person))
  for _ in 0..12 {
    author = plotters[rng.below(plotters.size)]
    other = plotters[rng.below(plotters.size)]
    match rng.below(4) {
      0 => story.act(author, :remove, senior)
      1 => story.act(author, :remove, stories.people[rng.below(stories.people.size)])
      2 => story.hear(author, other)
      else => story.recruit(author, other)
    }
  }

  after = roles_in(story.group())
  expect after == before.filter(((name, _)) => name != junior)
}
