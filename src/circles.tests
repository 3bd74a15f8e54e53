// Circles that are wider than a duel, or that wait for each other.
import ./outcomes { admins_of, outcome }
import ./stories { Story, opening }

test "in a circle of three, the most senior is spared, and the rules settle the rest" {
  expect outcome(["bob", "cy"], "ann removes bob, bob removes cy, cy removes ann") == [
    "ann* cy*",
    "bob removes cy: while ann removes bob",
    "cy removes ann: outranked in a circle of 3",
  ]
}

test "in a circle of four, every other administrator stays" {
  steps = "ann removes dee, dee removes bob, bob removes cy, cy removes ann"
  expect outcome(["bob", "cy", "dee"], steps) == [
    "ann* bob*",
    "cy removes ann: outranked in a circle of 4",
    "dee removes bob: while ann removes dee",
  ]
}

test "a circle spares its most senior target from both demotion and removal" {
  expect outcome(["bob"], "ann demotes bob, bob demotes ann, bob removes ann") == [
    "ann* bob",
    "bob demotes ann: outranked in a circle of 3",
    "bob removes ann: outranked in a circle of 3",
  ]
  expect outcome(["bob", "cy"], "ann demotes bob, bob removes cy, cy demotes ann") == [
    "ann* cy* bob",
    "bob removes cy: while ann demotes bob",
    "cy demotes ann: outranked in a circle of 3",
  ]
}

test "seniority doesn't save someone from a removal outside the circle" {
  expect outcome(["bob", "cy"], "ann removes bob, bob removes ann, cy removes ann")
    == ["bob* cy*", "ann removes bob: while cy removes ann"]
}

test "a new administrator can defend a senior one, but can't oust one" {
  ousting = "ann removes bob, bob recruits cy, cy removes ann"
  expect outcome(["bob"], ousting) == [
    "ann*",
    "bob invites cy: while ann removes bob",
    "bob promotes cy: while ann removes bob",
    "cy removes ann: outranked in a circle of 2",
  ]

  defending = "bob removes ann, ann recruits cy, cy removes bob"
  expect outcome(["bob"], defending) == ["ann* cy*", "bob removes ann: outranked in a circle of 2"]
}

// cy is an administrator, and senior to dee, whether or not bob's promotion of him counts. So
// nothing that ann does can void his removal of her.
test "a repeated promotion doesn't draw a removal into a circle" {
  steps = "ann invites cy, sync, bob promotes cy, ann invites dee, ann promotes cy, "
    + "ann promotes dee, dee hears ann, cy hears ann, {each("cy hears cy", "cy hears bob")}, "
    + "ann removes bob, cy removes ann, cy removes dee, dee removes cy"
  expect outcome(["bob"], steps) == [
    "bob* cy*",
    "ann removes bob: while cy removes ann",
    "dee removes cy: outranked in a circle of 2",
  ]
}

test "a circle that waits on another is settled after it" {
  steps = "ann removes bob, bob removes ann, ann removes cy, cy removes dee, dee removes cy"
  expect outcome(["bob", "cy", "dee"], steps) == [
    "ann* dee*",
    "bob removes ann: outranked in a circle of 2",
    "cy removes dee: while ann removes cy",
  ]
}

// cy was promoted by both dee and eve, so their duel leaves cy's removal of ann open, and with it
// ann's of dee. That's a circle of four removals, in which ann is the one who is spared.
test "a duel that other removals hang on can be part of a larger circle" {
  var story = Story.new()
  story.tell("{opening}, ann invites eve, sync, ann promotes eve, eve hears ann, eve promotes cy")
  story.tell("dee promotes cy, cy hears dee, ann hears cy, cy hears eve")
  story.tell("cy removes ann, ann removes dee, dee removes eve, eve removes dee")
  expect admins_of(story.group()) == ["ann", "eve", "cy"]
}

// Here eve is a stranger to dee, so dee's removal can't put her promotion of cy in doubt.
test "but a removal of a stranger only stops their answer, and draws in nothing else of theirs" {
  var story = Story.new()
  story.tell("{opening}, ann recruits eve, eve promotes cy")
  story.tell("dee promotes cy, cy hears dee, ann hears cy, cy hears eve")
  story.tell("cy removes ann, ann removes dee, dee removes eve, eve removes dee")
  expect admins_of(story.group()) == ["dee", "cy", "eve"]
}

// Without the first duel, cy is listed before bob. Without the second, ann is listed before dee.
// But if cy wins, his removal of ann counts, so they can't both stay.
test "of two duels that hang on each other, only one may go by the list" {
  var story = Story.new()
  story.tell("{opening}, ann promotes bob, dee invites eve, dee promotes cy, dee promotes bob")
  story.tell("bob hears dee, ann hears dee, cy hears ann, cy removes ann")
  story.tell("bob removes cy, cy removes bob, ann removes dee, dee removes ann")
  expect admins_of(story.group()) == ["dee", "cy"]
}
