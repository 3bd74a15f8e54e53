import ./outcomes { admins_of, outcome, roles_in, seniors_and_juniors }
import ./stories { Story }

test "administrators invite, promote and remove" {
  expect outcome([], "sync") == ["ann*"]
  expect outcome([], "ann invites bob, ann invites cy, ann promotes cy") == ["ann* cy* bob"]
  expect outcome(["bob"], "bob invites cy, bob removes ann") == ["bob* cy"]
}

test "nobody else does" {
  expect outcome([], "ann invites bob, sync, bob invites cy, eve removes ann")
    == ["ann* bob", "bob invites cy: not admin, never was", "eve removes ann: not admin, never was"]
}

test "a promotion only empowers someone who has seen it" {
  expect outcome([], "ann invites bob, sync, ann promotes bob, bob invites cy")
    == ["ann* bob*", "bob invites cy: not admin, never was"]
}

test "only a member can be promoted" {
  expect outcome([], "ann promotes bob, sync, bob invites cy") == [
    "ann*",
    "ann promotes bob: not member, never was",
    "bob invites cy: not admin, needs ann promotes bob",
  ]
  expect outcome(["bob"], "ann removes bob, ann promotes bob")
    == ["ann*", "ann promotes bob: not member, after ann removes bob"]
}

test "a removal keeps what the remover had seen, and ends the role" {
  expect outcome(["bob"], "bob invites cy, sync, ann removes bob, sync, bob invites dee")
    == ["ann* cy", "bob invites dee: not admin, after ann removes bob"]
}

test "someone who is invited back starts again" {
  expect outcome(["bob", "cy"], "ann removes bob, ann invites bob") == ["ann* cy* bob"]
  expect outcome(["bob", "cy"], "ann removes bob, ann invites bob, ann promotes bob")
    == ["ann* cy* bob*"]
}

test "a repeated invitation or promotion changes nothing" {
  expect outcome(["bob", "cy"], "ann invites bob, ann promotes bob") == ["ann* bob* cy*"]
}

test "nobody removes themselves" {
  expect outcome([], "ann removes ann") == ["ann*", "ann removes ann: self"]
}

test "a removal voids concurrent actions, and keeps those that the remover had seen" {
  expect outcome(["bob"], "bob invites cy, ann hears bob, bob invites dee, ann removes bob")
    == ["ann* cy", "bob invites dee: while ann removes bob"]
}

test "a junior administrator can remove a senior one who doesn't answer" {
  expect outcome(["bob"], "ann invites cy, bob removes ann")
    == ["bob*", "ann invites cy: while bob removes ann"]
}

test "an invitation falls with the voided actions that it depended on" {
  steps = "ann removes bob, bob recruits cy, cy invites dee"
  expect outcome(["bob"], steps) == [
    "ann*",
    "bob invites cy: while ann removes bob",
    "bob promotes cy: while ann removes bob",
    "cy invites dee: not admin, needs bob promotes cy",
  ]
}

test "a promotion falls with its invitation, unless the promoter had seen another" {
  steps = "ann removes bob, bob invites dee, cy hears bob"
  expect outcome(["bob", "cy"], "{steps}, cy promotes dee") == [
    "ann* cy*",
    "bob invites dee: while ann removes bob",
    "cy promotes dee: not member, needs bob invites dee",
  ]
  expect outcome(["bob", "cy"], "{steps}, cy invites dee, cy promotes dee")
    == ["ann* cy* dee*", "bob invites dee: while ann removes bob"]
}

test "a voided removal voids nothing" {
  expect outcome(["bob", "cy"], "cy removes bob, bob removes ann, ann invites dee")
    == ["ann* cy* dee", "bob removes ann: while cy removes bob"]
}

test "an outsider's removal voids nothing" {
  expect outcome([], "eve removes ann, ann invites bob")
    == ["ann* bob", "eve removes ann: not admin, never was"]
}

test "a removal beats an invitation or a promotion that was made at the same time" {
  expect outcome(["bob"], "ann invites cy, sync, ann promotes cy, bob removes cy")
    == ["ann* bob*", "ann promotes cy: while bob removes cy"]
  expect outcome(["bob", "cy"], "ann removes cy, ann invites cy, bob removes cy")
    == ["ann* bob*", "ann invites cy: while bob removes cy"]
}

test "with two removers, an action is only kept if both had seen it" {
  expect outcome(["bob", "cy"], "cy invites dee, ann hears cy, ann removes cy, bob removes cy")
    == ["ann* bob*", "cy invites dee: while bob removes cy"]
}

test "a demotion takes the role and its seniority, and leaves a member's place in the list" {
  expect outcome(["bob"], "ann invites cy, sync, bob demotes ann") == ["bob* ann cy"]
  expect outcome(["bob", "cy"], "ann demotes bob, ann promotes bob") == ["ann* cy* bob*"]
}

test "a demotion voids a promotion at the same time, even of a plain member, but no invitation" {
  expect outcome(["bob"], "ann invites cy, sync, ann demotes cy, bob invites cy, bob promotes cy")
    == ["ann* bob* cy", "bob promotes cy: while ann demotes cy"]
}

test "every action in a quarrel gets a verdict" (seed: Int) {
  group = Story.random(seed, 30).group()
  expect group.verdicts.all(verdict => verdict is not :undecided)
}
