// Who may act, and how roles are given.
import ./outcomes { outcome }

test "administrators invite, promote and remove" {
  expect outcome([], "sync") == ["ann*"]
  expect outcome([], "ann invites bob, ann invites cy, ann promotes cy") == ["ann* cy* bob"]
  expect outcome(["bob"], "bob invites cy, bob removes ann") == ["bob* cy"]
}

test "nobody else does" {
  expect outcome([], "ann invites bob, sync, bob invites cy, eve removes ann")
    == ["ann* bob", "bob invites cy: not admin, never was", "eve removes ann: not admin, never was"]
}

test "a promotion only empowers someone who has seen it" {
  expect outcome([], "ann invites bob, sync, ann promotes bob, bob invites cy")
    == ["ann* bob*", "bob invites cy: not admin, never was"]
}

test "only a member can be promoted" {
  expect outcome([], "ann promotes bob, sync, bob invites cy") == [
    "ann*",
    "ann promotes bob: not member, never was",
    "bob invites cy: not admin, needs ann promotes bob",
  ]
  expect outcome(["bob"], "ann removes bob, ann promotes bob")
    == ["ann*", "ann promotes bob: not member, after ann removes bob"]
}

test "someone who is invited back starts again" {
  expect outcome(["bob", "cy"], "ann removes bob, ann invites bob") == ["ann* cy* bob"]
  expect outcome(["bob", "cy"], "ann removes bob, ann invites bob, ann promotes bob")
    == ["ann* cy* bob*"]
}

test "a repeated invitation or promotion changes nothing" {
  expect outcome(["bob", "cy"], "ann invites bob, ann promotes bob") == ["ann* bob* cy*"]
}

test "an invitation falls with the voided actions that it depended on" {
  steps = "ann removes bob, bob recruits cy, cy invites dee"
  expect outcome(["bob"], steps) == [
    "ann*",
    "bob invites cy: while ann removes bob",
    "bob promotes cy: while ann removes bob",
    "cy invites dee: not admin, needs bob promotes cy",
  ]
}

test "a promotion falls with its invitation, unless the promoter had seen another" {
  steps = "ann removes bob, bob invites dee, cy hears bob"
  expect outcome(["bob", "cy"], "{steps}, cy promotes dee") == [
    "ann* cy*",
    "bob invites dee: while ann removes bob",
    "cy promotes dee: not member, needs bob invites dee",
  ]
  expect outcome(["bob", "cy"], "{steps}, cy invites dee, cy promotes dee")
    == ["ann* cy* dee*", "bob invites dee: while ann removes bob"]
}
