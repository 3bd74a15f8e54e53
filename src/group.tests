import ./stories { Story }
import ./verdict { Lack, Reason }

// Tells a story that begins with ann and these other administrators. Returns the members, with a
// star for an administrator, and then a line for each discarded action, in alphabetical order.
fn ending(admins: [Str], steps: Str) -> List<Text> {
  var story = Story.with_admins(admins)
  story.tell(steps)
  group = Group.of(story.actions())
  members =
    group.members().map(member => member.name + if member.role is :admin { "*" } else { "" })
  var discarded = List<Text>()
  for at, verdict in group.verdicts {
    if verdict is :discarded(reason) {
      discarded.push("{said(group, at)}: {reason_text(group, reason)}")
    }
  }

  [members.join(" ")] + discarded.sorted()
}

fn said(group: Group, at: Size) -> Text { group.history.actions[at].sentence() }

fn reason_text(group: Group, reason: Reason) -> Text {
  match reason {
    :self_removal => "self"
    :author_not_admin(lack) => "not admin, {lack_text(group, lack)}"
    :subject_not_member(lack) => "not member, {lack_text(group, lack)}"
  }
}

fn lack_text(group: Group, lack: Lack) -> Text {
  match lack {
    :never_granted => "never was"
    :discarded_grant(grant) => "needs {said(group, grant)}"
    :removed(removal) => "after {said(group, removal)}"
  }
}

test "administrators invite, promote and remove" {
  expect ending([], "sync") == ["ann*"]
  expect ending([], "ann invites bob, ann invites cy, ann promotes cy") == ["ann* cy* bob"]
  expect ending(["bob"], "bob invites cy, bob removes ann") == ["bob* cy"]
}

test "nobody else does" {
  expect ending([], "ann invites bob, sync, bob invites cy, eve removes ann")
    == ["ann* bob", "bob invites cy: not admin, never was", "eve removes ann: not admin, never was"]
}

test "a promotion only empowers someone who has seen it" {
  expect ending([], "ann invites bob, sync, ann promotes bob, bob invites cy")
    == ["ann* bob*", "bob invites cy: not admin, never was"]
}

test "only a member can be promoted" {
  expect ending([], "ann promotes bob, sync, bob invites cy") == [
    "ann*",
    "ann promotes bob: not member, never was",
    "bob invites cy: not admin, needs ann promotes bob",
  ]
  expect ending(["bob"], "ann removes bob, ann promotes bob")
    == ["ann*", "ann promotes bob: not member, after ann removes bob"]
}

test "a removal keeps what the remover had seen, and ends the role" {
  expect ending(["bob"], "bob invites cy, sync, ann removes bob, sync, bob invites dee")
    == ["ann* cy", "bob invites dee: not admin, after ann removes bob"]
}

test "someone who is invited back starts again" {
  expect ending(["bob", "cy"], "ann removes bob, ann invites bob") == ["ann* cy* bob"]
  expect ending(["bob", "cy"], "ann removes bob, ann invites bob, ann promotes bob")
    == ["ann* cy* bob*"]
}

test "a repeated invitation or promotion changes nothing" {
  expect ending(["bob", "cy"], "ann invites bob, ann promotes bob") == ["ann* bob* cy*"]
}

test "nobody removes themselves" {
  expect ending([], "ann removes ann") == ["ann*", "ann removes ann: self"]
}
