// Reads what became of a story, for tests.
import ./group { Group }
import ./roles { Role }
import ./stories { Story }
import ./verdict { Lack, Reason }

// The most senior is first.
pub fn admins_of(group: Group) -> List<Text> {
  group.members().filter(member => member.role is :admin).map(member => copy member.name)
}

pub fn roles_in(group: Group) -> List<(Text, Role)> {
  group.members().map(member => (copy member.name, member.role))
}

// Every pair of administrators, in the order that the group lists them.
pub fn seniors_and_juniors(group: Group) -> List<(Text, Text)> {
  admins = admins_of(group)
  var pairs = List<(Text, Text)>()
  for rank, senior in admins {
    for junior in admins[rank + 1..] { pairs.push((senior, junior)) }
  }

  pairs
}

// Tells a story that begins with ann and these other administrators. Returns the members, with a
// star for an administrator, and then a line for each discarded action, in alphabetical order.
pub fn outcome(admins: [Str], steps: Str) -> List<Text> {
  var story = Story.with_admins(admins)
  story.tell(steps)
  group = story.group()
  members =
    group.members().map(member => member.name + if member.role is :admin { "*" } else { "" })
  var discarded = List<Text>()
  for at in 0..group.history.size() {
    if group.reason(at) is some(reason) {
      discarded.push("{said(group, at)}: {reason_text(group, at, reason)}")
    }
  }

  [members.join(" ")] + discarded.sorted()
}

fn said(group: Group, at: Size) -> Text { group.history.actions[at].sentence() }

fn reason_text(group: Group, at: Size, reason: Reason) -> Text {
  match reason {
    :self_ousting => "self"
    :stranger => "stranger"
    :author_not_admin(lack) => "not admin, {lack_text(group, at, lack)}"
    :subject_not_member(lack) => "not member, {lack_text(group, at, lack)}"
    :concurrent_ending(ending) => "while {said(group, ending)}"
    :outranked(circle) => "outranked in a circle of {circle.size}"
    :no_administrator => "needed"
    :set_aside => panic("a Group claims to have no such reason")
  }
}

fn lack_text(group: Group, at: Size, lack: Lack) -> Text {
  match lack {
    :never_granted => "never was"
    :discarded_grant(grant) => "needs {said(group, grant)}"
    :ended => "after {said(group, group.last_ending(at))}"
  }
}
