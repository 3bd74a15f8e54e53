// What a set of actions adds up to: a verdict on each, and the members.
import ./action { Action, Name }
import ./history { History }
import ./roles { Role, standing }
import ./rules
import ./verdict { Verdict }

pub type Group { pub readonly history: History, pub readonly verdicts: List<Verdict> }

pub data Member {
  name: Name,
  role: Role,
  since: Size,  // The action that gave them this role.
}

pub fn Group.of(actions: [Action]) -> Group {
  history = History.of(actions)
  var verdicts = List.filled(history.size(), Verdict.undecided)
  while decide_each(history, edit verdicts, List.filled_by(history.size(), at => at)) {}
  Group { history, verdicts }
}

// Returns true if it reached any new verdict.
fn decide_each(history: History, edit verdicts: List<Verdict>, positions: [Size]) -> Bool {
  var has_decided = false
  for at in positions {
    if verdicts[at] is not :undecided { continue }
    verdicts[at] = rules.decide(history, verdicts, at)
    if verdicts[at] is not :undecided { has_decided = true }
  }

  has_decided
}

pub fn Group.member(self, name: Str) -> Member? {
  record = @history.done_to(name)
  if standing(@history, @verdicts, record, :admin) is :held(since) {
    return Member { name, role: :admin, since }
  }

  :held(since) = standing(@history, @verdicts, record, :member) else return none
  Member { name, role: :member, since }
}

// The administrators, most senior first, and then the other members in the order that they joined.
pub fn Group.members(self) -> List<Member> {
  @history.subjects()
    .filter_map(name => @member(name))
    .sorted_by(member => (member.role is not :admin, member.since))
}
