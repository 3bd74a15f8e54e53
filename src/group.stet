// What a set of actions adds up to: a verdict on each, and the members.
import ./action { Action, Name }
import ./circle_laws { are_grounded, follows_from, is_outranked, is_stuck }
import ./circles
import ./history { History }
import ./laws
import ./roles { Role, is_removal, standing }
import ./rules
import ./verdict { Verdict }

pub type Group { pub readonly history: History, pub readonly verdicts: List<Verdict> }
  claim laws.are_lawful(@history, @verdicts)
  claim are_grounded(@history, @verdicts)
  claim every verdict in @verdicts { verdict is not :undecided }

pub data Member {
  name: Name,
  role: Role,
  since: Size,  // The action that gave them this role.
}

pub fn Group.of(actions: [Action]) -> Group {
  claim result.history.actions == actions

  history = History.of(actions)
  var verdicts = List.filled(history.size(), Verdict.undecided)
  for at in 0..history.size() {
    invariant laws.are_lawful(history, verdicts) and are_grounded(history, verdicts)
    invariant every earlier in 0..at { verdicts[earlier] is not :undecided }

    _ = decide_each(history, edit verdicts, [at])
    while verdicts[at] is :undecided {
      invariant laws.are_lawful(history, verdicts) and are_grounded(history, verdicts)
      invariant every earlier in 0..at { verdicts[earlier] is not :undecided }

      advance(history, edit verdicts, at)
    }
  }

  Group { history, verdicts }
}

// Decides at least one of the actions that hold this one up. Seniority is the last resort, and is
// only used on a circle that waits on nothing outside itself.
fn advance(history: History, edit verdicts: List<Verdict>, stuck: Size) {
  proved require laws.are_lawful(history, verdicts) and are_grounded(history, verdicts)
  claim laws.are_lawful(history, verdicts) and laws.keeps(old verdicts, verdicts)
  claim are_grounded(history, verdicts)

  tangle = circles.Tangle.of(history, verdicts, stuck)
  held_up = tangle.knots.flat_map(knot => knot)
  if decide_each(history, edit verdicts, held_up) { return }

  circle = tangle.first_circle()
  removals = circle.filter(at => is_removal(history, at))
  spec open = verdicts
  proof circles.the_first_loop_is_the_next_circle(history, open, tangle, tangle.knots[0], circle)
  prove every at in circle { held_up.has(at) and circle_laws.is_open(open, at) }
  outranked = circles.outranked_removals(history, verdicts, circle)
  prove every at in outranked { is_outranked(history, open, circle, removals, at) }
  for at in outranked {
    verdict = Verdict.discarded(:outranked(removals))
    settle(history, edit verdicts, at, verdict)
  }
}

// Returns true if it reached any new verdict.
fn decide_each(history: History, edit verdicts: List<Verdict>, positions: [Size]) -> Bool {
  proved require laws.are_lawful(history, verdicts) and are_grounded(history, verdicts)
  claim laws.are_lawful(history, verdicts) and laws.keeps(old verdicts, verdicts)
  claim are_grounded(history, verdicts)

  claim result or verdicts == old verdicts
  claim result or every at in positions {
    not circle_laws.is_open(verdicts, at) or is_stuck(history, verdicts, at)
  }

  var has_decided = false
  for at in positions {
    if verdicts[at] is not :undecided { continue }
    verdict = rules.decide(history, verdicts, at)
    if verdict is :undecided { continue }
    settle(history, edit verdicts, at, verdict)
    has_decided = true
  }

  has_decided
}

// The one place where a verdict is written. Each is final, so the earlier ones stay justified.
fn settle(history: History, edit verdicts: List<Verdict>, at: Size, take verdict: Verdict) {
  require at < verdicts.size and verdicts[at] is :undecided
  proved require laws.are_lawful(history, verdicts)
    and laws.is_lawful(history, verdicts, at, verdict)
  proved require are_grounded(history, verdicts) and any open: List<Verdict> {
    laws.keeps(open, verdicts) and follows_from(history, open, at, verdict)
  }

  claim laws.are_lawful(history, verdicts) and laws.keeps(old verdicts, verdicts)
  claim are_grounded(history, verdicts)

  verdicts[at] = verdict
  prove every open: List<Verdict> {
    if laws.keeps(open, old verdicts) { laws.keeps(open, verdicts) }
  }
}

pub fn Group.member(self, name: Str) -> Member? {
  claim if result is some(member) {
    member.name == name
      and laws.holds_by(@history, @verdicts, none, name, member.role, member.since)
  }

  // The role dates from the earliest grant that stands.
  claim if result is some(member) {
    every grant in 0..member.since {
      not laws.holds_by(@history, @verdicts, none, name, member.role, grant)
    }
  }

  claim if laws.holds(@history, @verdicts, none, name, :admin) { result?.role == :admin }
  claim if laws.holds(@history, @verdicts, none, name, :member) { result is not none }

  if standing(@history, @verdicts, none, name, :admin) is :held(since) {
    return Member { name, role: :admin, since }
  }

  :held(since) = standing(@history, @verdicts, none, name, :member) else return none
  Member { name, role: :member, since }
}

// The administrators, most senior first, and then the other members in the order that they joined.
pub fn Group.members(self) -> List<Member> {
  claim every member in result { @member(member.name) == member }
  claim every action in @history.actions {
    if @member(action.subject) is some(member) { result.has(member) }
  }

  claim every at, first in result {
    every second in result[at..] {
      if second.role is :admin { first.role is :admin and first.since <= second.since }
    }
  }

  @history.subjects()
    .filter_map(name => @member(name))
    .sorted_by(member => (member.role is not :admin, member.since))
}
