// What a set of actions adds up to: a verdict on each, and the members.
import ./action { Action, Name }
import ./circle_laws { are_grounded }
import ./circles
import ./departure_laws {
  are_needed, has_administrator, is_round, judging_discards_no_departure, one_more_is_needed,
}
import ./departures
import ./history { History }
import ./lacks
import ./laws
import ./roles { Role, standing }
import ./rules { decide_each }
import ./tangle { Tangle }
import ./verdict { Reason, Verdict }

pub type Group { pub readonly history: History, pub readonly verdicts: List<Verdict> }
  claim laws.are_lawful(@history, @verdicts)
  claim are_grounded(@history, @verdicts)
  claim every verdict in @verdicts { verdict is not :undecided | :discarded(:set_aside) }
  claim has_administrator(@history, @verdicts)
  claim are_needed(@history, @verdicts)

pub data Member {
  name: Name,
  role: Role,
  since: Size,  // The action that gave them this role.
}

pub fn Group.of(actions: [Action]) -> Group {
  claim result.history.actions == actions

  history = History.of(actions)
  var start = List.filled(history.size(), Verdict.undecided)
  loop {
    invariant is_start(history, start) and are_needed(history, start)

    verdicts = judge(history, start)
    proof judging_discards_no_departure(history, start, verdicts)
    if departures.has_administrator(history, verdicts) { return Group { history, verdicts } }
    needed = departures.to_discard(history, verdicts)
    proof one_more_is_needed(history, start, verdicts, needed)
    start[needed] = :discarded(:no_administrator)
  }
}

// Nothing has been decided, but to discard some departures.
spec fn is_start(history: History, start: [Verdict]) -> Bool {
  start.size == history.actions.size and every at, verdict in start {
    verdict is :undecided
      or (verdict is :discarded(:no_administrator) and laws.is_departure(history, at))
  }
}

// Reaches every verdict. Those in `start` are on the departures that have been discarded so far.
fn judge(history: History, start: [Verdict]) -> List<Verdict> {
  proved require is_start(history, start)
  claim is_round(history, result) and laws.keeps(start, result)

  var verdicts = copy start
  for at in 0..history.size() {
    // Verdicts are only added, each with a lawful ground, and none discards another departure.
    invariant laws.keeps(start, verdicts)
    invariant laws.are_lawful(history, verdicts) and are_grounded(history, verdicts)

    // So when the loop ends, every action has one.
    invariant every earlier in 0..at { verdicts[earlier] is not :undecided }

    _ = decide_each(history, edit verdicts, [at])
    while verdicts[at] is :undecided {
      invariant every earlier in 0..at { verdicts[earlier] is not :undecided }

      advance(history, edit verdicts, at)
    }
  }

  verdicts
}

// Decides at least one of the actions that hold this one up. Seniority is the last resort, and is
// only used on a circle that waits on nothing outside itself.
fn advance(history: History, edit verdicts: List<Verdict>, stuck: Size) {
  proved require laws.are_lawful(history, verdicts) and are_grounded(history, verdicts)
  claim laws.are_lawful(history, verdicts) and laws.keeps(old verdicts, verdicts)
  claim are_grounded(history, verdicts)

  tangle = Tangle.of(history, verdicts, stuck)
  held_up = tangle.knots.flat_map(knot => knot)
  if decide_each(history, edit verdicts, held_up) { return }
  circles.settle_first(history, edit verdicts, tangle)
}

// Why this action is discarded, if it is.
pub fn Group.reason(self, at: Size) -> Reason? {
  require at < @history.actions.size
  claim (result is none) == laws.counts(@verdicts, at)
  claim if result is some(reason) {
    @verdicts[at] == :discarded(reason) and laws.is_true_reason(@history, @verdicts, at, reason)
  }

  if @verdicts[at] is :discarded(reason) { reason } else { none }
}

// The action that's named when this one is discarded because a role had ended.
pub fn Group.last_ending(self, at: Size) -> Size {
  require at < @history.actions.size
  claim laws.is_named_ending(@history, @verdicts, at, result)

  action = @history.actions[at]
  match @verdicts[at] {
    :discarded(:author_not_admin(:ended)) =>
      lacks.last_ending(@history, @verdicts, at, action.author, :admin)
    :discarded(:subject_not_member(:ended)) =>
      lacks.last_ending(@history, @verdicts, at, action.subject, :member)
    else => panic("its reason is that a role had ended")
  }
}

pub fn Group.member(self, name: Str) -> Member? {
  claim never panics
  claim if result is some(member) {
    member.name == name
      and laws.holds_by(@history, @verdicts, none, name, member.role, member.since)
  }

  // The role dates from the earliest grant that stands.
  claim if result is some(member) {
    every grant in 0..member.since {
      not laws.holds_by(@history, @verdicts, none, name, member.role, grant)
    }
  }

  claim if laws.holds(@history, @verdicts, none, name, :admin) { result?.role == :admin }
  claim if laws.holds(@history, @verdicts, none, name, :member) { result is not none }

  if standing(@history, @verdicts, none, name, :admin) is :held(since) {
    return Member { name, role: :admin, since }
  }

  :held(since) = standing(@history, @verdicts, none, name, :member) else return none
  Member { name, role: :member, since }
}

// The administrators, most senior first, and then the other members in the order that they joined.
pub fn Group.members(self) -> List<Member> {
  claim every member in result { @member(member.name) == member }
  claim every action in @history.actions {
    if @member(action.subject) is some(member) { result.has(member) }
  }

  claim every at, first in result {
    every second in result[at..] {
      if second.role is :admin { first.role is :admin and first.since <= second.since }
    }
  }

  @history.subjects()
    .filter_map(name => @member(name))
    .sorted_by(member => (member.role is not :admin, member.since))
}
