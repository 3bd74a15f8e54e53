// What a set of actions adds up to: a verdict on each, and the members.
import ./action { Action, Name }
import ./circle_laws {
  are_grounded, follows_from, is_in_dispute, is_open, is_outranked, is_peace, is_spared, is_stuck,
  only_decides,
}
import ./circles
import ./departure_laws {
  are_needed, has_administrator, is_round, judging_discards_no_departure, one_more_is_needed,
}
import ./departures
import ./history { History }
import ./laws
import ./roles { Role, is_ousting, last_ending, standing }
import ./rules
import ./seniority
import ./verdict { Reason, Verdict }

pub type Group { pub readonly history: History, pub readonly verdicts: List<Verdict> }
  claim laws.are_lawful(@history, @verdicts)
  claim are_grounded(@history, @verdicts)
  claim every verdict in @verdicts { verdict is not :undecided }
  claim has_administrator(@history, @verdicts)
  claim are_needed(@history, @verdicts)

pub data Member {
  name: Name,
  role: Role,
  since: Size,  // The action that gave them this role.
}

pub fn Group.of(actions: [Action]) -> Group {
  claim result.history.actions == actions

  history = History.of(actions)
  var start = List.filled(history.size(), Verdict.undecided)
  loop {
    invariant is_start(history, start) and are_needed(history, start)

    verdicts = judge(history, start)
    proof judging_discards_no_departure(history, start, verdicts)
    if departures.has_administrator(history, verdicts) { return Group { history, verdicts } }
    needed = departures.to_discard(history, verdicts)
    proof one_more_is_needed(history, start, verdicts, needed)
    start[needed] = :discarded(:no_administrator)
  }
}

// Nothing has been decided, but to discard some departures.
spec fn is_start(history: History, start: [Verdict]) -> Bool {
  start.size == history.actions.size and every at, verdict in start {
    verdict is :undecided
      or (verdict is :discarded(:no_administrator) and laws.is_departure(history, at))
  }
}

// Reaches every verdict. Those in `start` are on the departures that have been discarded so far.
fn judge(history: History, start: [Verdict]) -> List<Verdict> {
  proved require is_start(history, start)
  claim is_round(history, result) and laws.keeps(start, result)

  var verdicts = copy start
  for at in 0..history.size() {
    // Verdicts are only added, each with a lawful ground, and none discards another departure.
    invariant laws.keeps(start, verdicts)
    invariant laws.are_lawful(history, verdicts) and are_grounded(history, verdicts)

    // So when the loop ends, every action has one.
    invariant every earlier in 0..at { verdicts[earlier] is not :undecided }

    _ = decide_each(history, edit verdicts, [at])
    while verdicts[at] is :undecided {
      invariant every earlier in 0..at { verdicts[earlier] is not :undecided }

      advance(history, edit verdicts, at)
    }
  }

  verdicts
}

// Decides at least one of the actions that hold this one up. Seniority is the last resort, and is
// only used on a circle that waits on nothing outside itself.
fn advance(history: History, edit verdicts: List<Verdict>, stuck: Size) {
  proved require laws.are_lawful(history, verdicts) and are_grounded(history, verdicts)
  claim laws.are_lawful(history, verdicts) and laws.keeps(old verdicts, verdicts)
  claim are_grounded(history, verdicts)

  tangle = circles.Tangle.of(history, verdicts, stuck)
  held_up = tangle.knots.flat_map(knot => knot)
  if decide_each(history, edit verdicts, held_up) { return }

  circle = tangle.first_circle()
  oustings = circle.filter(at => is_ousting(history, at))
  spec open = verdicts
  proof circles.the_first_loop_is_the_next_circle(history, open, tangle, tangle.knots[0], circle)
  prove every at in tangle.knots[0] { held_up.has(at) }
  prove every at in circle { held_up.has(at) and is_open(open, at) }
  prove circle_laws.has_no_departure(history, open, tangle.knots[0])
  peace = but_for(history, verdicts, tangle.knots[0], circle)
  outranked = seniority.outranked_oustings(history, peace, circle)
  prove every at in outranked {
    is_spared(history, open, tangle.knots[0], circle, peace, history.actions[at].subject)
  }

  prove every at in outranked { is_outranked(history, open, circle, oustings, at) }
  for at in outranked {
    // Each of these verdicts follows from how things stood before the first of them.
    invariant laws.are_lawful(history, verdicts)
      and laws.keeps(open, verdicts)
      and are_grounded(history, verdicts)

    verdict = defeat(history, at, oustings)
    prove follows_from(history, open, at, verdict)
    settle(history, edit verdicts, at, verdict)
  }
}

// The verdict on one of a circle's oustings that has lost.
fn defeat(history: History, at: Size, oustings: [Size]) -> Verdict {
  if history.ousts_stranger(at) { :discarded(:stranger) } else { :discarded(:outranked(oustings)) }
}

// How the knot would end if the circle's oustings hadn't been made, nor any that followed them. The
// circle goes by the seniority that people would then have, which is how they were listed.
fn but_for(history: History, verdicts: [Verdict], knot: [Size], circle: [Size]) -> List<Verdict> {
  proved require laws.are_lawful(history, verdicts) and circle.all(at => knot.has(at))
  claim is_peace(history, verdicts, knot, circle, result)

  var peace = copy verdicts
  set_aside(history, edit peace, circles.in_dispute(history, knot, circle))
  spec start = peace
  loop {
    invariant laws.are_lawful(history, peace) and only_decides(start, peace, knot)

    if decide_each(history, edit peace, knot) { continue }
    stuck = knot.first_where(at => peace[at] is :undecided) else return peace

    // Any other circle is ranked as things stand. To suppose again could take exponential time.
    other = circles.Tangle.of(history, peace, stuck).first_circle()
    losers = seniority.outranked_oustings(history, peace, other)
    if not losers.all(at => knot.has(at)) { panic("a knot waits on nothing outside itself") }
    set_aside(history, edit peace, losers)
  }
}

// Discards those that are undecided. The reason is never shown, since `peace` is only supposed.
fn set_aside(history: History, edit peace: List<Verdict>, oustings: [Size]) {
  proved require laws.are_lawful(history, peace)
  proved require every at in oustings { laws.is_ousting(history, at) }

  claim laws.are_lawful(history, peace) and only_decides(old peace, peace, oustings)
  claim every at in oustings {
    if is_open(old peace, at) { laws.is_discarded(peace, at) }
  }

  for done, at in oustings {
    invariant laws.are_lawful(history, peace) and only_decides(old peace, peace, oustings[..done])

    if peace[at] is :undecided { settle(history, edit peace, at, defeat(history, at, [])) }
  }
}

// Returns true if it reached any new verdict.
fn decide_each(history: History, edit verdicts: List<Verdict>, positions: [Size]) -> Bool {
  proved require laws.are_lawful(history, verdicts)
  claim laws.are_lawful(history, verdicts) and only_decides(old verdicts, verdicts, positions)
  claim if are_grounded(history, old verdicts) { are_grounded(history, verdicts) }

  claim result or verdicts == old verdicts
  claim result
    or every at in positions { not is_open(verdicts, at) or is_stuck(history, verdicts, at) }

  var has_decided = false
  for at in positions {
    if verdicts[at] is not :undecided { continue }
    verdict = rules.decide(history, verdicts, at)
    if verdict is :undecided { continue }
    settle(history, edit verdicts, at, verdict)
    has_decided = true
  }

  has_decided
}

// The one place where a verdict is written. Each is final, so the earlier ones stay justified.
fn settle(history: History, edit verdicts: List<Verdict>, at: Size, take verdict: Verdict) {
  require at < verdicts.size and verdicts[at] is :undecided
  proved require laws.are_lawful(history, verdicts)
    and laws.is_lawful(history, verdicts, at, verdict)
  proved require verdict is not :discarded(:no_administrator)
  claim laws.are_lawful(history, verdicts) and laws.keeps(old verdicts, verdicts)
  claim every other, now in verdicts {
    now == if other == at { old verdict } else { (old verdicts)[other] }
  }

  claim if are_grounded(history, old verdicts)
      and (any open: List<Verdict> {
        laws.keeps(open, old verdicts) and follows_from(history, open, at, old verdict)
      }) {
    are_grounded(history, verdicts)
  }

  verdicts[at] = verdict
  prove every open: List<Verdict> {
    if laws.keeps(open, old verdicts) { laws.keeps(open, verdicts) }
  }
}

// Why this action is discarded, if it is. Its verdict was reached as soon as one ending of a role
// was known to count, so only now can the last be named.
pub fn Group.reason(self, at: Size) -> Reason? {
  require at < @history.actions.size

  spec action = @history.actions[at]

  claim (result is none) == laws.counts(@verdicts, at)
  claim if result is some(reason) {
    laws.is_true_reason(@history, @verdicts, at, reason) and match reason {
      :author_not_admin(:ended(last)) =>
        laws.is_last_ending(@history, @verdicts, at, action.author, :admin, last)
      :subject_not_member(:ended(last)) =>
        laws.is_last_ending(@history, @verdicts, at, action.subject, :member, last)
      else => @verdicts[at] == :discarded(reason)
    }
  }

  :discarded(reason) = @verdicts[at] else return none
  (author, subject) = (@history.actions[at].author, @history.actions[at].subject)
  match reason {
    :author_not_admin(:ended(_)) =>
      :author_not_admin(:ended(last_ending(@history, @verdicts, at, author, :admin)))
    :subject_not_member(:ended(_)) =>
      :subject_not_member(:ended(last_ending(@history, @verdicts, at, subject, :member)))
    else => reason
  }
}

pub fn Group.member(self, name: Str) -> Member? {
  claim never panics
  claim if result is some(member) {
    member.name == name
      and laws.holds_by(@history, @verdicts, none, name, member.role, member.since)
  }

  // The role dates from the earliest grant that stands.
  claim if result is some(member) {
    every grant in 0..member.since {
      not laws.holds_by(@history, @verdicts, none, name, member.role, grant)
    }
  }

  claim if laws.holds(@history, @verdicts, none, name, :admin) { result?.role == :admin }
  claim if laws.holds(@history, @verdicts, none, name, :member) { result is not none }

  if standing(@history, @verdicts, none, name, :admin) is :held(since) {
    return Member { name, role: :admin, since }
  }

  :held(since) = standing(@history, @verdicts, none, name, :member) else return none
  Member { name, role: :member, since }
}

// The administrators, most senior first, and then the other members in the order that they joined.
pub fn Group.members(self) -> List<Member> {
  claim every member in result { @member(member.name) == member }
  claim every action in @history.actions {
    if @member(action.subject) is some(member) { result.has(member) }
  }

  claim every at, first in result {
    every second in result[at..] {
      if second.role is :admin { first.role is :admin and first.since <= second.since }
    }
  }

  @history.subjects()
    .filter_map(name => @member(name))
    .sorted_by(member => (member.role is not :admin, member.since))
}
