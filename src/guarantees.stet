// What people in a group can rely on, proved for every history.
import ./action_set { ActionSet, order_is_agreed }
import ./circle_laws {
  follows_from, gives_seniority, is_by, is_held_up_by, is_open, is_spared, is_stuck,
  is_sure_seniority, may_rank, would_end,
}
import ./group { Group }
import ./history { History }
import ./laws { counts, ends, is_departure, is_discarded, is_ousting, ousts, ousts_stranger, saw }
import ./verdict { Verdict }

pub proof fn same_actions_give_the_same_members(a: ActionSet, b: ActionSet) {
  require every action in a.actions { b.actions.has(action) }
  require every action in b.actions { a.actions.has(action) }
  claim Group.of(a.actions).verdicts == Group.of(b.actions).verdicts
  claim Group.of(a.actions).members() == Group.of(b.actions).members()

  order_is_agreed(a, b)
}

pub proof fn an_ending_voids_concurrent_actions(group: Group, ending: Size, at: Size) {
  require at < group.history.actions.size and at != ending
  require not is_departure(group.history, at)
  require ends(group.history, ending, group.history.actions[at].author, :admin)
  require counts(group.verdicts, ending)
  require not saw(group.history, ending, at) and not saw(group.history, at, ending)
  claim is_discarded(group.verdicts, at)
}

// An administrator's action is kept if each ending that counts, of its author or its subject, had
// seen it or was seen by it. The exceptions are an ousting of oneself or of a stranger, and one
// that's outranked in a circle.
pub proof fn an_ending_keeps_what_it_saw(group: Group, at: Size) {
  require at < group.history.actions.size and not is_departure(group.history, at)

  spec action = group.history.actions[at]

  require laws.holds(group.history, group.verdicts, at, action.author, :admin)
  require action.verb is not :promote
    or laws.holds(group.history, group.verdicts, at, action.subject, :member)
  require not ousts(group.history, at, action.author) and not ousts_stranger(group.history, at)
  require every ending in 0..group.history.actions.size {
    if counts(group.verdicts, ending)
        and ending != at
        and (ends(group.history, ending, action.author, :admin)
          or ends(group.history, ending, action.subject, :member)
          or (action.verb is :promote and ends(group.history, ending, action.subject, :admin))) {
      saw(group.history, ending, at) or saw(group.history, at, ending)
    }
  }

  claim counts(group.verdicts, at)
    or (is_ousting(group.history, at) and group.verdicts[at] is :discarded(:outranked(_)))
}

// Whatever gives someone their rank in a circle is a promotion that stands but for that circle, and
// never one that's merely undecided.
pub proof fn rank_comes_from_a_promotion_that_stands(
  history: History,
  open: [Verdict],
  knot: [Size],
  circle: [Size],
  peace: [Verdict],
  spared: Str,
  at: Size,
  grant: Size,
) {
  require is_spared(history, open, knot, circle, peace, spared) and circle.has(at)
  require gives_seniority(history, peace, at, grant)
  require every earlier in 0..grant { not gives_seniority(history, peace, at, earlier) }
  claim is_sure_seniority(history, peace, at, grant)

  prove every earlier in 0..grant {
    if is_sure_seniority(history, open, at, earlier) {
      gives_seniority(history, peace, at, earlier)
    }
  }

  prove may_rank(history, open, at, grant)
  prove every other: Size {
    if other == grant or would_end(history, at, grant, other) { not is_open(peace, other) }
  } by {
    prove if is_open(open, other) { is_held_up_by(history, open, at, other) }
  }
}

// Whoever has a role after losing it was given it by someone who had seen them lose it.
pub proof fn an_ending_lasts(group: Group, person: Str, ending: Size) {
  require counts(group.verdicts, ending)
  claim if group.member(person) is some(member)
      and ends(group.history, ending, person, member.role) {
    saw(group.history, member.since, ending)
  }

  // Otherwise the ending would have ended the grant, or voided it.
  if group.member(person) is some(member) and ends(group.history, ending, person, member.role) {
    prove not saw(group.history, ending, member.since) and member.since != 0
    prove not laws.threatens(group.history, ending, member.since)
  }
}

pub proof fn an_administrator_is_always_left(group: Group) {
  claim group.members().any(member => member.role is :admin)
}

// Nothing that anyone else does to a person stops them from going.
pub proof fn a_departure_counts_unless_needed(group: Group, at: Size) {
  require is_departure(group.history, at)
  claim group.verdicts[at] is :counts | :discarded(:no_administrator)
}

// Whoever has a role after giving it up was given it by someone who had seen them go, unless their
// departure was discarded to keep an administrator.
pub proof fn the_departed_stay_out(group: Group, departure: Size) {
  require is_departure(group.history, departure)

  spec action = group.history.actions[departure]

  claim if group.member(action.author) is some(member)
      and (action.verb is :leave or member.role is :admin) {
    saw(group.history, member.since, departure)
      or group.verdicts[departure] is :discarded(:no_administrator)
  }

  if counts(group.verdicts, departure) { an_ending_lasts(group, action.author, departure) }
}

// An action is discarded for this reason exactly when it removes or demotes a stranger, other than
// its own author.
pub proof fn ousting_a_stranger_is_discarded(group: Group, at: Size) {
  require at < group.history.actions.size
  claim (group.verdicts[at] is :discarded(:stranger)) == ousts_stranger(group.history, at)
}

// The reason that's given for discarding `at` names this ending.
pub spec fn names(group: Group, at: Size, ending: Size) -> Bool {
  at < group.verdicts.size and match group.verdicts[at] {
    :discarded(:concurrent_ending(cause)) => cause == ending
    :discarded(:outranked(oustings)) => oustings.has(ending)
    else => laws.is_named_ending(group.history, group.verdicts, at, ending)
  }
}

// Ousting a stranger is in no circle, and isn't why any action is discarded, unless they were
// ousting its author at the same time.
pub proof fn ousting_a_stranger_voids_nothing(group: Group, ousting: Size, at: Size) {
  require ousts_stranger(group.history, ousting) and at < group.history.actions.size

  spec action = group.history.actions[ousting]

  require every other in 0..group.history.actions.size {
    if is_by(group.history, other, action.subject) and ousts(group.history, other, action.author) {
      saw(group.history, other, ousting) or saw(group.history, ousting, other)
    }
  }

  claim not names(group, at, ousting)

  no_reason_names_it(group, ousting, at)
}

// Ousting a name that nobody has ever invited is discarded. No reason names that ousting, even if
// someone of that name strikes back, and the name has no role to lose.
pub proof fn ousting_an_uninvited_name_is_discarded(group: Group, name: Str, typo: Size, at: Size) {
  require ousts(group.history, typo, name) and at < group.history.actions.size
  require every action in group.history.actions {
    if action.verb is :found | :invite { action.subject != name }
  }

  claim is_discarded(group.verdicts, typo) and group.member(name) is none
  claim not names(group, at, typo)

  prove every open: List<Verdict> { not is_stuck(group.history, open, typo) } by {
    prove ousts_stranger(group.history, typo)
      or laws.is_true_reason(group.history, open, typo, :self_ousting)
  }

  no_reason_names_it(group, typo, at)
}

// A discarded ousting ends nothing, and if its verdict never waits on another, it's in no circle.
proof fn no_reason_names_it(group: Group, ousting: Size, at: Size) {
  require is_discarded(group.verdicts, ousting) and at < group.history.actions.size
  require every open: List<Verdict> { not is_stuck(group.history, open, ousting) }
  claim not names(group, at, ousting)

  if group.verdicts[at] is :discarded(:outranked(oustings)) {
    prove every open: List<Verdict> {
      if follows_from(group.history, open, at, group.verdicts[at]) { not oustings.has(ousting) }
    }
  }
}
