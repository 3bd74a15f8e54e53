// What it takes for an ousting to be outranked, stated for the proofs. A circle is gone once it's
// settled, so these speak of `open`, the verdicts as they were just before.
import ./history { History }
import ./laws {
  counts, ends, gives, has_fallen, holds, holds_by, is_discarded, is_ousting, ousts, ousts_stranger,
  saw, threatens,
}
import ./links { ends_by }
import ./roles { Role, has_hope }
import ./verdict { Reason, Verdict }

pub spec fn is_open(verdicts: [Verdict], at: Int) -> Bool {
  0 <= at < verdicts.size and verdicts[at] is :undecided
}

// It ousts a stranger who has been invited, and whose strike may yet count. Nothing else would
// discard it yet. strangers.stet explains these words.
pub spec fn is_defense(history: History, open: [Verdict], at: Size) -> Bool {
  if not ousts_stranger(history, at) { return false }
  action = history.actions[at]
  (any grant in 0..history.actions.size { gives(history, grant, action.subject, :member) })
    and (any other in 0..history.actions.size {
      threatens(history, other, at)
        and is_open(open, other)
        and is_by(history, other, action.subject)
        and not ousts_stranger(history, other)
    })
    and (every other in 0..history.actions.size {
      if threatens(history, other, at) { not counts(open, other) }
    })
    and has_hope(history, open, at, action.author, :admin)
}

// The ordinary rules can neither let this action count nor discard it.
pub spec fn is_stuck(history: History, open: [Verdict], at: Size) -> Bool {
  opaque

  if ousts_stranger(history, at) { return is_defense(history, open, at) }
  at < history.actions.size and not laws.is_authorized(history, open, at) and every reason: Reason {
    reason is :outranked(_) | :set_aside or not laws.is_true_reason(history, open, at, reason)
  }
}

// Each of these actions that's undecided is stuck.
pub spec fn are_stuck(history: History, open: [Verdict], actions: [Size]) -> Bool {
  every at in actions { not is_open(open, at) or is_stuck(history, open, at) }
}

// The author of `at` had seen this grant, it hasn't fallen, and no earlier one is known to stand.
pub spec fn is_in_play(
  history: History,
  open: [Verdict],
  at: Size,
  person: Str,
  role: Role,
  grant: Int,
) -> Bool {
  gives(history, grant, person, role)
    and saw(history, at, grant)
    and not has_fallen(history, open, at, person, role, grant)
    and every earlier in 0..grant { not holds_by(history, open, at, person, role, earlier) }
}

// `other` is such a grant, or an action that would end one.
pub spec fn is_at_stake(
  history: History,
  open: [Verdict],
  at: Size,
  person: Str,
  role: Role,
  other: Int,
) -> Bool {
  is_in_play(history, open, at, person, role, other)
    or (ends(history, other, person, role)
      and saw(history, at, other)
      and any grant in 0..history.actions.size {
        is_in_play(history, open, at, person, role, grant) and saw(history, other, grant)
      })
}

// The person isn't yet known to hold the role, and `other` bears on whether they do.
pub spec fn decides_role(
  history: History,
  open: [Verdict],
  at: Size,
  person: Str,
  role: Role,
  other: Int,
) -> Bool {
  opaque

  claim if result { saw(history, at, other) }

  not holds(history, open, at, person, role) and is_at_stake(history, open, at, person, role, other)
}

// `other` is undecided, and would void the action, or decides a role that the action needs.
pub spec fn waits_on(history: History, open: [Verdict], at: Size, other: Size) -> Bool {
  opaque

  claim if result {
    is_open(open, other) and (threatens(history, other, at) or saw(history, at, other))
  }

  claim if threatens(history, other, at) and is_open(open, other) { result }

  if at >= history.actions.size or not is_open(open, other) { return false }
  action = history.actions[at]
  threatens(history, other, at)
    or decides_role(history, open, at, action.author, :admin, other)
    or (action.verb is :promote and decides_role(history, open, at, action.subject, :member, other))
}

// These actions are undecided, and wait on each other and on nothing else. However they're divided,
// each side waits on the other.
pub spec fn is_circle(history: History, open: [Verdict], circle: [Size]) -> Bool {
  opaque

  (every at in circle {
    is_open(open, at) and circle.any(other => waits_on(history, open, other, at))
  })
    and waits_within(history, open, circle)
    and every side: List<Size> { has_way_out(history, open, circle, side) }
}

pub spec fn has_way_out(history: History, open: [Verdict], circle: [Size], side: [Size]) -> Bool {
  if circle.all(at => side.has(at)) or circle.all(at => not side.has(at)) { return true }
  any at in circle {
    any other in circle {
      side.has(at) and not side.has(other) and waits_on(history, open, at, other)
    }
  }
}

// The author of `at` was given this promotion before then, whether or not they had heard of it. It
// isn't void, and nothing that they had seen has ended it.
pub spec fn gives_seniority(history: History, open: [Verdict], at: Size, grant: Int) -> Bool {
  grant < at < history.actions.size
    and gives(history, grant, history.actions[at].author, :admin)
    and not has_fallen(history, open, at, history.actions[at].author, :admin, grant)
}

// It gives seniority so far, and no earlier promotion is sure to.
pub spec fn may_rank(history: History, open: [Verdict], at: Size, grant: Int) -> Bool {
  gives_seniority(history, open, at, grant)
    and every earlier in 0..grant { not is_sure_seniority(history, open, at, earlier) }
}

// It counts, and every action that would have ended it is discarded.
pub spec fn is_sure_seniority(history: History, open: [Verdict], at: Size, grant: Int) -> Bool {
  gives_seniority(history, open, at, grant)
    and counts(open, grant)
    and every other in 0..history.actions.size {
      if would_end(history, at, grant, other) { is_discarded(open, other) }
    }
}

// The author of `at` had seen this ending of their authority, which came after the grant.
pub spec fn would_end(history: History, at: Size, grant: Int, ending: Int) -> Bool {
  saw(history, at, ending)
    and ends(history, ending, history.actions[at].author, :admin)
    and saw(history, ending, grant)
}

// `other` is a promotion that may rank the author of `at`, or an action that would end one.
pub spec fn bears_on_rank(history: History, open: [Verdict], at: Size, other: Size) -> Bool {
  opaque

  may_rank(history, open, at, other) or any grant in 0..history.actions.size {
    may_rank(history, open, at, grant) and would_end(history, at, grant, other)
  }
}

// `other` is undecided, and could change the action's verdict or its author's seniority.
pub spec fn is_held_up_by(history: History, open: [Verdict], at: Size, other: Size) -> Bool {
  opaque

  claim if waits_on(history, open, at, other) { result }

  waits_on(history, open, at, other)
    or (is_open(open, other) and bears_on_rank(history, open, at, other))
}

// The knot has the circle and all that holds it up, and no earlier part could be settled by itself.
pub spec fn is_next(history: History, open: [Verdict], knot: [Size], circle: [Size]) -> Bool {
  opaque

  circle.all(at => knot.has(at))
    and (every at in knot {
      every other: Size {
        if is_held_up_by(history, open, at, other) { knot.has(other) }
      }
    })
    and every side: List<Size> {
      if side.any(at => knot.has(at)) and waits_within(history, open, side) {
        ends_by(circle, side)
      }
    }
}

pub spec fn waits_within(history: History, open: [Verdict], actions: [Size]) -> Bool {
  every at in actions {
    every other: Size {
      if waits_on(history, open, at, other) { actions.has(other) }
    }
  }
}

pub spec fn is_by(history: History, at: Int, person: Str) -> Bool {
  0 <= at < history.actions.size and history.actions[at].author == person
}

// At each of their actions in the circle, this person's seniority dates from `limit` or earlier.
pub spec fn is_senior_by(
  history: History,
  open: [Verdict],
  circle: [Size],
  person: Str,
  limit: Int,
) -> Bool {
  every at in circle {
    if is_by(history, at, person) {
      any grant in 0..=limit { gives_seniority(history, open, at, grant) }
    }
  }
}

// This person acts in the circle, which would oust them.
pub spec fn is_target(history: History, circle: [Size], person: Str) -> Bool {
  circle.any(at => ousts(history, at, person)) and circle.any(at => is_by(history, at, person))
}

// Everyone whom the circle would oust has a promotion behind each of their actions there.
pub spec fn have_ranks(history: History, open: [Verdict], circle: [Size]) -> Bool {
  every at in circle {
    if at < history.actions.size and is_target(history, circle, history.actions[at].author) {
      is_senior_by(history, open, circle, history.actions[at].author, history.actions.size)
    }
  }
}

// Nobody whom the circle would oust has been an administrator for longer than this person.
pub spec fn is_most_senior(history: History, open: [Verdict], circle: [Size], person: Str) -> Bool {
  opaque

  is_target(history, circle, person) and every at in circle {
    every limit in 0..history.actions.size {
      if at < history.actions.size
          and is_target(history, circle, history.actions[at].author)
          and is_senior_by(history, open, circle, history.actions[at].author, limit) {
        is_senior_by(history, open, circle, person, limit)
      }
    }
  }
}

// It's one of the circle's oustings, or an ousting that had seen one of them.
pub spec fn is_in_dispute(history: History, circle: [Size], at: Size) -> Bool {
  is_ousting(history, at) and any other in circle {
    other == at or (saw(history, at, other) and is_ousting(history, other))
  }
}

// `peace` has a verdict on all of the knot, as if the oustings in dispute hadn't been made.
pub spec fn is_peace(
  history: History,
  open: [Verdict],
  knot: [Size],
  circle: [Size],
  peace: [Verdict],
) -> Bool {
  laws.are_lawful(history, peace) and only_decides(open, peace, knot) and every at in knot {
    not is_open(peace, at)
      and not (is_open(open, at) and is_in_dispute(history, circle, at) and counts(peace, at))
  }
}

// Any verdict that has changed is on one of these actions, and was undecided.
pub spec fn only_decides(before: [Verdict], after: [Verdict], actions: [Size]) -> Bool {
  laws.keeps(before, after)
    and every at, verdict in before { actions.has(at) or after[at] == verdict }
}

// A departure waits on nothing, so it's settled before any circle that it holds up.
pub spec fn has_no_departure(history: History, open: [Verdict], knot: [Size]) -> Bool {
  every at in knot { not (laws.is_departure(history, at) and is_open(open, at)) }
}

// But for the circle, this person would be the most senior of those whom it would oust.
pub spec fn is_spared(
  history: History,
  open: [Verdict],
  knot: [Size],
  circle: [Size],
  peace: [Verdict],
  person: Str,
) -> Bool {
  opaque

  is_next(history, open, knot, circle)
    and has_no_departure(history, open, knot)
    and is_peace(history, open, knot, circle, peace)
    and have_ranks(history, peace, circle)
    and is_most_senior(history, peace, circle, person)
}

// The action is one of the `oustings` in a circle that no other rule can settle, and its subject is
// the most senior person there.
pub spec fn is_outranked(
  history: History,
  open: [Verdict],
  circle: [Size],
  oustings: [Size],
  at: Size,
) -> Bool {
  at < history.actions.size
    and oustings.has(at)
    and is_circle(history, open, circle)
    and circle.all(other => is_stuck(history, open, other))
    and (every other: Size {
      oustings.has(other) == (circle.has(other) and is_ousting(history, other))
    })
    and any knot: List<Size> {
      any peace: List<Verdict> {
        is_spared(history, open, knot, circle, peace, history.actions[at].subject)
      }
    }
}

// This verdict was justified while the action was undecided, so it doesn't rest on itself.
pub spec fn follows_from(history: History, open: [Verdict], at: Size, verdict: Verdict) -> Bool {
  opaque

  laws.are_lawful(history, open)
    and is_open(open, at)
    and laws.is_lawful(history, open, at, verdict)
    and match verdict {
      :discarded(:outranked(oustings)) => any circle: List<Size> {
        is_outranked(history, open, circle, oustings, at)
      }
      :discarded(:stranger) => not is_defense(history, open, at) or any circle: List<Size> {
        any oustings: List<Size> { is_outranked(history, open, circle, oustings, at) }
      }
      :discarded(:set_aside) => false
      else => true
    }
}

// Each verdict follows from some of the others, unless it discards a departure.
pub spec fn are_grounded(history: History, verdicts: [Verdict]) -> Bool {
  opaque

  every at, verdict in verdicts {
    verdict is :undecided | :discarded(:no_administrator) or any open: List<Verdict> {
      laws.keeps(open, verdicts) and follows_from(history, open, at, verdict)
    }
  }
}
