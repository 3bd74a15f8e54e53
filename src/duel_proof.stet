// When two administrators oust only each other, the senior one stays an administrator.
// This proves it from what a Group claims of its verdicts, and never looks at how circles are found
// or ranked.
import ./circle_laws {
  follows_from, gives_seniority, has_no_departure, has_way_out, is_by, is_circle, is_held_up_by,
  is_next, is_open, is_outranked, is_senior_by, is_spared, is_sure_seniority, is_target, waits_on,
}
import ./group { Group }
import ./guarantees
import ./history { History, seeing_is_transitive }
import ./laws {
  are_lawful, counts, ends, gives, has_fallen, is_departure, is_discarded, is_ousting, keeps, ousts,
  ousts_stranger, saw, threatens,
}
import ./roles { Role }
import ./verdict { Verdict }

pub data Duel {
  senior: Text,
  junior: Text,
  by_senior: Size,  // The senior's ousting of the junior.
  by_junior: Size,
  promotion: Size,  // The senior's earliest, which neither of them need have heard of.
}

// They oust each other at the same time, and any other ousting is before both or after both.
pub spec fn is_duel(history: History, duel: Duel) -> Bool {
  duel.senior != duel.junior
    and is_by(history, duel.by_senior, duel.senior)
    and ousts(history, duel.by_senior, duel.junior)
    and is_by(history, duel.by_junior, duel.junior)
    and ousts(history, duel.by_junior, duel.senior)
    and not saw(history, duel.by_senior, duel.by_junior)
    and not saw(history, duel.by_junior, duel.by_senior)
    and every at in 0..history.actions.size {
      if is_ousting(history, at) and not is_part(duel, at) {
        both_saw(history, duel, at)
          or (saw(history, at, duel.by_senior) and saw(history, at, duel.by_junior))
      }
    }
}

spec fn is_part(duel: Duel, at: Int) -> Bool { at == duel.by_senior or at == duel.by_junior }

spec fn both_saw(history: History, duel: Duel, at: Int) -> Bool {
  saw(history, duel.by_senior, at) and saw(history, duel.by_junior, at)
}

// The next two ask what would stand but for the duel. If they went by the verdicts alone, a junior
// who won could void the senior's promotion, and so put the case outside the claim.
spec fn would_stand(
  history: History,
  verdicts: [Verdict],
  duel: Duel,
  view: Size,
  person: Str,
  role: Role,
  grant: Size,
) -> Bool {
  decreases (grant, 1)

  gives(history, grant, person, role)
    and (every at in 0..history.actions.size {
      if ends(history, at, person, role)
          and saw(history, view, at)
          and saw(history, at, grant)
          and not is_part(duel, at) {
        is_discarded(verdicts, at)
      }
    })
    and would_count(history, verdicts, duel, grant)
}

spec fn would_count(history: History, verdicts: [Verdict], duel: Duel, grant: Size) -> Bool {
  decreases (grant, 0)

  if grant == 0 { return true }
  if grant >= history.actions.size { return false }
  action = history.actions[grant]
  (any earlier in 0..grant {
    saw(history, grant, earlier)
      and would_stand(history, verdicts, duel, grant, action.author, :admin, earlier)
  })
    and (action.verb is not :promote or any earlier in 0..grant {
      saw(history, grant, earlier)
        and would_stand(history, verdicts, duel, grant, action.subject, :member, earlier)
    })
    and every at in 0..history.actions.size {
      if threatens(history, at, grant) and not is_part(duel, at) { is_discarded(verdicts, at) }
    }
}

// The senior's promotion would stand but for the duel. Any earlier promotion of the junior is one
// that both had seen, and that is void or had been ended.
pub spec fn is_senior(history: History, verdicts: [Verdict], duel: Duel) -> Bool {
  duel.promotion < duel.by_senior
    and is_not_going(history, verdicts, duel)
    and would_stand(history, verdicts, duel, duel.by_senior, duel.senior, :admin, duel.promotion)
    and every grant in 0..duel.promotion {
      if gives(history, grant, duel.junior, :admin) {
        both_saw(history, duel, grant)
          and has_fallen(history, verdicts, duel.by_junior, duel.junior, :admin, grant)
      }
    }
}

// The senior wasn't leaving or resigning at the same time, which only a forger's actions could
// show.
spec fn is_not_going(history: History, verdicts: [Verdict], duel: Duel) -> Bool {
  every at in 0..history.actions.size {
    if is_departure(history, at) and threatens(history, at, duel.by_senior) {
      is_discarded(verdicts, at)
    }
  }
}

// `authority` is a promotion that the senior had seen, which may be a later one than
// `duel.promotion`.
pub proof fn the_senior_one_stays(group: Group, duel: Duel, authority: Size) {
  spec history = group.history
  spec verdicts = group.verdicts

  require is_duel(history, duel) and is_senior(history, verdicts, duel)
  require saw(history, duel.by_senior, authority)
    and would_stand(history, verdicts, duel, duel.by_senior, duel.senior, :admin, authority)

  // The junior loses even if they're a stranger to the senior, though they then keep their role.
  claim is_discarded(verdicts, duel.by_junior)
  claim counts(verdicts, duel.by_senior) or ousts_stranger(history, duel.by_senior)

  // The senior is an administrator until a later ousting or departure, and what the junior lost
  // only comes back from someone who had seen that.
  claim group.member(duel.senior)?.role == :admin or any at in 0..history.actions.size {
    ends(history, at, duel.senior, :admin)
      and counts(verdicts, at)
      and saw(history, at, duel.by_senior)
  }

  claim if group.member(duel.junior) is some(member)
      and not ousts_stranger(history, duel.by_senior)
      and ends(history, duel.by_senior, duel.junior, member.role) {
    saw(history, member.since, duel.by_senior)
  }

  if ousts_stranger(history, duel.by_senior) {
    // It's discarded, which no stage could have done while the junior's ousting might yet count.
    if counts(verdicts, duel.by_junior) { no_stage_discards_the_senior(group, duel, authority) }
    prove is_discarded(verdicts, duel.by_junior) and is_discarded(verdicts, duel.by_senior)
    it_has_not_fallen(
      history, verdicts, verdicts, duel, duel.by_senior, duel.senior, :admin, authority,
    )
    prove laws.holds_by(history, verdicts, duel.by_senior, duel.senior, :admin, authority)
  } else {
    no_stage_discards_the_senior(group, duel, authority)
    guarantees.an_ending_voids_concurrent_actions(group, duel.by_senior, duel.by_junior)
    guarantees.an_ending_lasts(group, duel.junior, duel.by_senior)
    prove laws.is_authorized(history, verdicts, duel.by_senior)
  }

  prove every grant in 0..history.actions.size {
    if laws.holds_by(history, verdicts, duel.by_senior, duel.senior, :admin, grant) {
      laws.holds_by(history, verdicts, none, duel.senior, :admin, grant)
        or any at in 0..history.actions.size {
          ends(history, at, duel.senior, :admin)
            and counts(verdicts, at)
            and saw(history, at, duel.by_senior)
        }
    }
  }
}

// The senior's ousting can't simply be discarded as one of a stranger. Either it isn't one, or the
// junior's counts, and so was there to be defended against.
spec fn escapes_the_stranger_rule(history: History, verdicts: [Verdict], duel: Duel) -> Bool {
  not ousts_stranger(history, duel.by_senior) or counts(verdicts, duel.by_junior)
}

// The verdict on the senior's ousting follows from some earlier stage, and no stage can discard it.
proof fn no_stage_discards_the_senior(group: Group, duel: Duel, authority: Size) {
  spec history = group.history
  spec verdicts = group.verdicts

  require is_duel(history, duel) and is_senior(history, verdicts, duel)
  require escapes_the_stranger_rule(history, verdicts, duel)
  require saw(history, duel.by_senior, authority)
    and would_stand(history, verdicts, duel, duel.by_senior, duel.senior, :admin, authority)

  claim counts(verdicts, duel.by_senior)

  prove every open: List<Verdict> {
    if keeps(open, verdicts)
        and follows_from(history, open, duel.by_senior, verdicts[duel.by_senior]) {
      counts(verdicts, duel.by_senior)
    }
  } by {
    nothing_discards_the_senior(history, open, verdicts, duel, authority)
  }
}

// Verdicts on the way to the final ones, while the senior's ousting is still undecided.
spec fn is_stage(history: History, open: [Verdict], verdicts: [Verdict], duel: Duel) -> Bool {
  is_duel(history, duel)
    and are_lawful(history, open)
    and keeps(open, verdicts)
    and is_open(open, duel.by_senior)
}

proof fn nothing_discards_the_senior(
  history: History,
  open: [Verdict],
  verdicts: [Verdict],
  duel: Duel,
  authority: Size,
) {
  require is_duel(history, duel) and is_senior(history, verdicts, duel) and keeps(open, verdicts)
  require are_lawful(history, verdicts) and escapes_the_stranger_rule(history, verdicts, duel)
  require follows_from(history, open, duel.by_senior, verdicts[duel.by_senior])
  require saw(history, duel.by_senior, authority)
    and would_stand(history, verdicts, duel, duel.by_senior, duel.senior, :admin, authority)
  claim not is_discarded(verdicts, duel.by_senior)

  neither_counts_yet(history, open, verdicts, duel)
  it_has_not_fallen(history, open, verdicts, duel, duel.by_senior, duel.senior, :admin, authority)
  prove laws.is_lawful(history, open, duel.by_senior, verdicts[duel.by_senior])

  prove every circle: List<Size> {
    every oustings: List<Size> {
      not is_outranked(history, open, circle, oustings, duel.by_senior)
    }
  } by {
    if is_outranked(history, open, circle, oustings, duel.by_senior) {
      prove every knot: List<Size> {
        every peace: List<Verdict> {
          not is_spared(history, open, knot, circle, peace, duel.junior)
        }
      } by {
        if is_spared(history, open, knot, circle, peace, duel.junior) {
          the_junior_is_not_most_senior(history, open, peace, verdicts, duel, knot, circle)
        }
      }
    }
  }

  if ousts_stranger(history, duel.by_senior) {
    prove laws.is_authorized(history, verdicts, duel.by_junior)
    prove any grant in 0..history.actions.size { gives(history, grant, duel.junior, :member) }
    prove is_open(open, duel.by_junior) and threatens(history, duel.by_junior, duel.by_senior)
    prove circle_laws.is_defense(history, open, duel.by_senior)
  }
}

proof fn neither_counts_yet(history: History, open: [Verdict], verdicts: [Verdict], duel: Duel) {
  require is_stage(history, open, verdicts, duel)
  claim not counts(open, duel.by_senior) and not counts(open, duel.by_junior)

  // The junior's ousting can't count until the senior's, which threatens it, has been discarded.
  prove laws.is_lawful(history, open, duel.by_junior, open[duel.by_junior])
}

// No ending counts here that's part of the duel, or that's discarded in the end.
spec fn leaves_out_the_duel(
  history: History,
  open: [Verdict],
  verdicts: [Verdict],
  duel: Duel,
) -> Bool {
  every at, action in history.actions {
    if ends(history, at, action.subject, :admin) and counts(open, at) {
      not is_discarded(verdicts, at) and not is_part(duel, at)
    }
  }
}

proof fn it_has_not_fallen(
  history: History,
  open: [Verdict],
  verdicts: [Verdict],
  duel: Duel,
  view: Size,
  person: Str,
  role: Role,
  grant: Size,
) {
  require are_lawful(history, open) and leaves_out_the_duel(history, open, verdicts, duel)
  require would_stand(history, verdicts, duel, view, person, role, grant)
  claim not has_fallen(history, open, view, person, role, grant)
  decreases grant

  action = history.actions[grant]
  prove every earlier in 0..grant {
    if would_stand(history, verdicts, duel, grant, action.author, :admin, earlier) {
      gives(history, earlier, action.author, :admin)
        and not has_fallen(history, open, grant, action.author, :admin, earlier)
    }
  } by {
    it_has_not_fallen(history, open, verdicts, duel, grant, action.author, :admin, earlier)
  }

  prove every earlier in 0..grant {
    if would_stand(history, verdicts, duel, grant, action.subject, :member, earlier) {
      gives(history, earlier, action.subject, :member)
        and not has_fallen(history, open, grant, action.subject, :member, earlier)
    }
  } by {
    it_has_not_fallen(history, open, verdicts, duel, grant, action.subject, :member, earlier)
  }
}

proof fn the_junior_is_not_most_senior(
  history: History,
  open: [Verdict],
  peace: [Verdict],
  verdicts: [Verdict],
  duel: Duel,
  knot: [Size],
  circle: [Size],
) {
  require is_stage(history, open, verdicts, duel) and is_senior(history, verdicts, duel)
  require is_next(history, open, knot, circle)
    and has_no_departure(history, open, knot)
    and circle_laws.is_peace(history, open, knot, circle, peace)
  require is_circle(history, open, circle) and circle.has(duel.by_senior)
  require circle_laws.have_ranks(history, peace, circle)
  claim not circle_laws.is_most_senior(history, peace, circle, duel.junior)

  the_circle_is_the_duel(history, open, duel, circle)
  the_past_is_settled_first(history, open, duel, knot, circle)

  // So each ousting in the knot is part of the duel or followed it, and has been set aside.
  neither_counts_yet(history, open, verdicts, duel)
  prove leaves_out_the_duel(history, peace, verdicts, duel)
  it_has_not_fallen(
    history, peace, verdicts, duel, duel.by_senior, duel.senior, :admin, duel.promotion,
  )
  prove is_target(history, circle, duel.senior)
  prove every at in circle {
    if is_by(history, at, duel.senior) {
      any grant in 0..=duel.promotion { gives_seniority(history, peace, at, grant) }
    }
  } by {
    the_senior_keeps_their_rank(history, peace, verdicts, duel, at)
  }

  prove is_senior_by(history, peace, circle, duel.senior, duel.promotion)
  prove every grant in 0..=duel.promotion {
    not gives_seniority(history, peace, duel.by_junior, grant)
  } by {
    if gives_seniority(history, peace, duel.by_junior, grant) {
      no_earlier_rank(history, open, verdicts, duel, knot, grant)
    }
  }
}

// The duel's circle has both oustings, nothing that both had seen, and nothing that came after
// them.
proof fn the_circle_is_the_duel(history: History, open: [Verdict], duel: Duel, circle: [Size]) {
  require is_duel(history, duel) and is_circle(history, open, circle) and circle.has(duel.by_senior)
  require has_no_departure(history, open, circle)
  claim circle.has(duel.by_junior)
  claim every at in circle {
    not both_saw(history, duel, at) and is_known(history, duel, at)
  }

  prove every at: Size {
    every other: Size {
      if waits_on(history, open, at, other) and not is_departure(history, other) {
        goes_back(history, duel, at, other)
      }
    }
  } by {
    waiting_goes_back(history, open, duel, at, other)
  }

  shared = circle.filter(at => both_saw(history, duel, at))
  prove has_way_out(history, open, circle, shared) and not shared.has(duel.by_senior)
  prove every at in circle { not both_saw(history, duel, at) }

  known = circle.filter(at => is_known(history, duel, at))
  prove has_way_out(history, open, circle, known) and known.has(duel.by_senior)
  prove every at in circle { is_known(history, duel, at) }

  // Otherwise the senior's ousting would be held up by what it had seen, which it can't void.
  if not circle.has(duel.by_junior) {
    seen = circle.filter(at => at == duel.by_senior or saw(history, duel.by_senior, at))
    prove has_way_out(history, open, circle, seen) and seen.has(duel.by_senior)
    prove every at in circle { seen.has(at) }
    prove circle.any(at => waits_on(history, open, at, duel.by_senior))
    prove false
  }
}

// Nothing that both had seen is still holding up their circle.
proof fn the_past_is_settled_first(
  history: History,
  open: [Verdict],
  duel: Duel,
  knot: [Size],
  circle: [Size],
) {
  require is_duel(history, duel)
    and is_next(history, open, knot, circle)
    and has_no_departure(history, open, knot)
    and circle.has(duel.by_senior)
  claim every at in knot { not both_saw(history, duel, at) }

  prove every at: Size {
    every other: Size {
      if waits_on(history, open, at, other) and not is_departure(history, other) {
        goes_back(history, duel, at, other)
      }
    }
  } by {
    waiting_goes_back(history, open, duel, at, other)
  }

  shared = knot.filter(at => both_saw(history, duel, at))
  prove every at in shared {
    every other: Size {
      if waits_on(history, open, at, other) { shared.has(other) }
    }
  } by {
    if waits_on(history, open, at, other) {
      prove is_held_up_by(history, open, at, other) and knot.has(other)
    }
  }

  prove circle_laws.waits_within(history, open, shared)
  prove every at in shared { at < duel.by_senior }
  prove not shared.any(at => knot.has(at))
}

// One of the two made this action, or had seen it.
spec fn is_known(history: History, duel: Duel, at: Int) -> Bool {
  is_part(duel, at) or saw(history, duel.by_senior, at) or saw(history, duel.by_junior, at)
}

// Waiting never leads out of what both had seen, or what either had, or from the senior's side to
// anything but the junior's ousting.
spec fn goes_back(history: History, duel: Duel, at: Size, other: Size) -> Bool {
  (not both_saw(history, duel, at) or both_saw(history, duel, other))
    and (not is_known(history, duel, at) or is_known(history, duel, other))
    and (not (at == duel.by_senior or saw(history, duel.by_senior, at))
      or other == duel.by_junior
      or saw(history, duel.by_senior, other))
}

proof fn waiting_goes_back(history: History, open: [Verdict], duel: Duel, at: Size, other: Size) {
  require is_duel(history, duel) and waits_on(history, open, at, other)
  require not is_departure(history, other)
  claim goes_back(history, duel, at, other)

  chain(history, duel.by_senior, at, other)
}

proof fn chain(history: History, last: Size, middle: Size, first: Size) {
  claim if saw(history, last, middle) and saw(history, middle, first) { saw(history, last, first) }

  if saw(history, last, middle) and saw(history, middle, first) {
    seeing_is_transitive(history, last, middle, first)
  }
}

proof fn the_senior_keeps_their_rank(
  history: History,
  open: [Verdict],
  verdicts: [Verdict],
  duel: Duel,
  at: Size,
) {
  require is_duel(history, duel) and is_senior(history, verdicts, duel)
  require leaves_out_the_duel(history, open, verdicts, duel)
  require not has_fallen(history, open, duel.by_senior, duel.senior, :admin, duel.promotion)
  require is_by(history, at, duel.senior) and is_known(history, duel, at)
  require any grant in 0..at { gives_seniority(history, open, at, grant) }
  claim any grant in 0..=duel.promotion { gives_seniority(history, open, at, grant) }

  // A departure that the senior's ousting hadn't seen was at the same time, and so doesn't count.
  prove every other in 0..history.actions.size {
    if ends(history, other, duel.senior, :admin)
        and saw(history, at, other)
        and counts(open, other) {
      saw(history, duel.by_senior, other)
    }
  } by {
    chain(history, duel.by_senior, at, other)
    prove saw(history, duel.by_senior, other) or threatens(history, other, duel.by_senior)
  }
}

// An earlier promotion of the junior has already fallen, or it would be holding up the circle.
proof fn no_earlier_rank(
  history: History,
  open: [Verdict],
  verdicts: [Verdict],
  duel: Duel,
  knot: [Size],
  grant: Size,
) {
  require is_stage(history, open, verdicts, duel) and is_senior(history, verdicts, duel)
  require every other: Size {
    if is_held_up_by(history, open, duel.by_junior, other) { knot.has(other) }
  }

  require every at in knot { not both_saw(history, duel, at) }
  require has_no_departure(history, open, knot)
  require grant <= duel.promotion
  claim not gives_seniority(history, open, duel.by_junior, grant)

  if gives_seniority(history, open, duel.by_junior, grant) {
    prove every earlier in 0..=grant {
      not is_sure_seniority(history, open, duel.by_junior, earlier)
    } by {
      if gives(history, earlier, duel.junior, :admin) {
        prove has_fallen(history, verdicts, duel.by_junior, duel.junior, :admin, earlier)
      }
    }

    prove not is_open(open, grant) by {
      prove not is_held_up_by(history, open, duel.by_junior, grant)
    }

    prove every other in 0..history.actions.size {
      if circle_laws.would_end(history, duel.by_junior, grant, other) { is_discarded(open, other) }
    } by {
      prove not is_open(open, other) or not is_held_up_by(history, open, duel.by_junior, other)
      prove circle_laws.bears_on_rank(history, open, duel.by_junior, other)
    }
  }
}
