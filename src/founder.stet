// The founder stays an administrator in a duel, even with a stranger, and whatever is done to other
// people. Like duel_proof.stet, this goes only by what a Group claims of its verdicts.
import ./circle_laws {
  follows_from, gives_seniority, is_by, is_circle, is_held_up_by, is_open, is_outranked,
  is_senior_by, is_spared, is_target, waits_on,
}
import ./group { Group }
import ./history { History }
import ./laws {
  are_lawful, counts, ends, gives, is_discarded, is_ousting, keeps, ousts, ousts_stranger, saw,
}
import ./verdict { Verdict }

// At the same time as the founder's `ousting`, its subject ousts the founder.
pub spec fn is_strike(history: History, ousting: Size, at: Size) -> Bool {
  ousting < history.actions.size
    and is_by(history, at, history.actions[ousting].subject)
    and ousts(history, at, history.actions[0].subject)
    and not saw(history, at, ousting)
    and not saw(history, ousting, at)
}

// The founder ousts someone else. Apart from that person's strikes, whatever would end the
// founder's role is discarded, and nobody had answered it by promoting the founder again.
pub spec fn is_founders_duel(history: History, verdicts: [Verdict], ousting: Size) -> Bool {
  founder = history.actions[0].subject
  is_by(history, ousting, founder)
    and is_ousting(history, ousting)
    and not ousts(history, ousting, founder)
    and every at in 0..history.actions.size {
      if ends(history, at, founder, :admin) and not is_strike(history, ousting, at) {
        is_discarded(verdicts, at) and every grant in 0..history.actions.size {
          if gives(history, grant, founder, :admin) and saw(history, grant, at) {
            not counts(verdicts, grant)
          }
        }
      }
    }
}

pub proof fn the_founder_stays(group: Group, ousting: Size) {
  spec history = group.history
  spec verdicts = group.verdicts

  require is_founders_duel(history, verdicts, ousting)

  claim group.member(history.actions[0].subject)?.role == :admin

  prove every strike in 0..history.actions.size {
    if is_strike(history, ousting, strike) { not counts(verdicts, strike) }
  } by {
    if counts(verdicts, strike) {
      // Then the founder's ousting was discarded first, which no stage could have done.
      prove laws.is_authorized(history, verdicts, strike)
      prove is_discarded(verdicts, ousting)
      prove laws.is_lawful(history, verdicts, ousting, verdicts[ousting])

      prove every open: List<Verdict> {
        not (keeps(open, verdicts) and follows_from(history, open, ousting, verdicts[ousting]))
      } by {
        if keeps(open, verdicts) and follows_from(history, open, ousting, verdicts[ousting]) {
          nothing_discards_the_founder(history, open, verdicts, ousting, strike)
        }
      }
    }
  }
}

proof fn nothing_discards_the_founder(
  history: History,
  open: [Verdict],
  verdicts: [Verdict],
  ousting: Size,
  strike: Size,
) {
  require is_founders_duel(history, verdicts, ousting) and is_strike(history, ousting, strike)
  require are_lawful(history, verdicts) and counts(verdicts, strike) and keeps(open, verdicts)
  require follows_from(history, open, ousting, verdicts[ousting])
  claim not is_discarded(verdicts, ousting)

  founder = history.actions[0].subject
  rival = history.actions[ousting].subject
  prove are_lawful(history, open) and is_open(open, ousting)
  prove every at in 0..history.actions.size {
    if ends(history, at, founder, :admin) { not counts(open, at) }
  } by {
    prove laws.is_lawful(history, open, at, open[at])
    prove if is_strike(history, ousting, at) { laws.threatens(history, ousting, at) }
  }

  prove laws.is_lawful(history, open, 0, open[0])
  prove not laws.has_fallen(history, open, ousting, founder, :admin, 0)
  prove gives(history, 0, founder, :admin) and saw(history, ousting, 0)
  prove laws.is_lawful(history, open, ousting, verdicts[ousting])
  prove laws.is_authorized(history, verdicts, strike)
  prove is_open(open, strike) and laws.threatens(history, strike, ousting)

  prove every circle: List<Size> {
    every oustings: List<Size> { not is_outranked(history, open, circle, oustings, ousting) }
  } by {
    if is_outranked(history, open, circle, oustings, ousting) {
      prove every knot: List<Size> {
        every peace: List<Verdict> { not is_spared(history, open, knot, circle, peace, rival) }
      } by {
        if is_spared(history, open, knot, circle, peace, rival) {
          the_rival_is_not_most_senior(
            history, open, peace, verdicts, ousting, strike, knot, circle,
          )
        }
      }
    }
  }

  if ousts_stranger(history, ousting) {
    prove any grant in 0..history.actions.size { gives(history, grant, rival, :member) }
    prove circle_laws.is_defense(history, open, ousting)
  }
}

proof fn the_rival_is_not_most_senior(
  history: History,
  open: [Verdict],
  peace: [Verdict],
  verdicts: [Verdict],
  ousting: Size,
  strike: Size,
  knot: [Size],
  circle: [Size],
) {
  spec founder = history.actions[0].subject

  require is_founders_duel(history, verdicts, ousting) and is_strike(history, ousting, strike)
  require are_lawful(history, open) and keeps(open, verdicts) and is_open(open, strike)
  require every at in 0..history.actions.size {
    if ends(history, at, founder, :admin) { not counts(open, at) }
  }

  require is_circle(history, open, circle) and circle.has(ousting)
  require circle_laws.is_next(history, open, knot, circle)
    and circle_laws.has_no_departure(history, open, knot)
    and circle_laws.is_peace(history, open, knot, circle, peace)
    and circle_laws.have_ranks(history, peace, circle)

  claim not circle_laws.is_most_senior(history, peace, circle, history.actions[ousting].subject)

  prove circle_laws.waits_within(history, open, circle) and circle.all(at => knot.has(at))
  prove waits_on(history, open, ousting, strike) and circle.has(strike)
  prove is_target(history, circle, founder)
  prove every at in circle {
    if is_by(history, at, founder) { gives_seniority(history, peace, at, 0) }
  } by {
    // The circle has every open ousting of the founder that this had seen, so none counts in peace.
    prove at != 0
    prove every ending in 0..history.actions.size {
      if ends(history, ending, founder, :admin) and saw(history, at, ending) {
        not counts(peace, ending)
      }
    } by {
      if is_open(open, ending) {
        if is_strike(history, ousting, ending) {
          prove waits_on(history, open, ousting, ending)
        } else {
          the_founder_waits_on_it(history, open, at, ending)
        }

        prove circle.has(ending) and circle_laws.is_in_dispute(history, circle, ending)
      }
    }
  }

  prove is_senior_by(history, peace, circle, founder, 0)
  prove not gives_seniority(history, peace, strike, 0)
}

// With no promotion since, the founder's authority hangs on any open ousting that they had seen.
proof fn the_founder_waits_on_it(history: History, open: [Verdict], at: Size, ending: Size) {
  spec founder = history.actions[0].subject

  require are_lawful(history, open) and is_by(history, at, founder) and saw(history, at, ending)
  require ends(history, ending, founder, :admin) and is_open(open, ending)
  require every other in 0..history.actions.size {
    if ends(history, other, founder, :admin) { not counts(open, other) }
  }

  require every grant in 0..history.actions.size {
    if gives(history, grant, founder, :admin) and saw(history, grant, ending) {
      not counts(open, grant)
    }
  }

  claim waits_on(history, open, at, ending)

  prove saw(history, ending, 0) and saw(history, at, 0)
  prove laws.is_lawful(history, open, 0, open[0])
  prove every grant in 0..history.actions.size {
    not laws.holds_by(history, open, at, founder, :admin, grant)
  } by {
    if laws.holds_by(history, open, at, founder, :admin, grant) {
      prove laws.is_lawful(history, open, grant, open[grant])
      prove laws.threatens(history, ending, grant)
    }
  }

  prove circle_laws.is_in_play(history, open, at, founder, :admin, 0)
  prove circle_laws.decides_role(history, open, at, founder, :admin, ending)
}
