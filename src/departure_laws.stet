// What it takes for a departure to be discarded, stated for the proofs. A `round` is one judging of
// the whole history, with the departures that had been discarded until then.
import ./circle_laws { are_grounded }
import ./history { History }
import ./laws { are_lawful, counts, holds, holds_by, is_departure, is_discarded, ousts, saw }
import ./verdict { Verdict }

pub spec fn is_round(history: History, round: [Verdict]) -> Bool {
  are_lawful(history, round)
    and are_grounded(history, round)
    and every verdict in round { verdict is not :undecided }
}

pub spec fn has_administrator(history: History, round: [Verdict]) -> Bool {
  any action in history.actions { holds(history, round, none, action.subject, :admin) }
}

// It's a departure that counts. In what they had seen, its author was an administrator by this
// grant, which no removal or demotion ends, seen or unseen.
pub spec fn gives_up(history: History, round: [Verdict], at: Size, grant: Int) -> Bool {
  opaque

  claim if result {
    is_departure(history, at) and counts(round, at) and saw(history, at, grant)
  }

  is_departure(history, at)
    and counts(round, at)
    and holds_by(history, round, at, history.actions[at].author, :admin, grant)
    and every other in 0..history.actions.size {
      if ousts(history, other, history.actions[at].author) and saw(history, other, grant) {
        is_discarded(round, other)
      }
    }
}

pub spec fn is_loss(history: History, round: [Verdict], at: Size) -> Bool {
  any grant in 0..history.actions.size { gives_up(history, round, at, grant) }
}

// No other administrator's departure had seen this one.
pub spec fn is_last(history: History, round: [Verdict], at: Size) -> Bool {
  opaque

  every other in 0..history.actions.size {
    if is_loss(history, round, other) { not saw(history, other, at) }
  }
}

// Of the administrators who were last to go, this departure's author is the most senior.
pub spec fn has_to_stay(history: History, round: [Verdict], at: Size) -> Bool {
  opaque

  claim if result { is_departure(history, at) and counts(round, at) }

  is_last(history, round, at) and any since in 0..history.actions.size {
    gives_up(history, round, at, since) and every other in 0..history.actions.size {
      every grant in 0..since {
        not (is_last(history, round, other) and gives_up(history, round, other, grant))
      }
    }
  }
}

// Each departure that was discarded still is.
pub spec fn stay_discarded(round: [Verdict], verdicts: [Verdict]) -> Bool {
  round.size == verdicts.size and every at, verdict in round {
    if verdict is :discarded(:no_administrator) { verdicts[at] is :discarded(:no_administrator) }
  }
}

pub spec fn is_leaderless(history: History, round: [Verdict]) -> Bool {
  opaque

  is_round(history, round) and not has_administrator(history, round)
}

// A departure is only discarded if there's no administrator with every departure counting, and only
// as the one who has to stay in a round that had none.
pub spec fn are_needed(history: History, verdicts: [Verdict]) -> Bool {
  opaque

  every at, verdict in verdicts {
    if verdict is :discarded(:no_administrator) {
      (any first: List<Verdict> {
        is_leaderless(history, first) and not first.has(:discarded(:no_administrator))
      })
        and any round: List<Verdict> {
          is_leaderless(history, round)
            and has_to_stay(history, round, at)
            and stay_discarded(round, verdicts)
        }
    }
  }
}

pub proof fn judging_discards_no_departure(history: History, start: [Verdict], round: [Verdict]) {
  require are_needed(history, start) and laws.keeps(start, round)
  claim are_needed(history, round)

  // So the rounds that justified each discarded departure still do.
  prove every earlier: List<Verdict> {
    if stay_discarded(earlier, start) { stay_discarded(earlier, round) }
  }
}

pub proof fn one_more_is_needed(
  history: History,
  start: [Verdict],
  round: List<Verdict>,
  at: Size,
) {
  require are_needed(history, start) and laws.keeps(start, round)
  require is_leaderless(history, round) and has_to_stay(history, round, at)

  spec next = start.with_item_at(at, :discarded(:no_administrator))

  claim are_needed(history, next)
}
