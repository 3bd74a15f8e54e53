// A group must keep an administrator. If departures leave it with none, one of them is discarded.
import ./departure_laws { gives_up, has_to_stay, is_last, is_leaderless, is_loss }
import ./history { History }
import ./laws { counts, ends, holds_by, is_discarded, ousts, saw }
import ./roles { Role, fate, is_ending, is_grant, is_ousting, standing }
import ./verdict { Verdict }

pub fn has_administrator(history: History, verdicts: [Verdict]) -> Bool {
  claim result == departure_laws.has_administrator(history, verdicts)

  history.subjects().any(person => standing(history, verdicts, none, person, :admin) is :held(_))
}

// A departure that cost the group an administrator, who had been one since this grant.
data Loss { departure: Size, since: Size }

// Of the administrators who were last to go, the most senior has to stay.
pub fn to_discard(history: History, verdicts: [Verdict]) -> Size {
  proved require is_leaderless(history, verdicts)
  claim has_to_stay(history, verdicts, result)

  losses = losses_in(history, verdicts)
  last =
    losses.filter(loss => not losses.any(other => history.saw(other.departure, loss.departure)))

  // So the panic below can't happen, since nothing had seen the latest of the losses.
  prove not last.is_empty() by {
    only_a_departure_leaves_no_administrator(history, verdicts)
    if losses.max_by(loss => loss.departure) is some(latest) { prove last.has(latest) }
  }

  prove every loss in losses { last.has(loss) == is_last(history, verdicts, loss.departure) }
  senior = last.min_by(loss => loss.since) else panic("only a departure leaves no administrator")
  prove is_last(history, verdicts, senior.departure)
    and gives_up(history, verdicts, senior.departure, senior.since)
  prove every other in 0..history.actions.size {
    every grant in 0..senior.since {
      not (is_last(history, verdicts, other) and gives_up(history, verdicts, other, grant))
    }
  }

  senior.departure
}

fn losses_in(history: History, verdicts: [Verdict]) -> List<Loss> {
  claim every loss in result { is_earliest(history, verdicts, loss.departure, loss.since) }
  claim every at in 0..history.actions.size {
    if is_loss(history, verdicts, at) { result.any(loss => loss.departure == at) }
  }

  var losses = List<Loss>()
  for at, action in history.actions {
    if not action.verb.is_departure() or verdicts[at] is not :counts { continue }
    if given_up(history, verdicts, at) is some(since) { losses.push(Loss { departure: at, since }) }
  }

  losses
}

spec fn is_earliest(history: History, verdicts: [Verdict], at: Size, since: Size) -> Bool {
  gives_up(history, verdicts, at, since)
    and every grant in 0..since { not gives_up(history, verdicts, at, grant) }
}

// The earliest grant that made a departure's author an administrator in what they had seen, and
// that no removal or demotion ends, seen or unseen.
fn given_up(history: History, verdicts: [Verdict], at: Size) -> Size? {
  proved require laws.is_departure(history, at) and counts(verdicts, at)
  claim if result is some(since) {
    is_earliest(history, verdicts, at, since)
  } else {
    not is_loss(history, verdicts, at)
  }

  record = history.done_to(history.actions[at].author)
  endings = record.filter(
    other => is_ousting(history, other)
      or (is_ending(history, other, :admin) and history.saw(at, other))
  )
  prove every grant in record {
    gives_up(history, verdicts, at, grant)
      == (is_grant(history, grant, :admin)
        and history.saw(at, grant)
        and roles.stands(history, verdicts, grant, endings))
  }

  prove every grant in 0..history.actions.size {
    if gives_up(history, verdicts, at, grant) { record.has(grant) }
  }

  record.first_where(
    grant => is_grant(history, grant, :admin)
      and history.saw(at, grant)
      and fate(history, verdicts, grant, endings) is :stands
  )
}

// While there's no administrator, there's a departure to discard. Nothing removes or demotes the
// author of the last removal or demotion that counts, or with no such action, the founder.
pub proof fn only_a_departure_leaves_no_administrator(history: History, round: [Verdict]) {
  require is_leaderless(history, round)
  claim any at in 0..history.actions.size { is_loss(history, round, at) }

  last = range_list(0, history.actions.size)
    .last_where(at => laws.is_ousting(history, at) and counts(round, at))
  if last is some(at) {
    person = history.actions[at].author
    prove at != 0 and laws.is_authorized(history, round, at)
    prove every other in 0..history.actions.size {
      if ousts(history, other, person) and counts(round, other) { saw(history, at, other) }
    } by {
      prove other < at and not laws.threatens(history, other, at)
    }

    prove every grant in 0..history.actions.size {
      if holds_by(history, round, at, person, :admin, grant) {
        any other in 0..history.actions.size { is_loss(history, round, other) }
      }
    } by {
      it_was_given_up(history, round, person, grant)
    }
  } else {
    it_was_given_up(history, round, history.actions[0].subject, 0)
  }
}

// If no removal or demotion ends a grant, the first thing that does is a departure that gives it
// up.
proof fn it_was_given_up(history: History, round: [Verdict], person: Str, grant: Size) {
  require is_leaderless(history, round)
  require laws.gives(history, grant, person, :admin) and counts(round, grant)
  require every at in 0..history.actions.size {
    if ousts(history, at, person) and saw(history, at, grant) { is_discarded(round, at) }
  }

  claim any at in 0..history.actions.size { is_loss(history, round, at) }

  prove not laws.holds(history, round, none, history.actions[grant].subject, :admin)
  prove not holds_by(history, round, none, person, :admin, grant)

  first = range_list(0, history.actions.size).first_where(
    at => ends(history, at, person, :admin)
      and saw(history, at, grant)
      and not is_discarded(round, at)
  )
  if first is some(at) { prove gives_up(history, round, at, grant) }
}
