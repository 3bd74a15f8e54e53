// A group must keep an administrator. If departures leave it with none, one of them is discarded.
import ./history { History }
import ./roles { Role, grant_standing, is_ending, is_grant, is_ousting, standing }
import ./verdict { Verdict }

pub fn has_administrator(history: History, verdicts: [Verdict]) -> Bool {
  history.subjects().any(person => standing(history, verdicts, none, person, :admin) is :held(_))
}

// A departure that cost the group an administrator, who had been one since this grant.
data Loss { departure: Size, since: Size }

// Of the administrators who were last to go, the most senior has to stay.
pub fn to_discard(history: History, verdicts: [Verdict]) -> Size {
  var losses = List<Loss>()
  for at, action in history.actions {
    if not action.verb.is_departure() or verdicts[at] is not :counts { continue }
    if given_up(history, verdicts, at) is some(since) { losses.push(Loss { departure: at, since }) }
  }

  last =
    losses.filter(loss => not losses.any(other => history.saw(other.departure, loss.departure)))
  senior = last.min_by(loss => loss.since) else panic("only a departure leaves no administrator")
  senior.departure
}

// The earliest grant that made a departure's author an administrator in what they had seen, and
// that no removal or demotion ends, seen or unseen.
fn given_up(history: History, verdicts: [Verdict], at: Size) -> Size? {
  record = history.done_to(history.actions[at].author)
  endings = record.filter(
    other => is_ousting(history, other)
      or (is_ending(history, other, :admin) and history.saw(at, other))
  )
  record.first_where(
    grant => is_grant(history, grant, :admin)
      and history.saw(at, grant)
      and grant_standing(history, verdicts, grant, endings) is :held(_)
  )
}
