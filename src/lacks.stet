// Chooses the reason that people see when someone lacks a role. `why` chooses it as the action is
// judged, from the verdicts so far. If it's that the role has ended, `last_ending` finds the action
// to name, which has to wait until all the verdicts are in.
import ./history { History, seeing_is_transitive }
import ./laws
import ./roles { Role, falls, is_ending, is_grant, record_of }
import ./verdict { Lack, Verdict }

// Takes the grants of the role, which have all fallen, and its endings. The latest grant explains
// the lack, unless the demotion or resignation that ended the role also voided that grant.
pub fn why(history: History, verdicts: [Verdict], grants: [Size], endings: [Size]) -> Lack {
  proved require every grant in grants { falls(history, verdicts, grant, endings) }
  claim (result is :never_granted) == grants.is_empty()
  claim if result is :discarded_grant(grant) {
    grants.has(grant) and laws.is_discarded(verdicts, grant)
  }

  claim if result is :ended {
    any ending in endings {
      laws.counts(verdicts, ending) and grants.any(grant => laws.saw(history, ending, grant))
    }
  }

  latest = grants.last() else return :never_granted
  if verdicts[latest] is not :discarded(_) { return :ended }
  if was_being_demoted(history, verdicts, grants, endings) { return :ended }
  :discarded_grant(latest)
}

// Whether the last grant that isn't discarded was ended by something that left the person a member,
// at the same time as every later grant.
fn was_being_demoted(
  history: History,
  verdicts: [Verdict],
  grants: [Size],
  endings: [Size],
) -> Bool {
  kept = grants.find_last_where(grant => verdicts[grant] is not :discarded(_)) else return false
  ending = endings.last_where(at => verdicts[at] is :counts and history.saw(at, grants[kept]))
    else return false
  not is_ending(history, ending, :member)
    and grants[kept + 1..].all(grant => history.are_concurrent(grant, ending))
}

// The last action that counts and ends this role, of those that the author of `at` had seen.
pub fn last_ending(
  history: History,
  verdicts: [Verdict],
  at: Size,
  person: Str,
  role: Role,
) -> Size {
  claim laws.is_last_ending(history, verdicts, at, person, role, result)

  record = record_of(history, at, person)
  grants = record.filter(other => is_grant(history, other, role))
  for done, ending in reverse record {
    invariant every later in record[done..] {
      not laws.has_ended(history, verdicts, at, person, role, later)
    }

    if not is_ending(history, ending, role) or verdicts[ending] is not :counts { continue }
    if grants.any(grant => history.saw(ending, grant)) {
      prove every other in record[..=done] { other <= ending }
      prove every other in 0..history.actions.size {
        if laws.has_ended(history, verdicts, at, person, role, other) { record.has(other) }
      }

      return ending
    }

    prove every grant in 0..history.actions.size {
      if laws.saw(history, ending, grant) { history.saw(at, grant) }
    } by {
      seeing_is_transitive(history, at, ending, grant)
    }
  }

  panic("something has ended the role")
}
