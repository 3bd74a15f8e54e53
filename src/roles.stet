// Whether a person holds a role, given the verdicts that have been reached so far.
import ./action { Verb }
import ./history { History }
import ./verdict { Lack, Verdict }

pub table Role | title: Str      | granted_by: Verb {
  member       | "member"        | :invite
  admin        | "administrator" | :promote
}

pub type Standing =
  | held(Size)  // by this grant
  | lacking(Lack)

// A grant is an action that gives its subject a role. The founding gives both.
pub fn is_grant(history: History, at: Size, role: Role) -> Bool {
  verb = history.actions[at].verb
  verb is :found or verb == role.granted_by
}

pub fn is_removal(history: History, at: Size) -> Bool { history.actions[at].verb is :remove }

// What had been done to a person, as far as the author of one action knew.
pub fn record_before(history: History, at: Size, person: Str) -> List<Size> {
  history.done_to(person).filter(earlier => history.saw(at, earlier))
}

// `record` is what has been done to one person. A role is held by the earliest grant that stands,
// and if it's lacking, the latest grant explains why.
pub fn standing(history: History, verdicts: [Verdict], record: [Size], role: Role) -> Standing {
  removals = record.filter(at => is_removal(history, at))
  var so_far: Standing = :lacking(:never_granted)
  for grant in record {
    if not is_grant(history, grant, role) { continue }
    so_far = grant_standing(history, verdicts, grant, removals)
    if so_far is :held(_) { break }
  }

  so_far
}

// A grant stands if it counts, and no removal that counts has come after it.
fn grant_standing(
  history: History,
  verdicts: [Verdict],
  grant: Size,
  removals: [Size],
) -> Standing {
  if verdicts[grant] is :discarded(_) { return :lacking(:discarded_grant(grant)) }

  // The search starts from the latest removal, which has usually seen all the earlier grants.
  ending =
    removals.last_where(removal => verdicts[removal] is :counts and history.saw(removal, grant))
  if ending is some(removal) { :lacking(:removed(removal)) } else { :held(grant) }
}
