// Whether a person holds a role, given the verdicts that have been reached so far.
import ./action { Verb }
import ./history { History }
import ./verdict { Lack, Verdict }

pub table Role | title: Str      | granted_by: Verb {
  member       | "member"        | :invite
  admin        | "administrator" | :promote
}

pub type Standing =
  | held(Size)  // by this grant
  | lacking(Lack)
  | unknown  // until more actions are decided

// A grant is an action that gives its subject a role. The founding gives both.
pub fn is_grant(history: History, at: Size, role: Role) -> Bool {
  verb = history.actions[at].verb
  verb is :found or verb == role.granted_by
}

pub fn is_removal(history: History, at: Size) -> Bool { history.actions[at].verb is :remove }

// What had been done to a person, as far as the author of one action knew.
pub fn record_before(history: History, at: Size, person: Str) -> List<Size> {
  history.done_to(person).filter(earlier => history.saw(at, earlier))
}

// `record` is what has been done to one person. A role is held by the earliest grant that stands,
// and if it's lacking, the latest grant explains why.
pub fn standing(history: History, verdicts: [Verdict], record: [Size], role: Role) -> Standing {
  removals = record.filter(at => is_removal(history, at))
  var so_far: Standing = :lacking(:never_granted)
  for grant in record {
    if not is_grant(history, grant, role) { continue }
    next = grant_standing(history, verdicts, grant, removals)
    if next is :held(_) { return next }
    if so_far is not :unknown { so_far = next }
  }

  so_far
}

// The grants that may yet turn out to be the earliest that stands, in order.
pub fn grants_in_play(
  history: History,
  verdicts: [Verdict],
  record: [Size],
  role: Role,
) -> List<Size> {
  removals = record.filter(at => is_removal(history, at))
  var grants = List<Size>()
  for grant in record {
    if not is_grant(history, grant, role) { continue }
    match grant_standing(history, verdicts, grant, removals) {
      :held(_) => return grants + [grant]
      :unknown => grants.push(grant)
      :lacking(_) => {}
    }
  }

  grants
}

// A grant stands if it counts, and no removal that counts has come after it.
fn grant_standing(
  history: History,
  verdicts: [Verdict],
  grant: Size,
  removals: [Size],
) -> Standing {
  if verdicts[grant] is :discarded(_) { return :lacking(:discarded_grant(grant)) }

  var is_known = verdicts[grant] is :counts

  // The search starts from the latest removal, which has usually seen all the earlier grants.
  for removal in reverse removals {
    if not history.saw(removal, grant) { continue }
    if verdicts[removal] is :counts { return :lacking(:removed(removal)) }
    if verdicts[removal] is :undecided { is_known = false }
  }

  if is_known { :held(grant) } else { :unknown }
}
