// Whether a person holds a role, given the verdicts that have been reached so far.
import ./action { Verb }
import ./circle_laws {
  bears_on_rank, gives_seniority, is_at_stake, is_in_play, is_sure_seniority, may_rank,
}
import ./history { History, seeing_is_transitive }
import ./laws
import ./verdict { Lack, Verdict }

pub table Role | title: Str      | granted_by: Verb {
  member       | "member"        | :invite
  admin        | "administrator" | :promote
}

pub type Standing =
  | held(Size)  // by this grant
  | lacking(Lack)
  | unknown  // until more actions are decided

// A grant is an action that gives its subject a role. The founding gives both.
pub fn is_grant(history: History, at: Size, role: Role) -> Bool {
  verb = history.actions[at].verb
  verb is :found or verb == role.granted_by
}

// An ending takes a role from its subject.
pub fn is_ending(history: History, at: Size, role: Role) -> Bool {
  verb = history.actions[at].verb
  verb is :remove | :leave or (role is :admin and verb is :demote | :resign)
}

// An ousting is an ending that needs an administrator's authority, and so can be voided by another.
pub fn is_ousting(history: History, at: Size) -> Bool {
  history.actions[at].verb is :remove | :demote
}

// What has been done to a person, as far as the author of the action `view` knew. With no view,
// it's all that has been done to them.
pub fn record_of(history: History, view: Size?, person: Str) -> List<Size> {
  claim every at in result {
    at < history.actions.size
      and history.actions[at].subject == person
      and laws.is_in_view(history, view, at)
  }

  claim result.strictly_sorted((a, b) => a < b)
  claim every at, action in history.actions {
    if action.subject == person and laws.is_in_view(history, view, at) { result.has(at) }
  }

  history.done_to(person)
    .filter(at => if view is some(viewer) { history.saw(viewer, at) } else { true })
}

// A role is held by the earliest grant that stands. If it's lacking, the latest grant explains why,
// unless the demotion that ended the role also voided that grant.
pub fn standing(
  history: History,
  verdicts: [Verdict],
  view: Size?,
  person: Str,
  role: Role,
) -> Standing {
  claim if result is :held(grant) { laws.holds_by(history, verdicts, view, person, role, grant) }
  claim if result is :held(grant) {
    every earlier in 0..grant {
      not laws.holds_by(history, verdicts, view, person, role, earlier)
    }
  }

  claim if result is :unknown { not laws.holds(history, verdicts, view, person, role) }
  claim if result is not :lacking(_) { has_hope(history, verdicts, view, person, role) }
  claim if result is :lacking(lack) { laws.lacks(history, verdicts, view, person, role, lack) }
  claim if result is :unknown { verdicts.any(verdict => verdict is :undecided) }

  record = record_of(history, view, person)
  endings = record.filter(at => is_ending(history, at, role))
  var so_far: Standing = :lacking(:never_granted)
  for done, grant in record {
    invariant so_far is not :held(_)
    invariant every earlier in record[..done] {
      not laws.holds_by(history, verdicts, view, person, role, earlier)
    }

    invariant if so_far is :lacking(lack) {
      laws.explains(history, verdicts, view, person, role, lack)
        and every earlier in record[..done] {
          if laws.gives(history, earlier, person, role) {
            lack is not :never_granted
              and laws.has_fallen(history, verdicts, view, person, role, earlier)
          }
        }
    }

    if not is_grant(history, grant, role) { continue }
    next = grant_standing(history, verdicts, grant, endings)
    prove if next is not :lacking(_) {
      laws.gives(history, grant, person, role)
        and not laws.has_fallen(history, verdicts, view, person, role, grant)
    }

    if next is :held(_) { return next }
    if next is :lacking(:discarded_grant(_)) and was_being_demoted(history, so_far, grant) {
      continue
    }

    if so_far is not :unknown { so_far = next }
  }

  so_far
}

// Whether the role was lost to something that left the person a member, at the same time as this
// grant.
fn was_being_demoted(history: History, so_far: Standing, grant: Size) -> Bool {
  so_far is :lacking(:ended(ending))
    and not is_ending(history, ending, :member)
    and history.are_concurrent(grant, ending)
}

// The last action that counts and ends this role, of those that the author of `at` had seen.
pub fn last_ending(
  history: History,
  verdicts: [Verdict],
  at: Size,
  person: Str,
  role: Role,
) -> Size {
  claim laws.is_last_ending(history, verdicts, at, person, role, result)

  record = record_of(history, at, person)
  grants = record.filter(other => is_grant(history, other, role))
  for done, ending in reverse record {
    invariant every later in record[done..] {
      not laws.has_ended(history, verdicts, at, person, role, later)
    }

    if not is_ending(history, ending, role) or verdicts[ending] is not :counts { continue }
    if grants.any(grant => history.saw(ending, grant)) {
      prove every other in record[..=done] { other <= ending }
      prove every other in 0..history.actions.size {
        if laws.has_ended(history, verdicts, at, person, role, other) { record.has(other) }
      }

      return ending
    }

    prove every grant in 0..history.actions.size {
      if laws.saw(history, ending, grant) { history.saw(at, grant) }
    } by {
      seeing_is_transitive(history, at, ending, grant)
    }
  }

  panic("something has ended the role")
}

// The grants that may yet turn out to be the earliest that stands, and the endings that would end
// them.
pub fn stakes(
  history: History,
  verdicts: [Verdict],
  view: Size,
  person: Str,
  role: Role,
) -> List<Size> {
  claim every other: Size {
    result.has(other) == is_at_stake(history, verdicts, view, person, role, other)
  }

  record = record_of(history, view, person)
  endings = record.filter(at => is_ending(history, at, role))
  grants = in_play(history, verdicts, record, endings, role)
  prove every grant in record {
    falls(history, verdicts, grant, endings)
      == laws.has_fallen(history, verdicts, view, person, role, grant)
  }

  prove every grant in record {
    (is_grant(history, grant, role) and stands(history, verdicts, grant, endings))
      == laws.holds_by(history, verdicts, view, person, role, grant)
  }

  prove every grant in grants { is_in_play(history, verdicts, view, person, role, grant) }
  prove every grant: Size {
    if is_in_play(history, verdicts, view, person, role, grant) { grants.has(grant) }
  } by {
    prove record.has(grant)
  }

  grants + endings.filter(at => grants.any(grant => history.saw(at, grant)))
}

// The grants in `record` that haven't fallen, as far as the first that stands.
pub fn in_play(
  history: History,
  verdicts: [Verdict],
  record: [Size],
  endings: [Size],
  role: Role,
) -> List<Size> {
  proved require record.strictly_sorted((a, b) => a < b)
  claim result.strictly_sorted((a, b) => a < b)
  claim every grant in result {
    record.has(grant) and is_live(history, verdicts, grant, endings, role)
  }

  claim every grant in record {
    if is_live(history, verdicts, grant, endings, role) {
      result.has(grant) == every earlier in record {
        if earlier < grant and is_live(history, verdicts, earlier, endings, role) {
          not stands(history, verdicts, earlier, endings)
        }
      }
    }
  }

  claim every grant in record {
    if is_live(history, verdicts, grant, endings, role) { result.size > 0 and result[0] <= grant }
  }

  var grants = List<Size>()
  for done, grant in record {
    invariant grants.strictly_sorted((a, b) => a < b)
    invariant every found in grants {
      record[..done].has(found) and is_live(history, verdicts, found, endings, role)
    }

    invariant every earlier in record[..done] {
      if is_live(history, verdicts, earlier, endings, role) {
        grants.has(earlier) and not stands(history, verdicts, earlier, endings)
      }
    }

    if not is_grant(history, grant, role) { continue }
    match grant_standing(history, verdicts, grant, endings) {
      :held(_) => return grants + [grant]
      :unknown => grants.push(grant)
      :lacking(_) => {}
    }
  }

  grants
}

// A grant stands if it counts, and no ending that counts has come after it.
pub fn grant_standing(
  history: History,
  verdicts: [Verdict],
  grant: Size,
  endings: [Size],
) -> Standing {
  claim match result {
    :held(by) => by == grant and laws.counts(verdicts, grant) and every ending in endings {
      if history.saw(ending, grant) { laws.is_discarded(verdicts, ending) }
    }
    :lacking(:discarded_grant(by)) => by == grant and laws.is_discarded(verdicts, grant)
    :lacking(:ended(by)) => endings.has(by) and laws.counts(verdicts, by) and history.saw(by, grant)
    :lacking(:never_granted) => false
    :unknown => verdicts.any(verdict => verdict is :undecided)
  }

  claim (result is :lacking(_)) == falls(history, verdicts, grant, endings)
  claim (result is :held(_)) == stands(history, verdicts, grant, endings)

  if verdicts[grant] is :discarded(_) { return :lacking(:discarded_grant(grant)) }

  var is_known = verdicts[grant] is :counts

  // The search starts from the latest ending, which has usually seen all the earlier grants.
  for done, ending in reverse endings {
    invariant if is_known {
      laws.counts(verdicts, grant) and every later in endings[done..] {
        if history.saw(later, grant) { laws.is_discarded(verdicts, later) }
      }
    }

    if not history.saw(ending, grant) { continue }
    if verdicts[ending] is :counts { return :lacking(:ended(ending)) }
    if verdicts[ending] is :undecided { is_known = false }
  }

  if is_known { :held(grant) } else { :unknown }
}

pub spec fn stands(history: History, verdicts: [Verdict], grant: Size, endings: [Size]) -> Bool {
  laws.counts(verdicts, grant) and every ending in endings {
    if laws.saw(history, ending, grant) { laws.is_discarded(verdicts, ending) }
  }
}

pub spec fn falls(history: History, verdicts: [Verdict], grant: Size, endings: [Size]) -> Bool {
  laws.is_discarded(verdicts, grant) or any ending in endings {
    laws.saw(history, ending, grant) and laws.counts(verdicts, ending)
  }
}

pub spec fn is_live(
  history: History,
  verdicts: [Verdict],
  grant: Size,
  endings: [Size],
  role: Role,
) -> Bool {
  grant < history.actions.size
    and is_grant(history, grant, role)
    and not falls(history, verdicts, grant, endings)
}

// One of the person's grants hasn't fallen.
pub spec fn has_hope(
  history: History,
  verdicts: [Verdict],
  view: Size?,
  person: Str,
  role: Role,
) -> Bool {
  any grant in 0..history.actions.size {
    laws.gives(history, grant, person, role)
      and laws.is_in_view(history, view, grant)
      and not laws.has_fallen(history, verdicts, view, person, role, grant)
  }
}
