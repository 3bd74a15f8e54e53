// Whether a person holds a role, given the verdicts that have been reached so far.
import ./action { Verb }
import ./circle_laws { is_at_stake, is_in_play }
import ./history { History }
import ./lacks
import ./laws
import ./verdict { Lack, Verdict }

pub table Role | title: Str      | granted_by: Verb {
  member       | "member"        | :invite
  admin        | "administrator" | :promote
}

pub type Standing =
  | held(Size)  // by this grant
  | lacking(Lack)
  | unknown  // until more actions are decided

// What has become of one grant, so far.
pub type Fate = stands | fallen | in_doubt

// A grant is an action that gives its subject a role. The founding gives both.
pub fn is_grant(history: History, at: Size, role: Role) -> Bool {
  verb = history.actions[at].verb
  verb is :found or verb == role.granted_by
}

// An ending takes a role from its subject.
pub fn is_ending(history: History, at: Size, role: Role) -> Bool {
  verb = history.actions[at].verb
  verb is :remove | :leave or (role is :admin and verb is :demote | :resign)
}

// An ousting is an ending that needs an administrator's authority, and so can be voided by another.
pub fn is_ousting(history: History, at: Size) -> Bool {
  history.actions[at].verb is :remove | :demote
}

// What has been done to a person, as far as the author of the action `view` knew. With no view,
// it's all that has been done to them.
pub fn record_of(history: History, view: Size?, person: Str) -> List<Size> {
  claim every at in result {
    at < history.actions.size
      and history.actions[at].subject == person
      and laws.is_in_view(history, view, at)
  }

  claim result.strictly_sorted((a, b) => a < b)
  claim every at, action in history.actions {
    if action.subject == person and laws.is_in_view(history, view, at) { result.has(at) }
  }

  history.done_to(person)
    .filter(at => if view is some(viewer) { history.saw(viewer, at) } else { true })
}

// The grants and the endings of one role in that record, each in order.
fn grants_and_endings(
  history: History,
  view: Size?,
  person: Str,
  role: Role,
) -> (List<Size>, List<Size>) {
  claim result.0.strictly_sorted((a, b) => a < b)
  claim every at: Size {
    result.0.has(at)
      == (laws.gives(history, at, person, role) and laws.is_in_view(history, view, at))
  }

  claim every at: Size {
    result.1.has(at)
      == (laws.ends(history, at, person, role) and laws.is_in_view(history, view, at))
  }

  record = history.done_to(person)
  var grants = List<Size>(), endings = List<Size>()
  for done, at in record {
    invariant grants.strictly_sorted((a, b) => a < b)
    invariant every other: Size {
      grants.has(other)
        == (record[..done].has(other)
          and laws.gives(history, other, person, role)
          and laws.is_in_view(history, view, other))
    }

    invariant every other: Size {
      endings.has(other)
        == (record[..done].has(other)
          and laws.ends(history, other, person, role)
          and laws.is_in_view(history, view, other))
    }

    if view is some(viewer) {
      if at >= viewer { break }  // An author can only have seen earlier actions.
      if not history.saw(viewer, at) { continue }
    }

    if is_grant(history, at, role) {
      grants.push(at)
    } else if is_ending(history, at, role) {
      endings.push(at)
    }
  }

  (grants, endings)
}

// A role is held by the earliest grant that stands, and is lacking once they have all fallen.
pub fn standing(
  history: History,
  verdicts: [Verdict],
  view: Size?,
  person: Str,
  role: Role,
) -> Standing {
  claim if result is :held(grant) { laws.holds_by(history, verdicts, view, person, role, grant) }
  claim if result is :held(grant) {
    every earlier in 0..grant {
      not laws.holds_by(history, verdicts, view, person, role, earlier)
    }
  }

  claim if result is :unknown { not laws.holds(history, verdicts, view, person, role) }
  claim if result is not :lacking(_) { has_hope(history, verdicts, view, person, role) }
  claim if result is :lacking(lack) { laws.lacks(history, verdicts, view, person, role, lack) }
  claim if result is :unknown { verdicts.any(verdict => verdict is :undecided) }

  (grants, endings) = grants_and_endings(history, view, person, role)
  prove every grant in grants {
    falls(history, verdicts, grant, endings)
      == laws.has_fallen(history, verdicts, view, person, role, grant)
  }

  prove every grant in grants {
    stands(history, verdicts, grant, endings)
      == laws.holds_by(history, verdicts, view, person, role, grant)
  }

  var is_in_doubt = false
  for done, grant in grants {
    invariant every earlier in grants[..done] { not stands(history, verdicts, earlier, endings) }
    invariant is_in_doubt
      == grants[..done].any(earlier => not falls(history, verdicts, earlier, endings))

    match fate(history, verdicts, grant, endings) {
      :stands => return :held(grant)
      :in_doubt => is_in_doubt = true
      :fallen => {}
    }
  }

  if is_in_doubt { :unknown } else { :lacking(lacks.why(history, verdicts, grants, endings)) }
}

// The grants that may yet turn out to be the earliest that stands, and the endings that would end
// them.
pub fn stakes(
  history: History,
  verdicts: [Verdict],
  view: Size,
  person: Str,
  role: Role,
) -> List<Size> {
  claim every other: Size {
    result.has(other) == is_at_stake(history, verdicts, view, person, role, other)
  }

  record = record_of(history, view, person)
  endings = record.filter(at => is_ending(history, at, role))
  grants = in_play(history, verdicts, record, endings, role)
  prove every grant in record {
    falls(history, verdicts, grant, endings)
      == laws.has_fallen(history, verdicts, view, person, role, grant)
  }

  prove every grant in record {
    (is_grant(history, grant, role) and stands(history, verdicts, grant, endings))
      == laws.holds_by(history, verdicts, view, person, role, grant)
  }

  prove every grant in grants { is_in_play(history, verdicts, view, person, role, grant) }
  prove every grant: Size {
    if is_in_play(history, verdicts, view, person, role, grant) { grants.has(grant) }
  } by {
    prove record.has(grant)
  }

  grants + endings.filter(at => grants.any(grant => history.saw(at, grant)))
}

// The grants in `record` that haven't fallen, as far as the first that stands.
pub fn in_play(
  history: History,
  verdicts: [Verdict],
  record: [Size],
  endings: [Size],
  role: Role,
) -> List<Size> {
  proved require record.strictly_sorted((a, b) => a < b)
  claim result.strictly_sorted((a, b) => a < b)
  claim every grant in result {
    record.has(grant) and is_live(history, verdicts, grant, endings, role)
  }

  claim every grant in record {
    if is_live(history, verdicts, grant, endings, role) {
      result.has(grant) == every earlier in record {
        if earlier < grant and is_live(history, verdicts, earlier, endings, role) {
          not stands(history, verdicts, earlier, endings)
        }
      }
    }
  }

  claim every grant in record {
    if is_live(history, verdicts, grant, endings, role) { result.size > 0 and result[0] <= grant }
  }

  var grants = List<Size>()
  for done, grant in record {
    invariant grants.strictly_sorted((a, b) => a < b)
    invariant every found in grants {
      record[..done].has(found) and is_live(history, verdicts, found, endings, role)
    }

    invariant every earlier in record[..done] {
      if is_live(history, verdicts, earlier, endings, role) {
        grants.has(earlier) and not stands(history, verdicts, earlier, endings)
      }
    }

    if not is_grant(history, grant, role) { continue }
    match fate(history, verdicts, grant, endings) {
      :stands => return grants + [grant]
      :in_doubt => grants.push(grant)
      :fallen => {}
    }
  }

  grants
}

// A grant stands if it counts, and no ending that counts has come after it.
pub inline fn fate(history: History, verdicts: [Verdict], grant: Size, endings: [Size]) -> Fate {
  claim if result is :in_doubt { verdicts.any(verdict => verdict is :undecided) }
  claim (result is :fallen) == falls(history, verdicts, grant, endings)
  claim (result is :stands) == stands(history, verdicts, grant, endings)

  if verdicts[grant] is :discarded(_) { return :fallen }

  var is_known = verdicts[grant] is :counts

  // The search starts from the latest ending, which has usually seen all the earlier grants.
  for done, ending in reverse endings {
    invariant if is_known {
      laws.counts(verdicts, grant) and every later in endings[done..] {
        if history.saw(later, grant) { laws.is_discarded(verdicts, later) }
      }
    }

    if not history.saw(ending, grant) { continue }
    if verdicts[ending] is :counts { return :fallen }
    if verdicts[ending] is :undecided { is_known = false }
  }

  if is_known { :stands } else { :in_doubt }
}

pub spec fn stands(history: History, verdicts: [Verdict], grant: Size, endings: [Size]) -> Bool {
  laws.counts(verdicts, grant) and every ending in endings {
    if laws.saw(history, ending, grant) { laws.is_discarded(verdicts, ending) }
  }
}

pub spec fn falls(history: History, verdicts: [Verdict], grant: Size, endings: [Size]) -> Bool {
  laws.is_discarded(verdicts, grant) or any ending in endings {
    laws.saw(history, ending, grant) and laws.counts(verdicts, ending)
  }
}

pub spec fn is_live(
  history: History,
  verdicts: [Verdict],
  grant: Size,
  endings: [Size],
  role: Role,
) -> Bool {
  grant < history.actions.size
    and is_grant(history, grant, role)
    and not falls(history, verdicts, grant, endings)
}

// One of the person's grants hasn't fallen.
pub spec fn has_hope(
  history: History,
  verdicts: [Verdict],
  view: Size?,
  person: Str,
  role: Role,
) -> Bool {
  any grant in 0..history.actions.size {
    laws.gives(history, grant, person, role)
      and laws.is_in_view(history, view, grant)
      and not laws.has_fallen(history, verdicts, view, person, role, grant)
  }
}
