// What a verdict has to mean, stated for the proofs. Nothing here runs, or calls the code that it
// judges, apart from `History.saw`, which history.stet ties to the parents.
import ./history { History }
import ./roles { Role }
import ./verdict { Lack, Reason, Verdict }

pub spec fn is_ousting(history: History, at: Int) -> Bool {
  0 <= at < history.actions.size and history.actions[at].verb is :remove | :demote
}

pub spec fn is_departure(history: History, at: Int) -> Bool {
  0 <= at < history.actions.size and history.actions[at].verb is :resign | :leave
}

// It removes or demotes this person.
pub spec fn ousts(history: History, at: Int, person: Str) -> Bool {
  is_ousting(history, at) and history.actions[at].subject == person
}

// It takes this role from this person.
pub spec fn ends(history: History, at: Int, person: Str, role: Role) -> Bool {
  0 <= at < history.actions.size
    and history.actions[at].subject == person
    and match history.actions[at].verb {
      :remove | :leave => true
      :demote | :resign => role is :admin
      :found | :invite | :promote => false
    }
}

pub spec fn gives(history: History, at: Int, person: Str, role: Role) -> Bool {
  0 <= at < history.actions.size
    and history.actions[at].subject == person
    and match history.actions[at].verb {
      :found => true
      :invite => role is :member
      :promote => role is :admin
      :remove | :demote | :resign | :leave => false
    }
}

pub spec fn counts(verdicts: [Verdict], at: Int) -> Bool {
  0 <= at < verdicts.size and verdicts[at] is :counts
}

pub spec fn is_discarded(verdicts: [Verdict], at: Int) -> Bool {
  0 <= at < verdicts.size and verdicts[at] is :discarded(_)
}

pub spec fn saw(history: History, later: Int, earlier: Int) -> Bool {
  0 <= later < history.actions.size
    and 0 <= earlier < history.actions.size
    and history.saw(later, earlier)
}

// The person didn't found the group, and the author of `at` had seen no invitation of them.
pub spec fn is_stranger(history: History, at: Int, person: Str) -> Bool {
  history.actions[0].subject != person and every other, action in history.actions {
    if action.verb is :invite and action.subject == person { not saw(history, at, other) }
  }
}

// It removes or demotes a stranger, other than its own author.
pub spec fn ousts_stranger(history: History, at: Int) -> Bool {
  is_ousting(history, at)
    and history.actions[at].subject != history.actions[at].author
    and is_stranger(history, at, history.actions[at].subject)
}

// A view is what the author of one action had seen, or with none, the whole history.
pub spec fn is_in_view(history: History, view: Size?, at: Int) -> Bool {
  if view is some(viewer) { saw(history, viewer, at) } else { true }
}

// This grant counts, and every ending that came after it is discarded.
pub spec fn holds_by(
  history: History,
  verdicts: [Verdict],
  view: Size?,
  person: Str,
  role: Role,
  grant: Int,
) -> Bool {
  gives(history, grant, person, role)
    and is_in_view(history, view, grant)
    and counts(verdicts, grant)
    and every at in 0..history.actions.size {
      if ends(history, at, person, role)
          and is_in_view(history, view, at)
          and saw(history, at, grant) {
        is_discarded(verdicts, at)
      }
    }
}

pub spec fn holds(
  history: History,
  verdicts: [Verdict],
  view: Size?,
  person: Str,
  role: Role,
) -> Bool {
  any grant in 0..history.actions.size { holds_by(history, verdicts, view, person, role, grant) }
}

// This grant is discarded, or an ending that counts came after it.
pub spec fn has_fallen(
  history: History,
  verdicts: [Verdict],
  view: Size?,
  person: Str,
  role: Role,
  grant: Int,
) -> Bool {
  is_discarded(verdicts, grant) or any at in 0..history.actions.size {
    ends(history, at, person, role)
      and is_in_view(history, view, at)
      and saw(history, at, grant)
      and counts(verdicts, at)
  }
}

// Every grant has fallen, and what `lack` says is true.
pub spec fn lacks(
  history: History,
  verdicts: [Verdict],
  view: Size?,
  person: Str,
  role: Role,
  lack: Lack,
) -> Bool {
  (every grant in 0..history.actions.size {
    if gives(history, grant, person, role) and is_in_view(history, view, grant) {
      lack is not :never_granted and has_fallen(history, verdicts, view, person, role, grant)
    }
  }) and explains(history, verdicts, view, person, role, lack)
}

pub spec fn explains(
  history: History,
  verdicts: [Verdict],
  view: Size?,
  person: Str,
  role: Role,
  lack: Lack,
) -> Bool {
  match lack {
    :never_granted => true
    :discarded_grant(at) => gives(history, at, person, role)
      and is_in_view(history, view, at)
      and is_discarded(verdicts, at)
    :ended => any at in 0..history.actions.size {
      has_ended(history, verdicts, view, person, role, at)
    }
  }
}

// It counts, and takes away a role that it had seen given.
pub spec fn has_ended(
  history: History,
  verdicts: [Verdict],
  view: Size?,
  person: Str,
  role: Role,
  at: Int,
) -> Bool {
  ends(history, at, person, role)
    and is_in_view(history, view, at)
    and counts(verdicts, at)
    and any grant in 0..history.actions.size {
      gives(history, grant, person, role) and saw(history, at, grant)
    }
}

// Nothing later in the history, that the author of `at` had seen, has ended the role too.
pub spec fn is_last_ending(
  history: History,
  verdicts: [Verdict],
  at: Size,
  person: Str,
  role: Role,
  ending: Size,
) -> Bool {
  has_ended(history, verdicts, at, person, role, ending)
    and every later in 0..history.actions.size {
      if has_ended(history, verdicts, at, person, role, later) { later <= ending }
    }
}

// The action is discarded because a role had ended, and this is the last ending of that role.
pub spec fn is_named_ending(history: History, verdicts: [Verdict], at: Size, ending: Size) -> Bool {
  if at >= history.actions.size or at >= verdicts.size { return false }
  action = history.actions[at]
  match verdicts[at] {
    :discarded(:author_not_admin(:ended)) =>
      is_last_ending(history, verdicts, at, action.author, :admin, ending)
    :discarded(:subject_not_member(:ended)) =>
      is_last_ending(history, verdicts, at, action.subject, :member, ending)
    else => false
  }
}

// It was made at the same time as the action, and takes its author's authority or the role that it
// gives. Nothing threatens a departure, and an ousting of a stranger only threatens an ousting of
// its own author.
pub spec fn threatens(history: History, ending: Int, at: Int) -> Bool {
  if at < 0 or at >= history.actions.size { return false }
  action = history.actions[at]
  ending != at
    and not is_departure(history, at)
    and not saw(history, ending, at)
    and not saw(history, at, ending)
    and (not ousts_stranger(history, ending) or ousts(history, at, history.actions[ending].author))
    and (ends(history, ending, action.author, :admin)
      or (action.verb is :invite and ends(history, ending, action.subject, :member))
      or (action.verb is :promote and ends(history, ending, action.subject, :admin)))
}

pub spec fn is_authorized(history: History, verdicts: [Verdict], at: Size) -> Bool {
  require at < history.actions.size

  if is_departure(history, at) { return true }
  action = history.actions[at]
  holds(history, verdicts, at, action.author, :admin)
    and not ousts(history, at, action.author)
    and not ousts_stranger(history, at)
    and (action.verb is not :promote or holds(history, verdicts, at, action.subject, :member))
    and every other in 0..history.actions.size {
      if threatens(history, other, at) { is_discarded(verdicts, other) }
    }
}

// Of an action that's outranked or set aside, this only says that it's an ousting, and of a group
// with no administrator, that it's a departure. circle_laws.stet and departure_laws.stet say the
// rest.
pub spec fn is_true_reason(
  history: History,
  verdicts: [Verdict],
  at: Size,
  reason: Reason,
) -> Bool {
  require at < history.actions.size

  if reason is :set_aside { return is_ousting(history, at) }
  if is_departure(history, at) { return reason is :no_administrator }
  if ousts_stranger(history, at) { return reason is :stranger }
  action = history.actions[at]
  match reason {
    :self_ousting => ousts(history, at, action.author)
    :author_not_admin(lack) => lacks(history, verdicts, at, action.author, :admin, lack)
    :subject_not_member(lack) =>
      action.verb is :promote and lacks(history, verdicts, at, action.subject, :member, lack)
    :concurrent_ending(ending) => threatens(history, ending, at) and counts(verdicts, ending)
    :outranked(_) => is_ousting(history, at)
    :stranger | :no_administrator | :set_aside => false
  }
}

// The founding counts. Any other action counts only if it's authorized, and is discarded only for a
// true reason.
pub spec fn is_lawful(history: History, verdicts: [Verdict], at: Size, verdict: Verdict) -> Bool {
  require at < history.actions.size

  match verdict {
    :undecided => true
    :counts => at == 0 or is_authorized(history, verdicts, at)
    :discarded(reason) => at != 0 and is_true_reason(history, verdicts, at, reason)
  }
}

pub spec fn are_lawful(history: History, verdicts: [Verdict]) -> Bool {
  verdicts.size == history.actions.size
    and every at in 0..verdicts.size { is_lawful(history, verdicts, at, verdicts[at]) }
}

// No verdict that had been reached has changed, and no more departures have been discarded.
pub spec fn keeps(before: [Verdict], after: [Verdict]) -> Bool {
  before.size == after.size and every at, verdict in before {
    after[at] == verdict
      or (verdict is :undecided and after[at] is not :discarded(:no_administrator))
  }
}
