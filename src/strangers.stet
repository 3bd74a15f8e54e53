// Ousting a stranger, and the duel that can come of it.
//
// A *stranger* didn't found the group, and the author had seen no invitation of them. That's often
// a mistyped name, so an ousting of a stranger never counts, and is always discarded as
// `:stranger`.
//
// But a stranger can be a real administrator, who ousts that author at the same time. That's a
// *strike*. The senior has to stay in a duel, so the ousting of the stranger is then a *defense*:
// - It threatens the strike, and nothing else (`can_stop`).
// - It stays undecided, so the two are in a circle, which seniority settles (`is_defense`).
// - If it loses there, it's discarded like any ousting of a stranger (`reason_for_losing`).
// - If the strike loses, there's nothing left to defend against. So it's discarded then too, and
//   both people stay.
// - The strike's reason only names it if the defender had no other answer (`worth_naming`).
import ./circle_laws
import ./history { History }
import ./laws
import ./roles { is_grant, is_ousting, standing }
import ./rules { threats }
import ./verdict { Reason, Verdict }

// Whether an ending of its author's or its subject's role can stop this action. If it ousts a
// stranger, it can only stop a strike.
pub fn can_stop(history: History, ending: Size, at: Size) -> Bool {
  not history.ousts_stranger(ending)
    or (is_ousting(history, at) and history.actions[at].subject == history.actions[ending].author)
}

// Whether this ousting of a stranger faces a strike that may yet count, and has nothing else wrong
// with it.
pub fn is_defense(history: History, verdicts: [Verdict], at: Size) -> Bool {
  proved require laws.ousts_stranger(history, at)
  claim result == circle_laws.is_defense(history, verdicts, at)

  action = history.actions[at]
  if not history.done_to(action.subject).any(grant => is_grant(history, grant, :member)) {
    return false  // Someone whom nobody has ever invited is no administrator.
  }

  endings = threats(history, at)
  faces_strike = endings.any(
    other => verdicts[other] is :undecided
      and history.actions[other].author == action.subject
      and not history.ousts_stranger(other)
  )
  faces_strike
    and not endings.any(other => verdicts[other] is :counts)
    and standing(history, verdicts, at, action.author, :admin) is not :lacking(_)
}

// Why this one of a circle's `oustings` is discarded, when its subject is spared.
pub fn reason_for_losing(history: History, at: Size, oustings: [Size]) -> Reason {
  if history.ousts_stranger(at) { :stranger } else { :outranked(oustings) }
}

// Which of a circle's other `oustings` the report names, in the reason that this one is outranked.
pub fn worth_naming(history: History, at: Size, oustings: [Size]) -> List<Size> {
  others = oustings.filter(other => other != at)
  without_defenses = others.filter(other => not history.ousts_stranger(other))
  spared = history.actions[at].subject
  has_other_answer = without_defenses.any(other => history.actions[other].author == spared)
  if has_other_answer { without_defenses } else { others }
}
