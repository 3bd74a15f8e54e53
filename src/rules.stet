// Whether one action counts, given the verdicts on the others.
import ./circle_laws { is_stuck }
import ./history { History }
import ./laws
import ./roles { is_removal, standing }
import ./verdict { Verdict }

// Returns `:undecided` if the answer hangs on an action that is. Any other answer is final.
pub fn decide(history: History, verdicts: [Verdict], at: Size) -> Verdict {
  require at < history.actions.size
  claim laws.is_lawful(history, verdicts, at, result)
  claim result is not :discarded(:outranked(_))
  claim if result is :undecided and verdicts.size == history.actions.size {
    is_stuck(history, verdicts, at)
  }

  if at == 0 { return :counts }  // The founding needs nobody's permission.

  action = history.actions[at]
  if action.verb is :remove and action.subject == action.author { return :discarded(:self_removal) }

  author = standing(history, verdicts, at, action.author, :admin)
  if author is :lacking(lack) { return :discarded(:author_not_admin(lack)) }

  removals = threats(history, at)
  if removals.first_where(other => verdicts[other] is :counts) is some(removal) {
    return :discarded(:concurrent_removal(removal))
  }

  if action.verb is :promote {
    subject = standing(history, verdicts, at, action.subject, :member)
    if subject is :lacking(lack) { return :discarded(:subject_not_member(lack)) }
    if subject is :unknown { return :undecided }
  }

  is_safe = removals.all(removal => verdicts[removal] is :discarded(_))
  if author is :held(_) and is_safe { :counts } else { :undecided }
}

// The removals that void this action if they count: those of its author, and those of the person
// that it invites or promotes, that were made at the same time.
pub fn threats(history: History, at: Size) -> List<Size> {
  claim every other in result { laws.threatens(history, other, at) }
  claim every other in 0..history.actions.size {
    if laws.threatens(history, other, at) { result.has(other) }
  }

  action = history.actions[at]
  of_author = concurrent_removals(history, at, action.author)
  if action.verb is :remove { return of_author }
  of_author + concurrent_removals(history, at, action.subject)
}

fn concurrent_removals(history: History, at: Size, person: Str) -> List<Size> {
  history.done_to(person)
    .filter(other => is_removal(history, other) and history.are_concurrent(at, other))
}
