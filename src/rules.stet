// The ordinary rules, which say whether one action counts, given the verdicts on the others.
import ./circle_laws { are_grounded, follows_from, is_defense, is_open, is_stuck, only_decides }
import ./history { History }
import ./laws
import ./roles { Role, is_ending, is_grant, is_ousting, standing }
import ./strangers
import ./verdict { Verdict }

// Returns `:undecided` if the answer hangs on an action that is. Any other answer is final.
pub fn decide(history: History, verdicts: [Verdict], at: Size) -> Verdict {
  require at < history.actions.size
  claim laws.is_lawful(history, verdicts, at, result)
  claim result is not :discarded(:outranked(_) | :no_administrator | :set_aside)
  claim if result is :discarded(:stranger) { not is_defense(history, verdicts, at) }
  claim if result is :undecided and verdicts.size == history.actions.size {
    is_stuck(history, verdicts, at)
  }

  if at == 0 { return :counts }  // The founding needs nobody's permission.

  action = history.actions[at]
  if action.verb.is_departure() { return :counts }  // Nor does a departure.

  if is_ousting(history, at) and action.subject == action.author {
    return :discarded(:self_ousting)
  }

  if history.ousts_stranger(at) {
    return if strangers.is_defense(history, verdicts, at) {
      :undecided
    } else {
      :discarded(:stranger)
    }
  }

  author = standing(history, verdicts, at, action.author, :admin)
  if author is :lacking(lack) { return :discarded(:author_not_admin(lack)) }

  endings = threats(history, at)
  if endings.first_where(other => verdicts[other] is :counts) is some(ending) {
    return :discarded(:concurrent_ending(ending))
  }

  if action.verb is :promote {
    subject = standing(history, verdicts, at, action.subject, :member)
    if subject is :lacking(lack) { return :discarded(:subject_not_member(lack)) }
    if subject is :unknown { return :undecided }
  }

  is_safe = endings.all(ending => verdicts[ending] is :discarded(_))
  if author is :held(_) and is_safe { :counts } else { :undecided }
}

// The endings that have to be discarded before this action can count: those that were made at the
// same time, and take its author's authority, or the role that it gives.
pub fn threats(history: History, at: Size) -> List<Size> {
  claim every other in result { laws.threatens(history, other, at) }
  claim every other in 0..history.actions.size {
    if laws.threatens(history, other, at) { result.has(other) }
  }

  action = history.actions[at]
  of_author = concurrent_endings(history, at, action.author, :admin)
  match action.verb {
    :invite => of_author + concurrent_endings(history, at, action.subject, :member)
    :promote => of_author + concurrent_endings(history, at, action.subject, :admin)
    :found | :remove | :demote => of_author
    :resign | :leave => []
  }
}

fn concurrent_endings(history: History, at: Size, person: Str, role: Role) -> List<Size> {
  history.done_to(person).filter(
    other => is_ending(history, other, role)
      and history.are_concurrent(at, other)
      and strangers.can_stop(history, other, at)
  )
}

// Returns true if it reached any new verdict.
pub fn decide_each(history: History, edit verdicts: List<Verdict>, positions: [Size]) -> Bool {
  proved require laws.are_lawful(history, verdicts)
  claim laws.are_lawful(history, verdicts) and only_decides(old verdicts, verdicts, positions)
  claim if are_grounded(history, old verdicts) { are_grounded(history, verdicts) }

  claim result or verdicts == old verdicts
  claim result
    or every at in positions { not is_open(verdicts, at) or is_stuck(history, verdicts, at) }

  var has_decided = false
  for at in positions {
    if verdicts[at] is not :undecided { continue }
    verdict = decide(history, verdicts, at)
    if verdict is :undecided { continue }
    settle(history, edit verdicts, at, verdict)
    has_decided = true
  }

  has_decided
}

// The one place where a verdict is written. Each is final, so the earlier ones stay justified.
pub fn settle(history: History, edit verdicts: List<Verdict>, at: Size, take verdict: Verdict) {
  require at < verdicts.size and verdicts[at] is :undecided
  proved require laws.are_lawful(history, verdicts)
    and laws.is_lawful(history, verdicts, at, verdict)
  proved require verdict is not :discarded(:no_administrator)
  claim laws.are_lawful(history, verdicts) and laws.keeps(old verdicts, verdicts)
  claim every other, now in verdicts {
    now == if other == at { old verdict } else { (old verdicts)[other] }
  }

  claim if are_grounded(history, old verdicts)
      and (any open: List<Verdict> {
        laws.keeps(open, old verdicts) and follows_from(history, open, at, old verdict)
      }) {
    are_grounded(history, verdicts)
  }

  verdicts[at] = verdict
  prove every open: List<Verdict> {
    if laws.keeps(open, old verdicts) { laws.keeps(open, verdicts) }
  }
}
