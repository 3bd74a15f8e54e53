// Whether one action counts, given the verdicts on the others.
import ./history { History }
import ./roles { record_before, standing }
import ./verdict { Verdict }

pub fn decide(history: History, verdicts: [Verdict], at: Size) -> Verdict {
  if at == 0 { return :counts }  // The founding needs nobody's permission.

  action = history.actions[at]
  if action.verb is :remove and action.subject == action.author { return :discarded(:self_removal) }

  author = standing(history, verdicts, record_before(history, at, action.author), :admin)
  if author is :lacking(lack) { return :discarded(:author_not_admin(lack)) }

  if action.verb is :promote {
    subject = standing(history, verdicts, record_before(history, at, action.subject), :member)
    if subject is :lacking(lack) { return :discarded(:subject_not_member(lack)) }
  }

  :counts
}
