# Notes

## Rules that must always hold
1. Peers that hold the same actions show exactly the same members, roles and reasons.
2. Nothing that I do while I'm being removed or demoted counts, apart from leaving or resigning. But
   that never undoes what its author had seen me do.
3. When two administrators demote or remove only each other, the senior one remains an administrator,
   unless they give that up themselves. A founder who has been an administrator ever since, and whom nothing
   else removes or demotes, survives such a duel with a stranger whatever is done to other people.
4. Nobody gets in, or is promoted, demoted or removed, except by an administrator whose own promotion counts.
5. Once I've been removed or demoted, or have left or resigned, I only get back what I lost from someone who
   had seen that, unless my departure is discarded to keep an administrator.
6. The group is never left without an administrator.
7. No action is discarded without a true reason.
8. No delay, loss or crash loses an action, and peers that can reach each other end up with the same ones.
9. If I remove or demote a name that didn't found the group and that nobody has ever invited, the report
   lists that as discarded, and it changes nobody's role, except in two ways. Like any action, it lengthens the
   chain behind later actions. So it can sway the seniority of later promotions, and also which of two circles
   that wait for each other is settled first.
10. Removing or demoting a stranger voids nothing, unless they were removing or demoting its author at the same time.

## Other rules that a user would notice
An *ousting* is a removal or a demotion.

Actions:
- A peer never refuses to make an action. The rules judge it, and a later arrival can change the
  verdict: what I did after seeing my removal counts if that removal turns out to be void.
- Inviting a member, or promoting an administrator, counts. It changes nothing unless it's their
  earliest that stands. Someone who is invited back is a plain member.
- Demoting a plain member counts. So does ousting someone who is out, or whose invitation was discarded, and
  such a removal voids any invitation of them at the same time.

Seniority and circles:
- Seniority runs from the earliest promotion that still stands, even one that's unheard of or backdated.
  Whatever ends the role ends it.
- A circle goes by the seniority that each person had at their last action in it. So an ousting of them, or
  their departure, that had seen that action doesn't change who wins, unless it voids a promotion that it hadn't
  seen. In that way, removing a duel's winner can bring back the loser.
- Since a circle's own oustings are left out of its seniority, a junior can become senior by also ousting
  whoever first promoted their rival, if they hadn't seen that promotion. A later ousting whose fate hangs on
  the circle is left out too, and so is one that it answers.
- A circle only has actions that could change each other's verdicts. A promotion that only bears on
  someone's seniority draws nothing into one.
- Seniority that hangs on another circle waits for that. If two circles wait for each other, the one whose last
  action is earlier is settled first. It supposes an outcome for the other, in which every undecided promotion
  gives seniority.

Departures:
- When departures leave no administrator, the candidates are those whose authors were administrators in what they
  had seen, by a promotion that no ousting ends. The last to go are those that no other candidate had seen.
  Their seniority goes by that promotion, so the one who has to stay isn't always the one who is listed first,
  and may be out anyway.
- Once a departure is discarded, what its author did next can count. So someone who resigned can undo their
  successor's work, and keeping one administrator can bring back another.
- A departure that's discarded in one round of judging stays so, even if a later round makes it needless. But
  the rounds start afresh whenever a new action arrives, so it may count again then.

The report:
- A former administrator, even the founder, is listed among the plain members by when they joined.
- Of the reasons for discarding an ousting, "nobody can remove themselves" (or "demote") comes first, and then
  "nobody had invited" its subject. Otherwise, where several reasons are true, the one that's shown is the first
  that judging finds.
- If I act after seeing both my demotion and a promotion that it voided, the reason is that I "was no
  longer an administrator". After a removal, it's "it depends on a discarded action", naming that promotion.
- A circle's reason names up to four of its other oustings, and counts the rest. It only names an ousting of a
  stranger if the person who is spared made no other there.

Peers:
- A removed person's peer still receives and passes on actions.
- A peer saves its own action before it sends it, and saves what it hears in the next tick.
- A peer that crashes by chance reboots by itself, or at once if its owner acts.

Scripts and options:
- A script is checked in full before any of it is played.
- A name is any word with no `|`, `#` or control character. Upper and lower case differ.
- A line that reads as an action is one, unless it also reads as a `split`, `crash` or `restart` whose second word
  is a peer named "demotes", "resigns" or "leaves". Then it's that step.
- In `random`, people only do what their own view allows, and only go if they know of another administrator.
- `--loss` and `--crashes` stop at 99, since at 100 a `sync` would never end.
