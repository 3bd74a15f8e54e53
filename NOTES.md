# Notes

## Open questions about the spec
- **Who is spared when a duel with a stranger is part of a wider circle?** The owner said that seniority settles
  it "as usual". That's taken to mean the most senior target of the whole circle, as with any other duel, and
  not the senior of the two. So a removal of a stranger can join the stranger's strike to a circle that then
  spares a third person, and outranks a removal of them that would otherwise have counted.
- **May a mistyped name also decide which of two circles is settled first?** Rule 9 only allows for its swaying
  later promotions. But two circles that wait for each other go by their last actions, and it lengthens the chain
  behind those too. The ticket left that rule as it was, so rule 9 fails there. Here `;` is a new line. With
  `a removes Bob`, b and d win the duels, and without it, a and c do.

      peers ann a b c d j k; (ann invites and promotes each of b, a, c, d, j and k, in that order); sync
      split a | d; a demotes j; d demotes k; j demotes c; k demotes b; sync; ann promotes b; ann promotes c; sync
      split a j | d k | b | c; sync; split a | d | b | c; a removes Bob
      a removes b; b removes a; c removes d; d removes c; heal; sync

## Rules that must always hold
1. Peers that hold the same actions show exactly the same members, roles and reasons.
2. Nothing that I do while I'm being removed or demoted counts, apart from leaving or resigning. But
   that never undoes what its author had seen me do.
3. When two administrators demote or remove only each other, the senior one remains an administrator,
   unless they give that up themselves.
4. Nobody gets in, or is promoted, demoted or removed, except by an administrator whose own promotion counts.
5. Once I'm removed or demoted, I only get back what I lost from someone who knew of that.
6. Once I've left or resigned, I only get back what I gave up from someone who had seen me go, unless my
   departure is discarded to keep an administrator.
7. No action is discarded without a true reason, and the group is never left without an administrator.
8. No delay, loss or crash loses an action, and peers that can reach each other end up with the same ones.
9. If I remove or demote a name that didn't found the group and that nobody has ever invited, the report
   lists that as discarded, and it changes nobody's role, except in one way. Like any action, it lengthens the
   chain behind later promotions, and so can sway their seniority.
10. If I founded the group and have been an administrator ever since, and a stranger and I remove or demote each
    other at the same time, I stay an administrator, whatever is done to other people. That's so long as I don't
    give it up, and nothing else removes or demotes me.
11. Removing or demoting a stranger voids nothing, unless they were removing or demoting its author at the same time.

## Other rules that a user would notice
What's said here of removals in duels and circles goes for demotions too. The owner has settled these:
- Seniority is time as an administrator, even from a promotion that's unheard of or backdated.
- Of two promotions made at the same time, the one with the shorter chain of actions behind it is earlier, and
  then the one with the lower hash. The clock plays no part.
- A circle spares its most senior target, even where a duel is part of it. So the senior of that pair can
  end up out, and two duels that hang on each other can't always both go by the list.
- A circle goes by the list as it would be without it. So a junior can become senior by also removing
  whoever first promoted their rival, if they hadn't seen that promotion.
- A removal of a stranger is always discarded, and can only stop that stranger's removal of its author, made at
  the same time. Those two are a circle like any other. If the author is spared, both are discarded.
- A removed senior may strike back late, by an action that doesn't name their removal, and win.
- Removing a duel's winner can void the promotion that they won by, and so bring back the loser.
- Once a departure is discarded, what its author did next can count. So someone who resigned can undo their
  successor's work, and keeping one administrator can bring back another.
- A departure can be discarded for someone who is out anyway. The one who has to stay goes by a promotion that
  they had seen, and so isn't always the one who is listed first.
- Names that look alike, as with an invisible space, are different names.
- Nothing is signed, so an action's author is believed.
- The histories that are known to be slow, such as hundreds of duels that hang on one promotion, or of discarded
  departures among duels, may stay slow. So may the highest fault rates, and memory may grow with the square
  of the history.
- If I act after seeing both my demotion and a promotion that it voided, the reason is that I "was no
  longer an administrator". After a removal, it's "it depends on a discarded action", naming that promotion.
- If several actions would each have ended a role, "was no longer" names the one that `--history` lists last,
  of those that count and that the author had seen.

And the rest:
- A demotion follows the rules of a removal, but takes only the administrator's role, and voids no
  invitation of its subject. Demoting a plain member, or someone who is out, counts. Demoting yourself doesn't.
- Of the reasons for discarding a removal or demotion, "nobody can remove themselves" (or "demote") comes
  first, then "nobody had invited" its subject, and then the others.
- Where several different reasons are true, the one that's shown is the first that judging finds.
- A circle's reason only names a removal of a stranger if the person who is spared made no other there.
- Resigning works as a demotion of its author, and leaving as a removal. Anyone's departure counts, even a
  non-member's, and is only ever discarded to keep an administrator.
- If departures leave no administrator, take those whose authors were administrators in what they had seen,
  by a promotion that no removal or demotion ends. Of those that no other of them had seen, the most senior
  author's is discarded. All is then judged again, and so on until there's an administrator.
- A departure that's discarded in one round of that stays so, even if a later round makes it needless. But
  the rounds start afresh whenever a new action arrives, so it may count again then.
- A former administrator, even the founder, is listed among the plain members by when they joined.
- Seniority runs from the earliest promotion that still stands. Whatever ends the role ends it, and
  someone who is invited back is a plain member.
- A circle goes by the seniority that each person had at their last action in it. So a removal of them, or
  their departure, that had seen that action doesn't change who wins, unless it voids a promotion that it
  hadn't seen.
- A circle goes by the seniority that people would have if its removals hadn't been made. A later
  removal whose fate hangs on the circle doesn't sway that, and nor does one that it answers.
- Seniority that hangs on another circle waits for that. If two circles wait for each other, the one
  whose last action is earlier is settled first. It supposes an outcome for the other, in which every
  undecided promotion gives seniority.
- A circle only has actions that could change each other's verdicts. A promotion that only bears on
  someone's seniority draws nothing into one.
- A peer never refuses to make an action. The rules judge it, and a later arrival can change the
  verdict: what I did after seeing my removal counts if that removal turns out to be void.
- Inviting a member, or promoting an administrator, counts. It changes nothing unless it's their
  earliest that stands. Removing someone who is out, or whose invitation was discarded, counts, and voids
  any invitation of them at the same time.
- A removed person's peer still receives and passes on actions.
- A peer saves its own action before it sends it, and saves what it hears in the next tick.
- A peer that crashes by chance reboots by itself, or at once if its owner acts.
- `--loss` and `--crashes` stop at 99, since at 100 a `sync` would never end. It's slow near there.
- A name is any word with no `|`, `#` or control character. Upper and lower case differ.
- If a peer is named "demotes", "resigns" or "leaves", a `split`, `crash` or `restart` of it is still that step.
- In `random`, people only do what their own view allows, and only go if they know of another administrator.
- A script is checked in full before any of it is played.
- A circle's reason names up to four of its other removals, and counts the rest.
