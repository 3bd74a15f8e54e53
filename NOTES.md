# Notes

## Open questions about the spec
- **May a removed senior administrator strike back later?** No peer can tell an action that was made
  offline from one that only pretends not to have seen a removal. So a senior administrator who was
  removed by a junior one can, at any time, make a "concurrent" removal of the remover, and win. The
  spec's rule for two administrators requires this, so it's followed.
- **What is seniority?** It's taken to be time as an administrator, and not time as a member.
- **Does a promotion give seniority before its subject hears of it?** It's taken to, so that a duel goes
  to whoever is listed first. But any administrator can backdate a promotion, and so reorder those who
  were promoted after them.
- **Who stays in a circle of three or more?** No outcome there treats every removal alike. The most
  senior person whom the circle would remove is spared, and the ordinary rules settle the rest.
- **Does "only each other" cover a pair whose duel is part of a larger circle?** It's taken not to. If
  other removals both hang on the duel and could void it, the circle's most senior target is spared
  first, and the senior of the pair can end up out. The alternative is to settle the pair first, which
  can oust someone senior to both. Two duels that hang on each other can't always both go by the list.
- **May a junior become senior by removing whoever promoted their rival?** It's taken that they may,
  since a duel goes by the list as it would be without it. It only works if the junior hadn't seen that
  promotion, and the rival is an administrator by a later one too. The alternative is to ignore such a
  removal, and then the one who is listed first can lose.
- **How long can a history get?** The spec gives no size. Hundreds of duels that hang on one promotion
  take minutes to judge (see README.md).
- **Can an author be forged?** The spec doesn't mention signatures, so an action's author is believed.

## Rules that must always hold
1. Peers that hold the same actions show exactly the same members and roles.
2. Nothing that I do while I'm being removed counts, but my removal never undoes what my remover had
   seen me do.
3. When two administrators remove only each other, the senior one stays.
4. Nobody gets in, is promoted or is removed except by an administrator, whose own promotion counts.
5. Once I'm removed, I stay out until someone who knew of that invites me again.
6. No action is discarded without a true reason, and the group is never left without an administrator.
7. No delay, loss or crash loses an action, and peers that can reach each other end up with the same ones.

## Other rules that a user would notice
- Seniority runs from the earliest promotion that still stands, even one that its subject hasn't heard
  of. A removal ends it, and someone who is invited back is a plain member.
- A circle goes by the seniority that each person had at their last action in it. So a removal of them
  that had seen that action doesn't change who wins, unless it voids a promotion that it hadn't seen.
- Of two promotions made at the same time, the one with the shorter chain of actions behind it is
  earlier, and then the one with the lower hash.
- A circle goes by the seniority that people would have if its removals hadn't been made. A later
  removal whose fate hangs on the circle doesn't sway that, and nor does one that it answers.
- Seniority that hangs on another circle waits for that. If two circles wait for each other, the one
  whose last action is earlier is settled first. It supposes an outcome for the other, in which every
  undecided promotion gives seniority.
- A circle only has actions that could change each other's verdicts. A promotion that only bears on
  someone's seniority draws nothing into one.
- A peer never refuses to make an action. The rules judge it, and a later arrival can change the
  verdict: what I did after seeing my removal counts if that removal turns out to be void.
- Inviting a member, or promoting an administrator, counts. It changes nothing unless it's their
  earliest that stands. Removing someone who isn't a member counts, and voids any invitation of them at
  the same time.
- A removed person's peer still receives and passes on actions.
- A peer saves its own action before it sends it, and saves what it hears in the next tick.
- A peer that crashes by chance reboots by itself, or at once if its owner acts.
- `--loss` and `--crashes` stop at 99, since at 100 a `sync` would never end. It's slow near there.
- A name is any word with no `|`, `#` or control character. Upper and lower case differ.
- A script is checked in full before any of it is played.
- A circle's reason names up to four of its other removals, and counts the rest.
