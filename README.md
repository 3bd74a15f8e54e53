# Group membership without a server

Peers merge invitations, promotions, demotions, removals and departures in a shared group, and each works
out which of them count, even when their authors were being removed at the same time. This command runs
the peers on a simulated network that delays and loses messages and crashes peers. It prints the members,
and a reason for each discarded action.

    stet build
    tmp/main run examples/duel.txt
    tmp/main run examples/circle.txt --history
    tmp/main random --seed 2 --peers 6 --loss 50
    tmp/main random --script

`run` plays a script, and `random` makes one up. `--help` lists the options. The duel ends like this:

    View of ann, bob, cy: 8 actions
      Members:
        administrator  ann
        member         cy
      Discarded:
        [37794627] bob removes ann
          ann is the most senior in a circle of removals with [6275ee0c] ann removes bob
        [4c800536] bob promotes cy
          bob was being removed at the same time: [6275ee0c] ann removes bob
        [fa5650fe] cy invites dee
          it depends on a discarded action: [4c800536] bob promotes cy

## The rules
Each action names, by their hashes, the latest actions that its author had seen. Two actions are made
*at the same time* if neither author had seen the other's.
- The founder is the first administrator. Administrators invite people, promote members, and demote or
  remove anyone but themselves.
- A removal voids what its subject did at the same time, and any invitation or promotion of them at
  the same time. It keeps what the remover had seen.
- A demotion does the same, but only takes the administrator's role, and voids no invitation of its subject.
- A removal or demotion of a *stranger* is discarded, as in "nobody had invited Bob in what its author had
  seen". That's someone who didn't found the group, and of whom the author had seen no invitation. Any
  invitation will do, even one that's discarded or has been ended, but a promotion alone won't. It ends no role,
  and the only thing that it can stop is that stranger's removal or demotion of its own author, as below.
- Anyone may resign, which works as a demotion of them, or leave, which works as a removal. These
  *departures* need no authority, and no removal or demotion voids one.
- An action falls with the invitation or promotion that it depended on.
- If removals and demotions would void each other in a circle, the most senior person whom they would
  remove or demote is spared from both, and the other rules settle the rest. Whoever has been an
  administrator longest is senior, and administrators are listed in that order. A circle goes by the list
  as it would be without its removals and demotions.
- If you and a stranger remove or demote each other at the same time, that's a circle like any other, and may
  be part of a wider one. If you're spared, both actions are discarded, so the stranger stays too. All else
  that they did, or that was done for them, is judged as usual.
- If departures would leave no administrator, then of the administrators who were last to go, the most
  senior has their departure discarded. Everything is judged again, until there's an administrator.

**A late action can reverse a settled removal.** No peer can tell an action that was made offline from one
that only pretends not to have seen something. So a senior administrator who was removed or demoted by a
junior one can strike back at any time, by an action that doesn't name that, and win. A late action can
also change which departure is discarded, and so bring back someone who seemed to have gone.

**Even a mistyped name can sway seniority.** Of two promotions made at the same time, the *earlier* is the one
with the shorter chain of actions behind it, whatever the clock said. Their hashes break a tie. Any action, even
a discarded one, lengthens the chain behind later promotions, and so can change who wins a duel.

**Two names can look alike.** Names are compared exactly, so "bob" with an invisible space after it, as pasted
text can have, is someone else. If both were invited, removing one leaves the other in the report.

## Scripts
| Line | What happens |
|-|-|
| `peers ann bob cy` | This comes first. The first peer has founded the group. |
| `ann invites bob`, `ann promotes bob`, `ann demotes bob`, `ann removes bob` | ann acts on what her peer holds. bob needn't have a peer. |
| `bob resigns`, `bob leaves` | bob stops being an administrator, or goes out of the group. Like any author, he needs a peer that hasn't crashed. |
| `wait 10` | Ten ticks pass. Time only passes in a `wait` or a `sync`. |
| `sync` | Time passes until the peers that can reach each other have saved the same actions. |
| `split ann \| bob cy`, `heal` | The sides are cut off from each other, or joined again. Peers that aren't listed are one more side. |
| `crash bob`, `restart bob` | bob's peer loses what it hadn't saved, and is down until it's restarted. |
| `show` | Each different view is printed, as it also is at the end. |

`#` begins a comment at the start of a line, or after a space or tab. Anywhere else outside a comment, it's a
mistake. The exit code is 1 for a mistake in a script, 2 for a wrong option or input that can't be read, and
3 if output was lost.

## What's proved, and what's tested
In this section, what's said of a removal also goes for a demotion, and the role that it takes. The proofs
judge one set of actions at a time, so a verdict can still change when another action arrives.

Proved for every history (src/guarantees.stet, src/duel.stet, src/founder.stet, and what src/group.stet claims):
- Peers that hold the same actions reach the same verdicts, members and roles.
- An author is taken to have seen just the actions that theirs names, and what those had seen.
- Apart from the founding and departures, an action only counts if its author was an administrator in
  what they had seen, by the founding or a promotion that counts.
- A removal or departure that counts voids what its subject did at the same time, apart from departures.
  It never voids an action that it had seen.
- Removing a stranger, other than yourself, is always discarded for that reason, and nothing else is.
- Unless the stranger was removing its author at the same time, no other action's reason names that removal.
- Removing a name that didn't found the group, and that nobody has invited, is always discarded. That name
  has no role, and no other action's reason names the removal. It can still sway seniority, as said above.
- An action is only discarded for a true reason, and no verdict rests on itself.
- "Was no longer" names the last action in the history that counts, that ended the role, and that the author
  had seen.
- A removal is only outranked in a circle of actions whose verdicts wait on each other, and that no other
  rule can settle. Its subject is the most senior person whom that circle would remove, by promotions
  that stand in a supposed outcome without the circle's removals.
- When two administrators remove only each other (a *duel*), the junior's removal is discarded, and the senior
  is an administrator until a later removal or departure. The senior's removal counts, unless the junior is a
  stranger to them. Neither need have heard of the senior's first promotion. This is only proved where:
  - every other removal in the group, even a discarded one, was seen by both or had seen both
  - nothing but the duel itself voids the senior's promotion, not even a later removal
  - the senior wasn't departing at the same time
  - both had seen any earlier promotion of the junior that is void or was ended.
- If the founder and one other person, stranger or not, remove each other at the same time, the founder stays
  an administrator, whatever is done to other people. That's so long as every other removal of the founder, and
  every departure of theirs, is discarded, and no promotion of the founder that counts had seen one.
- The members are just those with a founding, invitation or promotion that counts, and that no removal or
  departure which counts has ended.
- While a removal or departure counts, its subject only gets the role back from someone who had seen it.
- A departure is only discarded if the group would have no administrator with every departure counting. It's
  the one that the rule picks, in a round of judging that left no administrator.
- The group always has an administrator: judging goes on until it does, and until then there's always a
  departure to discard.
- Administrators are listed first, by their earliest promotion that stands.

Proved of the peers and the network:
- An action is saved as it's made, and no crash or anything else loses one that a peer has saved. A crash
  loses all the others.
- Two peers hold the same actions exactly when they have the same latest ones, which no other action names.
- When a `sync` ends, peers that can reach each other have saved the same actions. Every peer is in a
  view, and only shares it with peers that hold the same actions.

The last two suppose that no two different actions have the same SHA-256 hash. All of the proofs are
about calls that return, and none shows that the program can't panic.

Checked on every call, with a panic if it fails:
- That a history lists each action once, after its parents.
- That a circle is found whenever judging is stuck. A library's unproved search says where to look.
- That nothing outside what that search found could change a verdict or a seniority in the circle.

Only tested:
- That whoever is listed first wins a duel outside that proof. There are exceptions, below.
- Which circle is settled first, how other removals fare in the supposed outcome, and that all of a
  circle's removals of the spared person lose. The tests compare with a plain model, on generated
  quarrels and on every pattern of removals among four administrators. The model shares no code with the
  program, but it follows the same rules, so it can't show that they're the right ones.
- That a removal of a stranger stops nothing else of theirs when they do strike back. The tests compare with the
  same model.
- That removing a mistyped name leaves everyone's role as it was, and that an unanswered removal of a stranger
  doesn't change what counts, where no other kind of action follows them.
- That the rounds of judging follow each other just as the rule says. The tests compare with the same
  model, on generated stories in which everyone goes.
- That judging always finishes, and that a `sync` does, whatever the delays, losses, splits and crashes.
- Scripts, the order of the plain members, and the text of the report.

Known not to hold:
- The senior can lose a duel that's part of a larger circle, or that hangs on another which hangs on it.
- A removal of a stranger who strikes back can join their strike to a larger circle, and so change whom that
  circle spares.
- Besides swaying later promotions, a mistyped name can change which of two circles is settled first, if each
  decides seniority in the other. That too can change who wins.

Actions aren't signed, so this is a simulation and not yet a defense against forgers.

## What's slow
Judging usually takes time and memory that grow with the square of the history: 100,000 invitations take about a
second and 800 MB, or two seconds with a `sync` after each, and 200,000 take 2.7 GB. These are slower:
- Healing a long split. With 20,000 actions on each side, it takes two seconds for two peers, and four for
  five. With 50,000 on each side, it takes 15 seconds for two.
- One promotion, made offline, that bears on the seniority in a long run of duels. 100 such duels take half a
  second, and 400 a minute and a half.
- Discarded departures, which each take another round of judging. 1,000 of them take seconds, and 3,000 over a
  minute. With a duel before each, 200 take two seconds, and 800 about four minutes.
- Removing the same stranger again and again. 30,000 times takes about six seconds.
- `random`, which judges again before each action. 1,000 actions take seconds, and 2,000 about a minute.
- The highest fault rates. `random --loss 90 --crashes 90` takes under a second, but at 99 and 99 it had printed
  nothing after minutes.
- A long delay. Every tick is played, so a `--max-delay` in the billions takes about an hour.
