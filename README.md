# Group membership without a server

This program works out who belongs to a group that has no server. Each person has a *peer*, which passes on
everyone's invitations, promotions, demotions, removals and departures. People can act while they're cut off from
each other, so two administrators may even remove each other at once. Each peer decides for itself which actions
count, and peers that hold the same actions agree.

The command plays a script on a simulated network, which delays and loses messages and crashes peers. Then it
prints the members, and a reason for each action that was discarded.

## Running it
In this script, ann founds a group and makes bob an administrator. Then they lose touch, and remove each other.

```sh
stet build
tmp/main run <<'END'
peers ann bob
ann invites bob
ann promotes bob
sync
split ann | bob
ann removes bob
bob removes ann
bob invites cy
heal
sync
END
```

The run prints this report. ann stays, because she has been an administrator for longer. The code in brackets is
the start of an action's hash.

```text
View of ann, bob: 6 actions
  Members:
    administrator  ann
  Discarded:
    [cb95978a] bob removes ann
      ann is the most senior in a circle of removals with [c80d327a] ann removes bob
    [4838e3cb] bob invites cy
      bob was being removed at the same time: [c80d327a] ann removes bob

Network: 28 ticks, 16 messages sent, 5 lost, 1 crash
```

`tmp/main run examples/duel.txt` plays a script from a file, and `--history` also lists every action.
`tmp/main random` makes up a script and plays it, or with `--script`, prints it. `--help` lists the other options.

| A line of a script | What happens |
|-|-|
| `peers ann bob cy` | This comes first. The first peer has founded the group. |
| `ann invites bob`, `ann promotes bob`, `ann demotes bob`, `ann removes bob` | ann acts on what her peer holds. bob needn't have a peer. |
| `bob resigns`, `bob leaves` | bob stops being an administrator, or goes out of the group. Like any author, he needs a peer that hasn't crashed. |
| `wait 10` | Ten ticks pass. Time only passes in a `wait` or a `sync`. |
| `sync` | Time passes until the peers that can reach each other have saved the same actions. |
| `split ann \| bob cy`, `heal` | The sides are cut off from each other, or joined again. Peers that aren't listed are one more side. |
| `crash bob`, `restart bob` | bob's peer loses what it hadn't saved, and is down until it's restarted. |
| `show` | Each different view of the group is printed, as it also is at the end. |

`#` begins a comment at the start of a line, or after a space or tab. Anywhere else outside a comment, it's a
mistake. The exit code is 1 for a mistake in a script, 2 for a wrong option or input that can't be read, and
3 if output was lost.

## The rules
Each action names, by their hashes, the latest actions that its author had seen. Two actions are made
*at the same time* if neither author had seen the other's. To *oust* someone is to remove or demote them, and to
*void* an action is to have it discarded.
- The founder is the first administrator. Administrators invite people, promote members, and oust anyone but
  themselves.
- A removal voids what its subject did at the same time, and any invitation or promotion of them at the same
  time. It keeps what the remover had seen.
- A demotion does the same, but only takes the administrator's role, and voids no invitation of its subject.
- Anyone, even a non-member, may resign, which works as a demotion of them, or leave, which works as a removal.
  These *departures* need no authority, and no ousting voids one.
- An action falls with the invitation or promotion that it depended on.
- Oustings that would void each other form a *circle*, as when two people oust each other at the same time in a
  *duel*. The most senior person whom a circle would oust is spared, and the other rules settle the rest.
- Whoever has been an administrator longest is *senior*, and administrators are listed in that order. A circle goes
  by the list as it would be without the circle's own oustings. Of two promotions made at the same time, the earlier
  is the one with the shorter chain of actions behind it, or else the lower hash. The clock plays no part.
- A *stranger* is someone who didn't found the group, and of whom the author had seen no invitation, not even one
  that's discarded or has been ended. Ousting a stranger is always discarded. All that it can stop is that
  stranger's ousting of its author at the same time, and those two are a circle like any other. So if the author is
  spared, both actions are discarded, and the stranger stays too.
- If departures would leave no administrator, then of the administrators who were last to go, the most senior has
  their departure discarded. Everything is judged again, until there's an administrator.

## Warnings
- **Actions aren't signed.** This is a simulation, and it's no defense against a forger.
- **A late action can reverse a settled removal.** No peer can tell an action that was made offline from one that
  only pretends not to have seen something. So a senior administrator who was ousted by a junior can strike back
  at any time, and win. A late action can also change which departure is discarded, and so bring someone back.
- **The senior of a pair can still lose.** A wider circle spares its most senior target, who may be a third person,
  even when an ousting of a stranger is what ties it together. And two duels that hang on each other can't always
  both go by the list.
- **Even a mistyped name can change who wins.** Any action, even a discarded one, lengthens the chain behind later
  actions. So it can sway the seniority of later promotions, and also which of two circles that wait for each other
  is settled first.
- **Two names can look alike.** Names are compared exactly, so "bob" with an invisible space after it, as pasted
  text can have, is someone else. If both were invited, removing one leaves the other in the report.

## What's proved, and what's only tested
`stet prove` checks the proofs, and `stet test --scripts` runs the tests. The proofs cover one set of actions at a
time, so a verdict can still change when another arrives. They don't show that the program finishes, or that it
can't panic.

These are proved for every history:
- Peers that hold the same actions reach the same verdicts, members and roles.
- Apart from the founding and departures, an action only counts if its author was an administrator in what they
  had seen.
- An ousting or departure that counts voids what its subject did at the same time, apart from departures, and never
  an action that it had seen. Its subject only gets the role back from someone who had seen it.
- The members are just those whose founding, invitation or promotion counts and hasn't been ended. Administrators
  are listed first, by seniority.
- An action is only discarded for a true reason. When that's "was no longer", the action that's picked is the last
  in `--history` that counts, that ended the role, and that the author had seen.
- An ousting only loses by seniority in a circle that no other rule can settle. Its subject is the most senior
  target there, in some outcome where the circle's own oustings don't count.
- Ousting a stranger, other than yourself, is always discarded for that reason. No other action's reason names it,
  unless someone has invited the stranger, and they were ousting its author at the same time.
- The group always has an administrator. A departure is only discarded if there would be none with every departure
  counting, and it's the one that the rule picks.
- The senior stays in a duel, until a later ousting or departure, and their own ousting counts unless the junior is
  a stranger. This is only proved where every other ousting was seen by both or had seen both, nothing but the duel
  voids the senior's promotion, the senior wasn't departing at the same time, and both had seen any earlier
  promotion of the junior that is void or was ended.
- The founder stays in a duel, even with a stranger, whatever is done to other people. This is only proved where
  every other ousting or departure of the founder is discarded, and no promotion of the founder that counts had
  seen one.
- A peer saves its own action as it's made, and a crash loses just what wasn't saved. When a `sync` ends, peers
  that can reach each other have saved the same actions, and peers only share a view if they hold the same ones.
  The last sentence supposes that no two actions have the same SHA-256 hash.

A few things are checked on every run instead, with a panic if they fail. A history has to list each action once,
after its parents. And when judging is stuck, the unproved search has to find a circle, and miss nothing that could
change its outcome.

These are only tested:
- Whoever is listed first wins the duels that the proofs leave out, apart from the cases in the warnings.
- The finer points of judging match a slow, plain model. They include which circle is settled first, how other
  oustings fare while a circle's are left out, that every ousting of the spared person loses, what an ousting of a
  stranger who strikes back can stop, and the order in which departures are discarded. The model shares no code
  with the program, but it follows the same rules, so it can't show that they're the right ones.
- A mistyped name changes nobody's role, and an unanswered ousting of a stranger changes no other verdict, where no
  other kind of action follows them.
- Judging finishes, and so does a `sync`, whatever the network does.
- Scripts are read correctly, plain members are listed in the order that they joined, and the report is worded
  correctly.

## What's slow
Time and memory usually grow with the square of the history. 100,000 invitations take a second or two and 800 MB,
and 200,000 take 2.7 GB. These cases are known to be slower:

| Case | Time |
|-|-|
| Healing a split with 50,000 actions on each side | 15 seconds |
| 400 duels whose seniority hangs on one promotion that was made offline | A minute and a half |
| 3,000 discarded departures | Over a minute |
| 800 discarded departures, with a duel before each | Four minutes |
| Removing the same stranger 30,000 times | Six seconds |
| `random` with 2,000 actions | A minute |
| `random --loss 99 --crashes 99` (at 90 and 90, it takes under a second) | It hadn't finished after minutes |
| A `--max-delay` in the billions | An hour |
