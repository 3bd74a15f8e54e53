# Reviews
Bugs 1, 2, 4 and 5 below have been fixed, and a `#` in a name is now refused. The owner has settled bug 3 and the
other questions, and NOTES.md has the answers.

## 2027-01-07, at f3888b5
Three bugs, all where the rule for strangers meets another rule. In the scripts below, `;` stands for a new
line, so play one with `tr ';' '\n' | tmp/main run`. Each bug showed with all five seeds that were tried.

### What was tried
- About 320,000 generated quarrels among three to five peers. Most were checked for panics, differing views,
  odd reasons and a founder who loses a duel. The rest were played with and without one more removal of a
  stranger. There was no panic, and the peers always agreed.
- 2,000 runs of `random` under mixed losses, crashes and delays. None lost an action, and `--script` repeated each.
- Odd scripts: Windows line ends, joiners in names, peers named like steps, no text, a folder, a full disk.
- Large ones: 2,000 rounds of duels or of removing and inviting back (4 s), 1,000 peers (1 s), and a duel
  with a stranger in which each side strikes 2,000 times (14 s).

### Bug 1. A discarded removal of a stranger puts the founder out
    peers ann bob cy dee
    ann invites bob; ann promotes bob; ann invites dee; ann promotes dee; sync
    split ann | dee
    bob invites cy; bob promotes cy; sync
    ann removes cy; cy removes ann; cy removes dee
    dee removes cy
    heal; sync

**Right answer:** the same roles with the line `dee removes cy` as without it. cy is a stranger to dee, so it's
discarded, and "ends no role and voids nothing" (TICKET.md). README.md's one exception lets such a removal
save its own author in a duel, and says that it plays no part in any other circle.

**What it did:** without that line, ann, bob and cy are administrators, and `cy removes ann` is outranked. With
it, the line is listed as discarded, but `cy removes ann` counts. Only bob and cy are left. So dee's attempt
to remove ann's attacker is what puts ann out.

### Bug 2. The senior loses a duel because the junior was promoted a second time
    peers ann bob cy dee
    ann invites bob; ann promotes bob; sync
    split ann
    bob invites cy; bob promotes cy; sync
    cy invites dee; cy promotes dee; sync
    split ann | dee
    dee removes bob
    bob promotes cy
    sync
    ann removes cy; cy removes ann
    heal; sync

**Right answer:** ann stays an administrator. She and cy remove only each other, nobody else removes either,
and she's the founder (SPEC.md, and rule 3 in NOTES.md). NOTES.md does limit the duel with a stranger to a
circle with nobody else's removal. But it also says that promoting an administrator "changes nothing unless
it's their earliest that stands", and cy's first promotion stands.

**What it did:** ann is out, and the administrators are cy and dee. The second `bob promotes cy` is even listed
as discarded. Leave out that line, and ann stays.

### Bug 3. A mistyped name changes who is in the group
    peers ann bob cy dee
    ann invites bob; ann promotes bob; ann invites cy; ann invites dee; sync
    split ann | bob
    ann removes Bob
    ann promotes cy; bob promotes dee
    heal; sync
    cy removes dee; dee removes cy; sync

**Right answer:** the same roles with the line `ann removes Bob` as without it. TICKET.md says that it must hold
that removing a name that nobody has ever invited "changes nobody's role", and so does rule 9 in NOTES.md.

**What it did:** without that line, cy is an administrator and dee is out. With it, dee is an administrator and
cy is out. It isn't the luck of a hash: swap the two who are promoted, and the one whom ann promotes again
wins without the line and loses with it. This does follow NOTES.md's rule for promotions made at the same
time, so that rule and rule 9 can't both hold as they're written.

### For the owner to decide
README.md or NOTES.md names or implies each of these. Each was tried, and could hurt a user.
- **A removal of a stranger does void something in a duel.** In the first example in NOTES.md, ann's removal is
  discarded, and yet it's the reason that cy's is too. The ticket says that it voids nothing, and the spec that
  the senior stays. This is NOTES.md's open question, and bugs 1 and 2 lie at the edge of that exception.
- **Removing a duel's winner can bring back its loser.** If bob beat cy by a promotion that ann hadn't heard of,
  and ann then removes bob, that promotion is void, and cy is an administrator again. So peers that had seen
  cy put out see him return, though nobody invited him.
- **"Administrator longest" doesn't go by the clock.** During a split, ann invites two people and promotes cy.
  bob promotes dee 1,000 ticks later, and dee is the senior, since bob's side had done less.
- **A `#` in a name silently cuts it short.** `ann removes bob#2` removes bob, and the report shows nothing wrong.
- **The highest fault rates are too slow to use.** `random --loss 99 --crashes 99` was stopped after eight
  minutes, with 30 actions and nothing printed. At 90 and 90 it takes 0.4 s.
- **Memory grows with the square of the history.** 200,000 invitations take 2.6 GB.

A removed senior who strikes back late does win, and voids all that the junior did since. The owner has
already settled that.

## 2027-01-07, at 77dc4cd
This review looked where the last one didn't: departures, demotions, the wording of reasons, and long histories
on a faulty network. It found two more bugs, neither of which changes anyone's role. The code is as it was, so
the three above are still open. Scripts are written as above.

### What was tried
- About 380,000 generated histories of three to five peers, in which people also demote, resign and leave. Each
  was checked for odd reasons and odd departures, and played again with a duel or one more action. There was no
  panic, and always an administrator. An action that had seen everything never changed an earlier verdict, and
  inviting a newcomer never changed who else was in, or what counted.
- The limits of each option, up to 65,535 peers (a minute). A script that's cut short, linked, given twice or
  piped from a report. Closed input and output. Invisible characters in names.
- Large ones: 300 administrators who leave at once (1 s), 80 who each remove all the others (6 s), 400 rounds of
  demoting and promoting each other during a split (0.1 s), and those below.

### Bug 4. A long history with no quarrel takes minutes at the default options
    awk 'BEGIN { print "peers ann bob cy dee eve"
      for (i = 0; i < 40000; i++) print "ann invites guest" i "\nsync" }' | tmp/main run

**Right answer:** the list of members in seconds. README.md says that 100,000 invitations take about a second,
and this is none of the slow cases that it names, or that the owner has let stay slow.

**What it did:** took four minutes (8 s for 10,000, and 40 s for 20,000). With `--crashes 0` it takes 0.6 s, and
with only the last `sync`, 0.2 s.

Waiting after a long split is slow too, though the peers have nothing left to exchange:

    awk 'BEGIN { print "peers ann bob\nann invites bob\nann promotes bob\nsync\nsplit ann"
      for (i = 0; i < 20000; i++) print "ann invites a" i "\nbob invites b" i
      print "heal\nsync\nwait 10000" }' | tmp/main run

That took 100 s, with only 140 crashes, against 1.4 s with `--crashes 0`. With 50,000 on each side, it takes 13 s
with no wait, and two minutes with `wait 1000`.

### Bug 5. "Was no longer" can name a demotion when its author had also seen their removal
    peers ann bob cy
    ann invites bob; ann promotes bob; ann invites cy; ann promotes cy; sync
    split cy
    cy invites dee
    ann demotes bob; ann removes bob; sync
    bob removes cy
    heal; sync

**Right answer:** `bob removes cy` is discarded with "bob was no longer an administrator: [e3468e90] ann removes
bob". bob had seen both, and the owner has settled, in NOTES.md, that "was no longer" names the latest.

**What it did:** it says "bob was no longer an administrator: [d507108f] ann demotes bob", with all five seeds that
were tried. Leave out `cy invites dee`, or have cy invite eve instead, and it names the removal. Resigning and then
leaving can go wrong in the same way. It showed in about one generated history in a hundred. The reason is still
true, and the peers agree on it.

### For the owner to decide
The first four follow the ticket on departures to the letter. The first three come after these lines:

    peers ann bob cy; ann invites bob; ann promotes bob; ann invites cy; ann promotes cy; sync

- **Someone who resigned can still undo their successor's work.** `ann resigns; bob removes cy; bob resigns;
  ann demotes bob; sync`. ann's resignation is discarded, so the demotion that she made after it counts, and voids
  bob's removal of cy. cy is an administrator again.
- **Keeping one administrator can bring back another.** `cy demotes ann; cy resigns; bob resigns; bob demotes cy;
  sync`. bob is made to stay because "the group would have had no administrator", and ann ends up as one too.
- **A departure can be discarded to keep someone who is out anyway.** `ann removes bob; cy removes ann; cy leaves;
  bob leaves; bob removes cy; sync`. `bob leaves` is discarded with that same reason, but ann is the only member.
- **The one who is made to stay isn't always the one listed as senior.** README.md says "the most senior", and
  NOTES.md that a promotion gives seniority even if it's unheard of. Here cy's view lists bob before cy, by ann's
  promotion, which bob hasn't heard of. But when both leave, cy has to stay.

      peers ann bob cy dee; ann invites bob; ann invites cy; ann invites dee; ann promotes dee; sync
      split ann | bob dee; ann promotes bob; ann leaves
      dee invites eve; dee promotes cy; dee promotes bob; dee leaves; sync
      split bob; sync; show; bob leaves; cy leaves; heal; sync

- **Discarded departures can be far slower than README.md's "1,000 of them take seconds".** 800 rounds of `ann
  invites bob; ann promotes bob; sync; ann removes bob; bob removes ann; sync; ann leaves` take four minutes.
  Without the departures they take 0.3 s, and without the promotions and removals, 7 s.
- **Two names can look the same.** A name may end in a zero-width or non-breaking space, as pasted text can. If
  both forms were invited, `ann removes bob` counts, and the report still seems to list bob.
