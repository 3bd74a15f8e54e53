# Reviews

## 2027-01-07, at f3888b5
Three bugs, all where the rule for strangers meets another rule. In the scripts below, `;` stands for a new
line, so play one with `tr ';' '\n' | tmp/main run`. Each bug showed with all five seeds that were tried.

### What was tried
- About 320,000 generated quarrels among three to five peers. Most were checked for panics, differing views,
  odd reasons and a founder who loses a duel. The rest were played with and without one more removal of a
  stranger. There was no panic, and the peers always agreed.
- 2,000 runs of `random` under mixed losses, crashes and delays. None lost an action, and `--script` repeated each.
- Odd scripts: Windows line ends, joiners in names, peers named like steps, no text, a folder, a full disk.
- Large ones: 2,000 rounds of duels or of removing and inviting back (4 s), 1,000 peers (1 s), and a duel
  with a stranger in which each side strikes 2,000 times (14 s).

### Bug 1. A discarded removal of a stranger puts the founder out
    peers ann bob cy dee
    ann invites bob; ann promotes bob; ann invites dee; ann promotes dee; sync
    split ann | dee
    bob invites cy; bob promotes cy; sync
    ann removes cy; cy removes ann; cy removes dee
    dee removes cy
    heal; sync

**Right answer:** the same roles with the line `dee removes cy` as without it. cy is a stranger to dee, so it's
discarded, and "ends no role and voids nothing" (TICKET.md). README.md's one exception lets such a removal
save its own author in a duel, and says that it plays no part in any other circle.

**What it did:** without that line, ann, bob and cy are administrators, and `cy removes ann` is outranked. With
it, the line is listed as discarded, but `cy removes ann` counts. Only bob and cy are left. So dee's attempt
to remove ann's attacker is what puts ann out.

### Bug 2. The senior loses a duel because the junior was promoted a second time
    peers ann bob cy dee
    ann invites bob; ann promotes bob; sync
    split ann
    bob invites cy; bob promotes cy; sync
    cy invites dee; cy promotes dee; sync
    split ann | dee
    dee removes bob
    bob promotes cy
    sync
    ann removes cy; cy removes ann
    heal; sync

**Right answer:** ann stays an administrator. She and cy remove only each other, nobody else removes either,
and she's the founder (SPEC.md, and rule 3 in NOTES.md). NOTES.md does limit the duel with a stranger to a
circle with nobody else's removal. But it also says that promoting an administrator "changes nothing unless
it's their earliest that stands", and cy's first promotion stands.

**What it did:** ann is out, and the administrators are cy and dee. The second `bob promotes cy` is even listed
as discarded. Leave out that line, and ann stays.

### Bug 3. A mistyped name changes who is in the group
    peers ann bob cy dee
    ann invites bob; ann promotes bob; ann invites cy; ann invites dee; sync
    split ann | bob
    ann removes Bob
    ann promotes cy; bob promotes dee
    heal; sync
    cy removes dee; dee removes cy; sync

**Right answer:** the same roles with the line `ann removes Bob` as without it. TICKET.md says that it must hold
that removing a name that nobody has ever invited "changes nobody's role", and so does rule 9 in NOTES.md.

**What it did:** without that line, cy is an administrator and dee is out. With it, dee is an administrator and
cy is out. It isn't the luck of a hash: swap the two who are promoted, and the one whom ann promotes again
wins without the line and loses with it. This does follow NOTES.md's rule for promotions made at the same
time, so that rule and rule 9 can't both hold as they're written.

### For the owner to decide
README.md or NOTES.md names or implies each of these. Each was tried, and could hurt a user.
- **A removal of a stranger does void something in a duel.** In the first example in NOTES.md, ann's removal is
  discarded, and yet it's the reason that cy's is too. The ticket says that it voids nothing, and the spec that
  the senior stays. This is NOTES.md's open question, and bugs 1 and 2 lie at the edge of that exception.
- **Removing a duel's winner can bring back its loser.** If bob beat cy by a promotion that ann hadn't heard of,
  and ann then removes bob, that promotion is void, and cy is an administrator again. So peers that had seen
  cy put out see him return, though nobody invited him.
- **"Administrator longest" doesn't go by the clock.** During a split, ann invites two people and promotes cy.
  bob promotes dee 1,000 ticks later, and dee is the senior, since bob's side had done less.
- **A `#` in a name silently cuts it short.** `ann removes bob#2` removes bob, and the report shows nothing wrong.
- **The highest fault rates are too slow to use.** `random --loss 99 --crashes 99` was stopped after eight
  minutes, with 30 actions and nothing printed. At 90 and 90 it takes 0.4 s.
- **Memory grows with the square of the history.** 200,000 invitations take 2.6 GB.

A removed senior who strikes back late does win, and voids all that the junior did since. The owner has
already settled that.
