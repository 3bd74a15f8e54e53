# Notes

## Open questions about the spec
- **May a removed senior administrator strike back later?** No peer can tell an action that was made
  offline from one that only pretends not to have seen a removal. So a senior administrator who was
  removed by a junior one can, at any time, make a "concurrent" removal of the remover, and win. The
  spec's rule for two administrators requires this, so it's followed.
- **What is seniority?** It's taken to be time as an administrator, and not time as a member.
- **Who stays in a circle of three or more?** No outcome there treats every removal alike. The most
  senior person whom the circle would remove is spared, and the ordinary rules settle the rest.
- **Can an author be forged?** The spec doesn't mention signatures, so an action's author is believed.

## Rules that must always hold
1. Peers that hold the same actions show exactly the same members and roles.
2. Nothing that I do while I'm being removed counts, but my removal never undoes what my remover had
   seen me do.
3. When two administrators remove only each other, the senior one stays.
4. Nobody gets in, is promoted or is removed except by an administrator, whose own promotion counts.
5. Once I'm removed, I stay out until someone who knew of that invites me again.
6. No action is discarded without a true reason, and the group is never left without an administrator.
7. No delay, loss or crash loses an action, and peers that can reach each other end up with the same ones.
