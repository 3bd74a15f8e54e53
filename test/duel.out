View of ann: 5 actions
  Members:
    administrator  ann
    member         cy

View of bob, cy: 7 actions
  Members:
    administrator  bob
    administrator  cy
    member         dee

---

View of ann, bob, cy: 8 actions
  Members:
    administrator  ann
    member         cy
  Discarded:
    [37794627] bob removes ann
      ann is the most senior in a circle of removals with [6275ee0c] ann removes bob
    [4c800536] bob promotes cy
      bob was being removed at the same time: [6275ee0c] ann removes bob
    [fa5650fe] cy invites dee
      it depends on a discarded action: [4c800536] bob promotes cy

