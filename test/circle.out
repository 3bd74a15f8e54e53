View of ann (crashed): 6 actions
  Members:
    administrator  ann
    administrator  cy

View of bob, cy: 7 actions
  Members:
    administrator  ann
    administrator  bob
  Discarded:
    [2da8b7bb] cy removes ann
      cy was being removed at the same time: [af43c879] bob removes cy

---

View of ann, bob, cy: 8 actions
  Members:
    administrator  ann
    administrator  cy
  Discarded:
    [2da8b7bb] cy removes ann
      ann is the most senior in a circle of removals with [14019449] ann removes bob, [af43c879] bob removes cy
    [af43c879] bob removes cy
      bob was being removed at the same time: [14019449] ann removes bob

