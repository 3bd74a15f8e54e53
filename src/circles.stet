// Undecided actions can wait on each other in a circle, as when two administrators remove each
// other. The rules can't settle that, so seniority does.
import graph
import ./history { History }
import ./roles { Role, grants_in_play, is_removal, record_of, standing }
import ./rules
import ./verdict { Verdict }

// Returns `start` and the undecided actions that it waits on, directly or not. Those that wait on
// each other are in one knot, and each knot only waits on the ones before it.
pub fn knots(history: History, verdicts: [Verdict], start: Size) -> List<List<Size>> {
  var edges = List<(Size, Size)>()
  reached = graph.reachable([start], at => {
    awaited = waits_on(history, verdicts, at)
    for other in awaited { edges.push((at, other)) }
    awaited
  })

  graph.strongly_connected_components(reached.keys(), edges).map(knot => knot.sorted())
}

// The undecided actions that could change this one's verdict, or its author's seniority.
fn waits_on(history: History, verdicts: [Verdict], at: Size) -> List<Size> {
  action = history.actions[at]
  var awaited = rules.threats(history, at)
  awaited += stakes(history, verdicts, at, action.author, :admin)
  if action.verb is :promote
      and standing(history, verdicts, at, action.subject, :member) is :unknown {
    awaited += stakes(history, verdicts, at, action.subject, :member)
  }

  awaited.filter(other => verdicts[other] is :undecided)
}

// The grants that a role may rest on, and the removals that would end them.
fn stakes(
  history: History,
  verdicts: [Verdict],
  view: Size,
  person: Str,
  role: Role,
) -> List<Size> {
  grants = grants_in_play(history, verdicts, view, person, role)
  endings = record_of(history, view, person)
    .filter(at => is_removal(history, at) and grants.any(grant => history.saw(at, grant)))
  grants + endings
}

// Of the people that a circle would remove, the most senior is spared. Returns its removals of that
// person. It goes by who is removed, and not by who removes, so a new administrator can defend a
// senior one, but can't be used to oust one.
pub fn outranked_removals(history: History, verdicts: [Verdict], circle: [Size]) -> List<Size> {
  claim every at in result { circle.has(at) and is_removal(history, at) }

  removals = circle.filter(at => is_removal(history, at))
  targets = Set.of(removals.map(at => history.actions[at].subject))

  // A removal is only in a circle because it threatens its subject's authority for an action there.
  senior_action = circle
      .filter(at => targets.has(history.actions[at].author))
      .min_by(at => seniority(history, verdicts, at))
    else panic("a circle has an action by each person that it would remove")
  senior = history.actions[senior_action].author
  removals.filter(at => history.actions[at].subject == senior)
}

// The position of the earliest promotion that this action may rest on. Lower is more senior.
fn seniority(history: History, verdicts: [Verdict], at: Size) -> Size {
  grants_in_play(history, verdicts, at, history.actions[at].author, :admin).first()
    else panic("an action with no promotion behind it has been discarded")
}
