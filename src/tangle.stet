// Finds what an undecided action is waiting for, and the circle that has to be settled first.
import graph
import ./circle_laws { has_way_out, is_circle, is_held_up_by, is_next }
import ./history { History }
import ./links { Links, first_loop, is_closed, is_first_loop }
import ./roles { Role, stakes, standing }
import ./rules
import ./seniority { rank_stakes }
import ./verdict { Verdict }

// An undecided action, and those that hold it up, directly or not.
pub type Tangle {
  // Actions that hold each other up are in one knot, which is only held up by the knots before it.
  pub readonly knots: List<List<Size>>,
  pub readonly waits: Links,   // To what could change an action's verdict. Only these make circles.
  pub readonly delays: Links,  // To that, and to what could only change its author's seniority.
}
  claim every at, awaited in @waits {
    @delays.get(at) is some(holdups) and awaited.all(other => holdups.has(other))
  }

pub spec fn are_links(history: History, verdicts: [Verdict], waits: Links, delays: Links) -> Bool {
  (every at, awaited in waits {
    every other: Size {
      awaited.has(other) == circle_laws.waits_on(history, verdicts, at, other)
    }
  })
    and every at, holdups in delays {
      waits.has(at) and every other: Size {
        holdups.has(other) == is_held_up_by(history, verdicts, at, other)
      }
    }
}

pub fn Tangle.of(history: History, verdicts: [Verdict], start: Size) -> Tangle {
  claim are_links(history, verdicts, result.waits, result.delays)

  var edges = List<(Size, Size)>(), waits = Links(), delays = Links()
  reached = graph.reachable([start], at => {
    invariant are_links(history, verdicts, waits, delays)

    waits[at] = waits_on(history, verdicts, at)
    delays[at] =
      waits[at] + rank_stakes(history, verdicts, at).filter(other => verdicts[other] is :undecided)
    for other in delays[at] { edges.push((at, other)) }
    delays[at]
  })

  knots = graph.strongly_connected_components(reached.keys(), edges).map(knot => knot.sorted())
  Tangle { knots, waits, delays }
}

// Returns actions in the first knot that all wait on each other, and on nothing else. That's the
// whole knot, unless a question of seniority has tied more into it.
pub fn Tangle.first_circle(self) -> List<Size> {
  claim @knots.size > 0 and is_first_loop(@waits, @knots[0], result)
  claim every at in @knots[0] {
    @delays.has(at) and @delays[at].all(other => @knots[0].has(other))
  }

  knot = Set.of(@knots[0])
  if knot.any(at => @delays[at].any(other => not knot.has(other))) {
    panic("the first knot is held up by nothing outside itself")
  }

  first_loop(@waits, @knots[0])
}

pub proof fn the_first_loop_is_the_next_circle(
  history: History,
  verdicts: [Verdict],
  tangle: Tangle,
  knot: [Size],
  circle: [Size],
) {
  require are_links(history, verdicts, tangle.waits, tangle.delays)
  require is_first_loop(tangle.waits, knot, circle)
  require every at in knot {
    tangle.delays.has(at) and tangle.delays[at].all(other => knot.has(other))
  }

  claim is_circle(history, verdicts, circle) and is_next(history, verdicts, knot, circle)

  prove every side: List<Size> { has_way_out(history, verdicts, circle, side) }
  prove every side: List<Size> {
    if circle_laws.waits_within(history, verdicts, side) { is_closed(tangle.waits, side) }
  }
}

// The undecided actions that could change this one's verdict.
fn waits_on(history: History, verdicts: [Verdict], at: Size) -> List<Size> {
  claim every other: Size {
    result.has(other) == circle_laws.waits_on(history, verdicts, at, other)
  }

  action = history.actions[at]
  var awaited = rules.threats(history, at) + doubts(history, verdicts, at, action.author, :admin)
  if action.verb is :promote {
    awaited += doubts(history, verdicts, at, action.subject, :member)
  }

  awaited.filter(other => verdicts[other] is :undecided)
}

// What a role hangs on, unless it's known to be held.
fn doubts(history: History, verdicts: [Verdict], at: Size, person: Str, role: Role) -> List<Size> {
  claim every other: Size {
    result.has(other) == circle_laws.decides_role(history, verdicts, at, person, role, other)
  }

  if standing(history, verdicts, at, person, role) is :held(_) { return [] }
  stakes(history, verdicts, at, person, role)
}
