// Undecided actions can wait on each other in a circle, as when two administrators oust each
// other. The rules can't settle that, so seniority does.
import graph
import ./circle_laws {
  gives_seniority, has_way_out, is_by, is_circle, is_held_up_by, is_most_senior, is_next,
  is_senior_by, is_target,
}
import ./history { History }
import ./laws
import ./links { Links, first_loop, is_closed, is_first_loop }
import ./roles { Role, is_ousting, stakes, standing }
import ./rules
import ./seniority { rank_stakes }
import ./verdict { Verdict }

// An undecided action, and those that hold it up, directly or not.
pub type Tangle {
  // Actions that hold each other up are in one knot, which is only held up by the knots before it.
  pub readonly knots: List<List<Size>>,
  pub readonly waits: Links,   // To what could change an action's verdict. Only these make circles.
  pub readonly delays: Links,  // To that, and to what could only change its author's seniority.
}
  claim every at, awaited in @waits {
    @delays.get(at) is some(holdups) and awaited.all(other => holdups.has(other))
  }

pub spec fn are_links(history: History, verdicts: [Verdict], waits: Links, delays: Links) -> Bool {
  (every at, awaited in waits {
    every other: Size {
      awaited.has(other) == circle_laws.waits_on(history, verdicts, at, other)
    }
  })
    and every at, holdups in delays {
      waits.has(at) and every other: Size {
        holdups.has(other) == is_held_up_by(history, verdicts, at, other)
      }
    }
}

pub fn Tangle.of(history: History, verdicts: [Verdict], start: Size) -> Tangle {
  claim are_links(history, verdicts, result.waits, result.delays)

  var edges = List<(Size, Size)>(), waits = Links(), delays = Links()
  reached = graph.reachable([start], at => {
    invariant are_links(history, verdicts, waits, delays)

    waits[at] = waits_on(history, verdicts, at)
    delays[at] =
      waits[at] + rank_stakes(history, verdicts, at).filter(other => verdicts[other] is :undecided)
    for other in delays[at] { edges.push((at, other)) }
    delays[at]
  })

  knots = graph.strongly_connected_components(reached.keys(), edges).map(knot => knot.sorted())
  Tangle { knots, waits, delays }
}

// Returns actions in the first knot that all wait on each other, and on nothing else. That's the
// whole knot, unless a question of seniority has tied more into it.
pub fn Tangle.first_circle(self) -> List<Size> {
  claim @knots.size > 0 and is_first_loop(@waits, @knots[0], result)
  claim every at in @knots[0] {
    @delays.has(at) and @delays[at].all(other => @knots[0].has(other))
  }

  knot = Set.of(@knots[0])
  if knot.any(at => @delays[at].any(other => not knot.has(other))) {
    panic("the first knot is held up by nothing outside itself")
  }

  first_loop(@waits, @knots[0])
}

pub proof fn the_first_loop_is_the_next_circle(
  history: History,
  verdicts: [Verdict],
  tangle: Tangle,
  knot: [Size],
  circle: [Size],
) {
  require are_links(history, verdicts, tangle.waits, tangle.delays)
  require is_first_loop(tangle.waits, knot, circle)
  require every at in knot {
    tangle.delays.has(at) and tangle.delays[at].all(other => knot.has(other))
  }

  claim is_circle(history, verdicts, circle) and is_next(history, verdicts, knot, circle)

  prove every side: List<Size> { has_way_out(history, verdicts, circle, side) }
  prove every side: List<Size> {
    if circle_laws.waits_within(history, verdicts, side) { is_closed(tangle.waits, side) }
  }
}

// The undecided actions that could change this one's verdict.
fn waits_on(history: History, verdicts: [Verdict], at: Size) -> List<Size> {
  claim every other: Size {
    result.has(other) == circle_laws.waits_on(history, verdicts, at, other)
  }

  action = history.actions[at]
  var awaited = rules.threats(history, at) + doubts(history, verdicts, at, action.author, :admin)
  if action.verb is :promote {
    awaited += doubts(history, verdicts, at, action.subject, :member)
  }

  awaited.filter(other => verdicts[other] is :undecided)
}

// What a role hangs on, unless it's known to be held.
fn doubts(history: History, verdicts: [Verdict], at: Size, person: Str, role: Role) -> List<Size> {
  claim every other: Size {
    result.has(other) == circle_laws.decides_role(history, verdicts, at, person, role, other)
  }

  if standing(history, verdicts, at, person, role) is :held(_) { return [] }
  stakes(history, verdicts, at, person, role)
}

// The oustings in a knot that mustn't sway seniority in its circle: the circle's own, and those
// that had seen one. Any that these answer are added, or they would seem to have gone unanswered.
pub fn in_dispute(history: History, knot: [Size], circle: [Size]) -> List<Size> {
  proved require circle.all(at => knot.has(at))
  claim every at in result { knot.has(at) and is_ousting(history, at) }
  claim every at in knot {
    if circle_laws.is_in_dispute(history, circle, at) { result.has(at) }
  }

  inside = Set.of(circle)
  oustings = knot.filter(at => is_ousting(history, at))
  own = oustings.filter(at => inside.has(at))
  later = oustings.filter(at => not inside.has(at) and own.any(other => history.saw(at, other)))
  answered = oustings.filter(
    at => not inside.has(at) and rules.threats(history, at).any(other => later.has(other))
  )
  own + later + answered
}
