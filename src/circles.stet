// Undecided actions can wait on each other in a circle, as when two administrators remove each
// other. The rules can't settle that, so seniority does.
import graph
import ./action { Name }
import ./circle_laws {
  gives_seniority, has_way_out, is_by, is_circle, is_most_senior, is_open, is_senior_by, is_target,
}
import ./history { History }
import ./laws
import ./links { Links, both_ways_make_a_loop, is_loop, linked, mirrors }
import ./roles { is_grant, is_removal, promotions_in_play, stakes, standing }
import ./rules
import ./verdict { Verdict }

// An undecided action, and those that hold it up, directly or not.
pub data Tangle {
  // Actions that hold each other up are in one knot, which is only held up by the knots before it.
  knots: List<List<Size>>,
  waits: Links,
}

pub spec fn are_waits(history: History, verdicts: [Verdict], waits: Links) -> Bool {
  every at, awaited in waits {
    every other: Size {
      awaited.has(other) == circle_laws.waits_on(history, verdicts, at, other)
    }
  }
}

pub fn Tangle.of(history: History, verdicts: [Verdict], start: Size) -> Tangle {
  claim are_waits(history, verdicts, result.waits)

  var edges = List<(Size, Size)>(), waits = Links()
  reached = graph.reachable([start], at => {
    invariant are_waits(history, verdicts, waits)

    waits[at] = waits_on(history, verdicts, at)
    delays = waits[at] + unheard_promotions(history, verdicts, at)
    for other in delays { edges.push((at, other)) }
    delays
  })

  knots = graph.strongly_connected_components(reached.keys(), edges).map(knot => knot.sorted())
  Tangle { knots, waits }
}

// These can't void the action, but they hold it up until its author's seniority is known.
fn unheard_promotions(history: History, verdicts: [Verdict], at: Size) -> List<Size> {
  open = history.done_to(history.actions[at].author).filter(
    other => other < at
      and verdicts[other] is :undecided
      and is_grant(history, other, :admin)
      and not history.saw(at, other)
  )
  if open.is_empty() { return [] }
  promotions_in_play(history, verdicts, at).filter(grant => open.has(grant))
}

// Returns the earliest actions in the first knot that all wait on each other, and on nothing else.
// That's the whole knot, unless a promotion that someone hadn't heard of has tied more into it.
pub fn Tangle.first_circle(self) -> List<Size> {
  claim is_loop(@waits, result)
  claim @knots.size > 0 and every at in result { @knots[0].has(at) }

  var waiters = Links()
  for at in @knots[0] {
    invariant mirrors(waiters, @waits)
    invariant every _, sources in waiters { sources.all(source => @knots[0].has(source)) }

    for other in @waits[at] {
      invariant mirrors(waiters, @waits)
      invariant every _, sources in waiters { sources.all(source => @knots[0].has(source)) }

      waiters.get_or_insert(other, []).push(at)
    }
  }

  for start in @knots[0] {
    ahead = linked(@waits, start)
    behind = linked(waiters, start)
    if ahead.size > 1 and behind.has_all(ahead) {
      circle = ahead.keys().sorted()
      proof both_ways_make_a_loop(@waits, waiters, ahead.keys(), behind.keys(), circle, start)
      prove every at in behind.keys() { @knots[0].has(at) }
      return circle
    }
  }

  panic("the first knot waits on nothing outside itself")
}

pub proof fn a_loop_of_waits_is_a_circle(
  history: History,
  verdicts: [Verdict],
  waits: Links,
  circle: [Size],
) {
  require are_waits(history, verdicts, waits) and is_loop(waits, circle)
  claim is_circle(history, verdicts, circle)

  prove every side: List<Size> { has_way_out(history, verdicts, circle, side) }
}

// The undecided actions that could change this one's verdict, or which of the promotions that its
// author had seen is the earliest to stand.
fn waits_on(history: History, verdicts: [Verdict], at: Size) -> List<Size> {
  claim every other: Size {
    result.has(other) == circle_laws.waits_on(history, verdicts, at, other)
  }

  action = history.actions[at]
  var awaited = rules.threats(history, at)
  awaited += stakes(history, verdicts, at, action.author, :admin)
  if action.verb is :promote
      and standing(history, verdicts, at, action.subject, :member) is :unknown {
    awaited += stakes(history, verdicts, at, action.subject, :member)
  }

  // If every grant to the subject has fallen, nothing is at stake. This step keeps the proof quick.
  prove every other: Size {
    if action.verb is :promote
        and not laws.holds(history, verdicts, at, action.subject, :member)
        and circle_laws.is_at_stake(history, verdicts, at, action.subject, :member, other) {
      awaited.has(other)
    }
  }

  awaited.filter(other => verdicts[other] is :undecided)
}

// Of the people that a circle would remove, the most senior is spared. Returns its removals of that
// person. It goes by who is removed, and not by who removes, so a new administrator can defend a
// senior one, but can't be used to oust one.
pub fn outranked_removals(history: History, verdicts: [Verdict], circle: [Size]) -> List<Size> {
  claim every at in result { circle.has(at) and is_removal(history, at) }
  claim circle_laws.have_ranks(history, verdicts, circle)
  claim every at in result {
    is_most_senior(history, verdicts, circle, history.actions[at].subject)
  }

  removals = circle.filter(at => is_removal(history, at))
  targets = Set.of(removals.map(at => history.actions[at].subject))

  // A removal is only in a circle because it threatens its subject's authority for an action there.
  // Someone who was removed and came back may have actions from both times, and the later one
  // holds.
  var ranks = Map<Name, Size>()
  for done, at in circle {
    invariant every person, rank in ranks {
      targets.has(person) and is_rank(history, verdicts, circle[..done], person, rank)
    }

    invariant every earlier in circle[..done] {
      earlier < history.actions.size
        and if targets.has(history.actions[earlier].author) {
          ranks.has(history.actions[earlier].author)
        } else {
          true
        }
    }

    author = history.actions[at].author
    if targets.has(author) {
      ranks[author] = max(ranks.get(author) else 0, seniority(history, verdicts, at))
    }
  }

  senior = ranks.entry_list().min_by(entry => entry.value)
    else panic("a circle has an action by each person that it would remove")
  prove every person: Name {
    targets.has(person) == circle.any(at => laws.removes(history, at, person))
  }

  prove is_rank(history, verdicts, circle, senior.key, senior.value)
    and is_target(history, circle, senior.key)
  prove every person, rank in ranks {
    senior.value <= rank and is_rank(history, verdicts, circle, person, rank)
  }

  prove every person, _ in ranks {
    every limit in 0..history.actions.size {
      if is_senior_by(history, verdicts, circle, person, limit) { senior.value <= limit }
    }
  }

  prove is_most_senior(history, verdicts, circle, senior.key)
  prove every person, rank in ranks {
    rank <= history.actions.size
      and is_senior_by(history, verdicts, circle, person, history.actions.size)
  }

  removals.filter(at => history.actions[at].subject == senior.key)
}

// This is the latest seniority that the person has at any of these actions.
spec fn is_rank(
  history: History,
  verdicts: [Verdict],
  actions: [Size],
  person: Str,
  rank: Size,
) -> Bool {
  rank < history.actions.size
    and is_senior_by(history, verdicts, actions, person, rank)
    and any at in actions {
      is_by(history, at, person)
        and every grant in 0..rank { not gives_seniority(history, verdicts, at, grant) }
    }
}

// The position of the earliest promotion that may give this action's author their seniority. Lower
// is more senior.
fn seniority(history: History, verdicts: [Verdict], at: Size) -> Size {
  claim gives_seniority(history, verdicts, at, result)
  claim every grant in 0..result { not gives_seniority(history, verdicts, at, grant) }

  promotions_in_play(history, verdicts, at).first()
    else panic("an action with no promotion behind it has been discarded")
}
