// Undecided actions can wait on each other in a circle, as when two administrators remove each
// other. The rules can't settle that, so seniority does.
import graph
import ./action { Name }
import ./history { History }
import ./roles { is_grant, is_removal, promotions_in_play, stakes, standing }
import ./rules
import ./verdict { Verdict }

// For each action, the ones that it waits on, or the ones that wait on it.
type Links = Map<Size, List<Size>>

// An undecided action, and those that hold it up, directly or not.
pub data Tangle {
  // Actions that hold each other up are in one knot, which is only held up by the knots before it.
  knots: List<List<Size>>,
  waits: Links,
}

pub fn Tangle.of(history: History, verdicts: [Verdict], start: Size) -> Tangle {
  var edges = List<(Size, Size)>(), waits = Links()
  reached = graph.reachable([start], at => {
    waits[at] = waits_on(history, verdicts, at)
    delays = waits[at] + unheard_promotions(history, verdicts, at)
    for other in delays { edges.push((at, other)) }
    delays
  })

  knots = graph.strongly_connected_components(reached.keys(), edges).map(knot => knot.sorted())
  Tangle { knots, waits }
}

// These can't void the action, but they hold it up until its author's seniority is known.
fn unheard_promotions(history: History, verdicts: [Verdict], at: Size) -> List<Size> {
  open = history.done_to(history.actions[at].author).filter(
    other => other < at
      and verdicts[other] is :undecided
      and is_grant(history, other, :admin)
      and not history.saw(at, other)
  )
  if open.is_empty() { return [] }
  promotions_in_play(history, verdicts, at).filter(grant => open.has(grant))
}

// Returns the earliest actions in the first knot that all wait on each other, and on nothing else.
// That's the whole knot, unless a promotion that someone hadn't heard of has tied more into it.
pub fn Tangle.first_circle(self) -> List<Size> {
  var waiters = Links()
  for at in @knots[0] {
    for other in @waits[at] { waiters.get_or_insert(other, []).push(at) }
  }

  for start in @knots[0] {
    ahead = linked(@waits, start)
    if linked(waiters, start).has_all(ahead) { return ahead.keys().sorted() }
  }

  panic("the first knot waits on nothing outside itself")
}

fn linked(links: Links, start: Size) -> Set<Size> {
  graph.reachable([start], at => links.get(at) else [])
}

// The undecided actions that could change this one's verdict, or which of the promotions that its
// author had seen is the earliest to stand.
fn waits_on(history: History, verdicts: [Verdict], at: Size) -> List<Size> {
  action = history.actions[at]
  var awaited = rules.threats(history, at)
  awaited += stakes(history, verdicts, at, action.author, :admin)
  if action.verb is :promote
      and standing(history, verdicts, at, action.subject, :member) is :unknown {
    awaited += stakes(history, verdicts, at, action.subject, :member)
  }

  awaited.filter(other => verdicts[other] is :undecided)
}

// Of the people that a circle would remove, the most senior is spared. Returns its removals of that
// person. It goes by who is removed, and not by who removes, so a new administrator can defend a
// senior one, but can't be used to oust one.
pub fn outranked_removals(history: History, verdicts: [Verdict], circle: [Size]) -> List<Size> {
  claim every at in result { circle.has(at) and is_removal(history, at) }

  removals = circle.filter(at => is_removal(history, at))
  targets = Set.of(removals.map(at => history.actions[at].subject))

  // A removal is only in a circle because it threatens its subject's authority for an action there.
  // Someone who was removed and came back may have actions from both times, and the later one
  // holds.
  var ranks = Map<Name, Size>()
  for at in circle {
    author = history.actions[at].author
    if targets.has(author) {
      ranks[author] = max(ranks.get(author) else 0, seniority(history, verdicts, at))
    }
  }

  senior = ranks.entry_list().min_by(entry => entry.value)
    else panic("a circle has an action by each person that it would remove")
  removals.filter(at => history.actions[at].subject == senior.key)
}

// The position of the earliest promotion that may give this action's author their seniority. Lower
// is more senior.
fn seniority(history: History, verdicts: [Verdict], at: Size) -> Size {
  promotions_in_play(history, verdicts, at).first()
    else panic("an action with no promotion behind it has been discarded")
}
