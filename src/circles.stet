// Undecided actions can wait on each other in a circle, as when two administrators oust each other.
// The ordinary rules can't settle that, so the most senior of its targets is spared. tangle.stet
// finds the circle, and seniority.stet ranks the targets.
import ./circle_laws {
  are_grounded, are_stuck, follows_from, has_no_departure, have_ranks, is_circle, is_most_senior,
  is_next, is_open, is_outranked, is_peace, is_spared, only_decides,
}
import ./history { History }
import ./laws
import ./roles { is_ousting }
import ./rules { decide_each, settle }
import ./seniority { outranked_oustings }
import ./strangers
import ./tangle { Tangle, are_links, the_first_loop_is_the_next_circle }
import ./verdict { Verdict }

// Settles the tangle's first circle, once the ordinary rules can do no more.
pub fn settle_first(history: History, edit verdicts: List<Verdict>, tangle: Tangle) {
  proved require laws.are_lawful(history, verdicts) and are_grounded(history, verdicts)
  proved require are_links(history, verdicts, tangle.waits, tangle.delays)
  proved require every knot in tangle.knots { are_stuck(history, verdicts, knot) }
  claim laws.are_lawful(history, verdicts) and laws.keeps(old verdicts, verdicts)
  claim are_grounded(history, verdicts)

  circle = tangle.first_circle()
  knot = tangle.knots[0]
  oustings = circle.filter(at => is_ousting(history, at))
  peace = but_for(history, verdicts, knot, circle)
  losers = outranked_oustings(history, peace, circle)

  proof the_first_loop_is_the_next_circle(history, verdicts, tangle, knot, circle)
  proof the_losers_are_outranked(history, verdicts, knot, circle, oustings, peace, losers)
  discard_losers(history, edit verdicts, losers, oustings)
}

// `oustings` are all of their circle's, which the report lists.
fn discard_losers(
  history: History,
  edit verdicts: List<Verdict>,
  losers: [Size],
  oustings: [Size],
) {
  proved require laws.are_lawful(history, verdicts) and are_grounded(history, verdicts)
  proved require every at in losers {
    any circle: List<Size> { is_outranked(history, verdicts, circle, oustings, at) }
  }

  claim laws.are_lawful(history, verdicts) and laws.keeps(old verdicts, verdicts)
  claim are_grounded(history, verdicts)

  spec open = verdicts
  for at in losers {
    // Each of these verdicts follows from how things stood before the first of them.
    invariant laws.are_lawful(history, verdicts)
      and laws.keeps(open, verdicts)
      and are_grounded(history, verdicts)

    verdict = Verdict.discarded(strangers.reason_for_losing(history, at, oustings))
    prove follows_from(history, open, at, verdict)
    settle(history, edit verdicts, at, verdict)
  }
}

// How the knot would end if the circle's oustings hadn't been made, nor any that followed them. The
// circle goes by the seniority that people would then have, which is how they were listed.
fn but_for(history: History, verdicts: [Verdict], knot: [Size], circle: [Size]) -> List<Verdict> {
  proved require laws.are_lawful(history, verdicts) and circle.all(at => knot.has(at))
  claim is_peace(history, verdicts, knot, circle, result)

  var peace = copy verdicts
  set_aside(history, edit peace, in_dispute(history, knot, circle))
  spec start = peace
  loop {
    invariant laws.are_lawful(history, peace) and only_decides(start, peace, knot)

    if decide_each(history, edit peace, knot) { continue }
    stuck = knot.first_where(at => peace[at] is :undecided) else return peace

    // Any other circle is ranked as things stand. To suppose again could take exponential time.
    other = Tangle.of(history, peace, stuck).first_circle()
    losers = outranked_oustings(history, peace, other)
    if not losers.all(at => knot.has(at)) { panic("a knot waits on nothing outside itself") }
    set_aside(history, edit peace, losers)
  }
}

// The oustings in a knot that mustn't sway seniority in its circle: the circle's own, and those
// that had seen one. Any that these answer are added, or they would seem to have gone unanswered.
fn in_dispute(history: History, knot: [Size], circle: [Size]) -> List<Size> {
  proved require circle.all(at => knot.has(at))
  claim every at in result { knot.has(at) and is_ousting(history, at) }
  claim every at in knot {
    if circle_laws.is_in_dispute(history, circle, at) { result.has(at) }
  }

  inside = Set.of(circle)
  oustings = knot.filter(at => is_ousting(history, at))
  own = oustings.filter(at => inside.has(at))
  later = oustings.filter(at => not inside.has(at) and own.any(other => history.saw(at, other)))
  answered = oustings.filter(
    at => not inside.has(at) and rules.threats(history, at).any(other => later.has(other))
  )
  own + later + answered
}

// Supposes that those which are undecided hadn't been made.
fn set_aside(history: History, edit peace: List<Verdict>, oustings: [Size]) {
  proved require laws.are_lawful(history, peace)
  proved require every at in oustings { laws.is_ousting(history, at) }

  claim laws.are_lawful(history, peace) and only_decides(old peace, peace, oustings)
  claim every at in oustings {
    if is_open(old peace, at) { laws.is_discarded(peace, at) }
  }

  for done, at in oustings {
    invariant laws.are_lawful(history, peace) and only_decides(old peace, peace, oustings[..done])

    if peace[at] is :undecided { settle(history, edit peace, at, :discarded(:set_aside)) }
  }
}

proof fn the_losers_are_outranked(
  history: History,
  open: [Verdict],
  knot: List<Size>,
  circle: List<Size>,
  oustings: [Size],
  peace: List<Verdict>,
  losers: [Size],
) {
  require is_circle(history, open, circle) and is_next(history, open, knot, circle)
  require are_stuck(history, open, knot)
  require every at: Size {
    oustings.has(at) == (circle.has(at) and laws.is_ousting(history, at))
  }

  require is_peace(history, open, knot, circle, peace) and have_ranks(history, peace, circle)
  require every at in losers {
    oustings.has(at) and is_most_senior(history, peace, circle, history.actions[at].subject)
  }

  claim every at in losers { is_outranked(history, open, circle, oustings, at) }

  prove every at in circle { knot.has(at) and is_open(open, at) }
  prove has_no_departure(history, open, knot)

  // This knot and this peace are the ones that `is_outranked` asks for.
  prove every at in losers {
    is_spared(history, open, knot, circle, peace, history.actions[at].subject)
  }
}
