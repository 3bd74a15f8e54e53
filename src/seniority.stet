// Who has been an administrator longest, among those whom a circle would oust. A person's *rank* is
// the position of the promotion that their seniority dates from, so lower is more senior.
import ./action { Name }
import ./circle_laws {
  bears_on_rank, gives_seniority, is_by, is_most_senior, is_senior_by, is_sure_seniority, is_target,
  may_rank,
}
import ./history { History }
import ./laws
import ./roles { falls, in_play, is_ending, is_grant, is_ousting, record_of, stands }
import ./verdict { Verdict }

// Of the people that a circle would oust, the most senior is spared. Returns its oustings of that
// person. It goes by who is ousted, and not by who ousts, so a new administrator can defend a
// senior one, but can't be used to oust one.
pub fn outranked_oustings(history: History, verdicts: [Verdict], circle: [Size]) -> List<Size> {
  claim every at in result { circle.has(at) and is_ousting(history, at) }
  claim circle_laws.have_ranks(history, verdicts, circle)
  claim every at in result {
    is_most_senior(history, verdicts, circle, history.actions[at].subject)
  }

  oustings = circle.filter(at => is_ousting(history, at))
  targets = Set.of(oustings.map(at => history.actions[at].subject))

  // An ousting is only in a circle because it threatens its subject's authority for an action
  // there. Someone who was ousted and came back may have actions from both times, and the later one
  // holds.
  var ranks = Map<Name, Size>()
  for done, at in circle {
    invariant every person, rank in ranks {
      targets.has(person) and is_rank(history, verdicts, circle[..done], person, rank)
    }

    invariant every earlier in circle[..done] {
      earlier < history.actions.size
        and if targets.has(history.actions[earlier].author) {
          ranks.has(history.actions[earlier].author)
        } else {
          true
        }
    }

    author = history.actions[at].author
    if targets.has(author) {
      ranks[author] = max(ranks.get(author) else 0, rank_at(history, verdicts, at))
    }
  }

  senior = ranks.entry_list().min_by(entry => entry.value)
    else panic("a circle has an action by each person that it would oust")
  prove every person: Name {
    targets.has(person) == circle.any(at => laws.ousts(history, at, person))
  }

  prove is_rank(history, verdicts, circle, senior.key, senior.value)
    and is_target(history, circle, senior.key)
  prove every person, rank in ranks {
    senior.value <= rank and is_rank(history, verdicts, circle, person, rank)
  }

  prove every person, _ in ranks {
    every limit in 0..history.actions.size {
      if is_senior_by(history, verdicts, circle, person, limit) { senior.value <= limit }
    }
  }

  prove is_most_senior(history, verdicts, circle, senior.key)
  prove every person, rank in ranks {
    rank <= history.actions.size
      and is_senior_by(history, verdicts, circle, person, history.actions.size)
  }

  oustings.filter(at => history.actions[at].subject == senior.key)
}

// This is the latest seniority that the person has at any of these actions.
spec fn is_rank(
  history: History,
  verdicts: [Verdict],
  actions: [Size],
  person: Str,
  rank: Size,
) -> Bool {
  rank < history.actions.size
    and is_senior_by(history, verdicts, actions, person, rank)
    and any at in actions {
      is_by(history, at, person)
        and every grant in 0..rank { not gives_seniority(history, verdicts, at, grant) }
    }
}

// The position of the earliest promotion that may give this action's author their seniority.
fn rank_at(history: History, verdicts: [Verdict], at: Size) -> Size {
  claim gives_seniority(history, verdicts, at, result)
  claim every grant in 0..result { not gives_seniority(history, verdicts, at, grant) }

  promotions_in_play(history, verdicts, at).first()
    else panic("an action with no promotion behind it has been discarded")
}

// The promotions that may yet turn out to give this action's author their seniority, in order. One
// that the author hadn't heard of does too, as it does in the list of members. But an ending that
// the author hadn't seen takes none away, since it either voids the action or came after it.
fn promotions_in_play(history: History, verdicts: [Verdict], at: Size) -> List<Size> {
  claim if result.first() is some(first) {
    gives_seniority(history, verdicts, at, first)
      and every grant in 0..first { not gives_seniority(history, verdicts, at, grant) }
  }

  claim every grant: Size { result.has(grant) == may_rank(history, verdicts, at, grant) }

  author = history.actions[at].author
  earlier = history.done_to(author).filter(other => other < at)
  endings = earlier.filter(other => is_ending(history, other, :admin) and history.saw(at, other))
  prove every grant in earlier {
    falls(history, verdicts, grant, endings)
      == laws.has_fallen(history, verdicts, at, author, :admin, grant)
  }

  prove every grant in 0..at {
    if gives_seniority(history, verdicts, at, grant) { earlier.has(grant) }
  }

  prove every grant in earlier {
    (is_grant(history, grant, :admin) and stands(history, verdicts, grant, endings))
      == is_sure_seniority(history, verdicts, at, grant)
  }

  in_play(history, verdicts, earlier, endings, :admin)
}

// Those promotions, and the endings that would end them.
pub fn rank_stakes(history: History, verdicts: [Verdict], at: Size) -> List<Size> {
  claim every other: Size {
    result.has(other) == bears_on_rank(history, verdicts, at, other)
  }

  grants = promotions_in_play(history, verdicts, at)
  record = record_of(history, at, history.actions[at].author)
  endings = record.filter(
    other => is_ending(history, other, :admin) and grants.any(grant => history.saw(other, grant))
  )
  prove every grant in 0..history.actions.size {
    every other: Size {
      if may_rank(history, verdicts, at, grant)
          and circle_laws.would_end(history, at, grant, other) {
        endings.has(other)
      }
    }
  } by {
    if may_rank(history, verdicts, at, grant) and circle_laws.would_end(history, at, grant, other) {
      prove grants.has(grant) and record.has(other)
    }
  }

  prove every other in endings { bears_on_rank(history, verdicts, at, other) }
  grants + endings
}
