// A set of actions, indexed to answer who had seen what. From here on, an action is known by its
// position in the agreed order.
import bitset { BitSet }
import ./action { Action, Id, Name, begins_with_founding }

pub type History {
  pub readonly actions: List<Action>,
  pasts: List<BitSet>,
  by_subject: Map<Name, List<Size>>,
}
  claim begins_with_founding(@actions)
  claim @pasts.size == @actions.size
  claim every later, past in @pasts {
    every earlier: Size {
      if past.has(earlier) { earlier < later }
    }
  }
  claim every later in 1..@pasts.size { @pasts[later].has(0) }
  claim is_index(@by_subject, @actions)

spec fn is_index(by_subject: Map<Name, List<Size>>, actions: [Action]) -> Bool {
  (every person, record in by_subject {
    every at in record { at < actions.size and actions[at].subject == person }
  })
    and every at, action in actions {
      by_subject.get(action.subject) is some(record) and record.has(at)
    }
}

// `actions` are an ActionSet's, so the founding is first, and each comes after its parents.
pub fn History.of(actions: [Action]) -> History {
  require begins_with_founding(actions)
  claim result.actions == actions

  var positions = Map<Id, Size>(), pasts = List<BitSet>(), by_subject = Map<Name, List<Size>>()
  for at, action in actions {
    invariant pasts.size == at and is_index(by_subject, actions[..at])
    invariant every later in 1..pasts.size { pasts[later].has(0) }
    invariant every _, position in positions { position < at }
    invariant every later, past in pasts {
      every earlier: Size {
        if past.has(earlier) { earlier < later }
      }
    }

    var past = BitSet.new()
    for done, id in action.parents {
      invariant done == 0 or past.has(0)
      invariant every earlier: Size {
        if past.has(earlier) { earlier < at }
      }

      parent = positions.get(id) else panic("an action comes after its parents")
      past.add_all(pasts[parent])
      past.add(parent)
    }

    pasts.push(past)
    positions[action.id] = at
    by_subject.get_or_insert(action.subject, []).push(at)
  }

  History { actions, pasts, by_subject }
}

pub fn History.size(self) -> Size { @actions.size }

// Whether the author of one action had seen the other, directly or through its parents.
pub fn History.saw(self, later: Size, earlier: Size) -> Bool {
  require later < @actions.size
  claim never panics
  claim if result { earlier < later }

  @pasts[later].has(earlier)
}

pub fn History.are_concurrent(self, a: Size, b: Size) -> Bool {
  a != b and not @saw(a, b) and not @saw(b, a)
}

// The actions that were done to this person, in order.
pub fn History.done_to(self, person: Str) -> [Size] {
  claim every at in result { at < @actions.size and @actions[at].subject == person }
  claim every at, action in @actions {
    if action.subject == person { result.has(at) }
  }

  @by_subject.get(person) else []
}

// Everyone that something was done to.
pub fn History.subjects(self) -> List<Name> {
  claim every action in @actions { result.has(action.subject) }

  @by_subject.keys()
}
