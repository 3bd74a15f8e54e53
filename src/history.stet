// A set of actions, indexed to answer who had seen what. From here on, an action is known by its
// position in the agreed order.
import bitset { BitSet }
import ./action { Action, Id, Name }

pub type History {
  pub readonly actions: List<Action>,
  pasts: List<BitSet>,
  by_subject: Map<Name, List<Size>>,
}

// `actions` are an ActionSet's, so the founding is first, and each comes after its parents.
pub fn History.of(actions: [Action]) -> History {
  var positions = Map<Id, Size>(), pasts = List<BitSet>(), by_subject = Map<Name, List<Size>>()
  for at, action in actions {
    var past = BitSet.new()
    for id in action.parents {
      parent = positions.get(id) else panic("an action comes after its parents")
      past.add_all(pasts[parent])
      past.add(parent)
    }

    pasts.push(past)
    positions[action.id] = at
    by_subject.get_or_insert(action.subject, []).push(at)
  }

  History { actions, pasts, by_subject }
}

pub fn History.size(self) -> Size { @actions.size }

// Whether the author of one action had seen the other, directly or through its parents.
pub fn History.saw(self, later: Size, earlier: Size) -> Bool { @pasts[later].has(earlier) }

pub fn History.are_concurrent(self, a: Size, b: Size) -> Bool {
  a != b and not @saw(a, b) and not @saw(b, a)
}

// The actions that were done to this person, in order.
pub fn History.done_to(self, person: Str) -> [Size] { @by_subject.get(person) else [] }

// Everyone that something was done to.
pub fn History.subjects(self) -> List<Name> { @by_subject.keys() }
