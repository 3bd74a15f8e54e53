// A set of actions, indexed to answer who had seen what. From here on, an action is known by its
// position in the agreed order.
import bitset { BitSet }
import ./action { Action, Id, Name, begins_with_founding }
import ./laws

pub type History {
  pub readonly actions: List<Action>,
  pasts: List<BitSet>,
  by_subject: Map<Name, List<Size>>,
  ousts_stranger: List<Bool>,
}
  claim begins_with_founding(@actions)
  claim @pasts.size == @actions.size
  claim every later, past in @pasts {
    every earlier: Size {
      if past.has(earlier) { earlier < later }
    }
  }
  claim every later in 1..@pasts.size { @pasts[later].has(0) }
  claim every later, past in @pasts { is_past_of(@actions, @pasts, later, past) }
  claim is_index(@by_subject, @actions)
  claim @ousts_stranger.size == @actions.size
  claim every at, is_so in @ousts_stranger { is_so == ousts_stranger(@actions, @pasts, at) }

// An action's past is just its parents and their pasts.
spec fn is_past_of(actions: [Action], pasts: [BitSet], later: Size, past: BitSet) -> Bool {
  later < actions.size
    and later <= pasts.size
    and (every id in actions[later].parents {
      any parent in 0..later { actions[parent].id == id }
    })
    and every earlier: Size {
      past.has(earlier) == any parent in 0..later {
        actions[later].parents.has(actions[parent].id)
          and (parent == earlier or pasts[parent].has(earlier))
      }
    }
}

spec fn is_index(by_subject: Map<Name, List<Size>>, actions: [Action]) -> Bool {
  (every person, record in by_subject {
    record.strictly_sorted((a, b) => a < b)
      and every at in record { at < actions.size and actions[at].subject == person }
  })
    and every at, action in actions {
      by_subject.get(action.subject) is some(record) and record.has(at)
    }
}

spec fn ousts_stranger(actions: [Action], pasts: [BitSet], at: Size) -> Bool {
  opaque

  at < actions.size
    and at < pasts.size
    and actions[at].verb is :remove | :demote
    and actions[at].subject != actions[at].author
    and every earlier, other in actions {
      if other.subject == actions[at].subject and other.verb is :found | :invite {
        not pasts[at].has(earlier)
      }
    }
}

// `actions` are an ActionSet's, so the founding is first, and each comes after its parents.
pub fn History.of(actions: [Action]) -> History {
  require begins_with_founding(actions)
  claim result.actions == actions

  var positions = Map<Id, Size>(), pasts = List<BitSet>(), by_subject = Map<Name, List<Size>>()
  for at, action in actions {
    invariant pasts.size == at and is_index(by_subject, actions[..at])
    invariant every later in 1..pasts.size { pasts[later].has(0) }
    invariant every id, position in positions { position < at and actions[position].id == id }
    invariant every done in 0..at { positions.get(actions[done].id) == done }
    invariant every later, past in pasts { is_past_of(actions, pasts, later, past) }
    invariant every later, past in pasts {
      every earlier: Size {
        if past.has(earlier) { earlier < later }
      }
    }

    var past = BitSet.new()
    for done, id in action.parents {
      invariant done == 0 or past.has(0)
      invariant every named in action.parents[..done] { positions.has(named) }
      invariant every earlier: Size {
        past.has(earlier) == any other in 0..at {
          action.parents[..done].has(actions[other].id)
            and (other == earlier or pasts[other].has(earlier))
        }
      }

      invariant every earlier: Size {
        if past.has(earlier) { earlier < at }
      }

      parent = positions.get(id) else panic("an action comes after its parents")
      past.add_all(pasts[parent])
      past.add(parent)
    }

    if positions.has(action.id) { panic("an action is only listed once") }
    prove is_past_of(actions, pasts, at, past)
    pasts.push(past)
    positions[action.id] = at
    by_subject.get_or_insert(action.subject, []).push(at)
  }

  ousts_stranger = List.filled_by(actions.size, at => {
    action = actions[at]
    action.verb is :remove | :demote
      and action.subject != action.author
      and not by_subject[action.subject].any(
        earlier => actions[earlier].verb is :found | :invite and pasts[at].has(earlier)
      )
  })

  History { actions, pasts, by_subject, ousts_stranger }
}

pub fn History.size(self) -> Size { @actions.size }

// Whether the author of one action had seen the other, directly or through its parents.
pub fn History.saw(self, later: Size, earlier: Size) -> Bool {
  require later < @actions.size
  claim never panics
  claim if result { earlier < later }

  @pasts[later].has(earlier)
}

// Whether one action lists the other's id among its parents.
pub spec fn History.names(self, child: Size, parent: Size) -> Bool {
  parent < child < @actions.size and @actions[child].parents.has(@actions[parent].id)
}

// An author had seen the parents that their action names, what those had seen, and nothing else.
pub proof fn seeing_follows_the_parents(history: History, later: Size, earlier: Size) {
  require later < history.actions.size
  claim every id in history.actions[later].parents {
    any parent in 0..later { history.actions[parent].id == id }
  }

  claim history.saw(later, earlier) == any parent in 0..later {
    history.names(later, parent) and (parent == earlier or history.saw(parent, earlier))
  }
}

pub proof fn seeing_is_transitive(history: History, last: Size, middle: Size, first: Size) {
  require last < history.actions.size and history.saw(last, middle) and history.saw(middle, first)
  claim history.saw(last, first)
  decreases last

  // Whatever `last` had seen, it had seen through one of its parents.
  seeing_follows_the_parents(history, last, first)
  prove every parent in 0..last {
    if history.saw(parent, middle) { history.saw(parent, first) }
  } by {
    seeing_is_transitive(history, parent, middle, first)
  }
}

pub fn History.are_concurrent(self, a: Size, b: Size) -> Bool {
  a != b and not @saw(a, b) and not @saw(b, a)
}

// Whether it removes or demotes someone else, who isn't the founder, and of whom its author had
// seen no invitation. What became of an invitation doesn't matter.
pub fn History.ousts_stranger(self, at: Size) -> Bool {
  require at < @actions.size
  claim result == laws.ousts_stranger(self, at)

  @ousts_stranger[at]
}

// The actions that were done to this person, in order.
pub fn History.done_to(self, person: Str) -> [Size] {
  claim every at in result { at < @actions.size and @actions[at].subject == person }
  claim result.strictly_sorted((a, b) => a < b)
  claim every at, action in @actions {
    if action.subject == person { result.has(at) }
  }

  @by_subject.get(person) else []
}

// Everyone that something was done to.
pub fn History.subjects(self) -> List<Name> {
  claim every action in @actions { result.has(action.subject) }

  @by_subject.keys()
}
