// The actions that one peer holds. They're kept in the agreed order, so the order in which they
// arrived leaves no trace.
import ./action { Action, Change, Id, begins_with_founding }

pub type ActionSet {
  pub readonly actions: List<Action>,
  heads: List<Action>,  // The actions that no other one here had seen.
  depths: Map<Id, Size>,
}
  claim begins_with_founding(@actions)
  claim every at in 1..@actions.size { @actions[at - 1].precedes(@actions[at]) }
  claim every action in @actions { @depths.get(action.id) == action.depth }
  claim every id, _ in @depths { @actions.any(action => action.id == id) }
  claim every a in @actions {
    every b in @actions {
      if a.id == b.id { a == b }
    }
  }
  // Each parent is held, and is less deep than its child.
  claim every action in @actions {
    every id in action.parents { @depths.get(id) is some(depth) and depth < action.depth }
  }
  claim every head in @heads { @actions.has(head) and not is_parent(@actions, head.id) }
  claim every i, a in @heads {
    every j, b in @heads {
      if a.id == b.id { i == j }
    }
  }
  claim every action in @actions { @heads.has(action) or is_parent(@actions, action.id) }

// Whether one of these actions names this id among the latest that its author had seen.
pub spec fn is_parent(actions: [Action], id: Id) -> Bool {
  any child in actions { child.parents.has(id) }
}

// No two different actions here have the same hash. Nobody can prove that of SHA-256, so a claim
// that compares two sets by their ids has to suppose it.
pub spec fn ids_differ(a: [Action], b: [Action]) -> Bool {
  every x in a {
    every y in b {
      if x.id == y.id { x == y }
    }
  }
}

pub type Receipt = added | already_held | missing_parents | other_group

pub fn ActionSet.new(founder: Str) -> ActionSet {
  founding = Action.founding(founder)
  ActionSet { actions: [founding], heads: [founding], depths: Map.of_pairs([(founding.id, 0)]) }
}

// Two sets hold the same actions exactly when these are equal.
pub fn ActionSet.head_ids(self) -> List<Id> {
  claim every id in result {
    @actions.any(action => action.id == id) and not is_parent(@actions, id)
  }

  claim every action in @actions { result.has(action.id) or is_parent(@actions, action.id) }
  claim result.strictly_sorted((x, y) => x < y)

  @heads.map(head => head.id).sorted()
}

// An action is only added after its parents, so the set holds the whole past of each action.
pub fn ActionSet.add(edit self, action: Action) -> Receipt {
  // No action is lost, and no other one is added.
  claim every held: Action {
    @actions.has(held) == ((old @actions).has(held) or (result is :added and held == action))
  }

  // Nothing is refused without cause.
  claim (result is :already_held) == (old @actions).any(held => held.id == action.id)
  claim if result is :other_group { action.verb is :found }
  claim if result is :missing_parents {
    any id in action.parents { not (old @actions).any(held => held.id == id) }
  }

  if @depths.has(action.id) { return :already_held }
  if action.verb is :found { return :other_group }
  for id in action.parents {
    depth = @depths.get(id) else return :missing_parents
    if depth >= action.depth { panic("two different actions have the same hash") }
  }

  prove not is_parent(@actions, action.id) and not action.parents.has(action.id)
  spec before = @actions
  @actions.insert(@actions.partition_point(held => held.precedes(action)), action)
  prove every id: Id {
    is_parent(@actions, id) == (is_parent(before, id) or action.parents.has(id))
  }

  @heads.retain(head => not action.parents.has(head.id))
  @heads.push(action)
  @depths[action.id] = action.depth
  :added
}

// Adds and returns a new action, which has seen all the others.
pub fn ActionSet.act(edit self, author: Str, change: Change, subject: Str) -> Action {
  claim result.author == author and result.verb == change and result.subject == subject
  claim every held: Action {
    @actions.has(held) == ((old @actions).has(held) or held == result)
  }

  claim every id: Id { result.parents.has(id) == (old self).head_ids().has(id) }

  action = Action.new(author, change, subject, @heads)
  if @add(action) is not :added { panic("an action that follows every head is new") }
  action
}

// A set as it once was, for `roll_back`. Only its heads take up any memory.
pub type Checkpoint { heads: List<Action>, pub readonly set: ProofOnly<ActionSet> }
  claim @heads == @set.heads

pub fn ActionSet.checkpoint(self) -> Checkpoint {
  claim identical(result.set, self)

  Checkpoint { heads: @heads, set: proof_only(self) }
}

// The set holds what it did at the checkpoint, and these other actions.
pub spec fn ActionSet.has_gained(self, checkpoint: Checkpoint, added: [Action]) -> Bool {
  every action: Action {
    @actions.has(action) == (checkpoint.set.actions.has(action) or added.has(action))
      and not (checkpoint.set.actions.has(action) and added.has(action))
  }
}

// Takes out the actions that were added since the checkpoint.
pub fn ActionSet.roll_back(edit self, checkpoint: Checkpoint, added: [Action]) {
  proved require @has_gained(checkpoint, added)
  claim @actions == checkpoint.set.actions

  spec before = self
  take_out(edit @actions, added)
  proof same_members_sorted(@actions, checkpoint.set.actions, (x, y) => x.precedes(y))

  for done, action in added {
    invariant every id: Id {
      @depths.get(id)
        == if added[..done].any(gone => gone.id == id) { none } else { before.depths.get(id) }
    }

    _ = @depths.swap_remove(action.id)
  }

  prove every action in checkpoint.set.actions { @depths.get(action.id) == action.depth }
  prove every id, _ in checkpoint.set.depths { @depths.get(id) == checkpoint.set.depths.get(id) }
  @heads = checkpoint.heads
}

// Like adding them, this only goes through the actions that come later in the order.
fn take_out(edit actions: List<Action>, lost: [Action]) {
  proved require actions.strictly_sorted((x, y) => x.precedes(y))
  proved require lost.all(action => actions.has(action)) and ids_differ(actions, actions)
  claim actions.strictly_sorted((x, y) => x.precedes(y))
  claim every action: Action {
    actions.has(action) == ((old actions).has(action) and not lost.has(action))
  }

  shallowest = lost.map(action => action.depth).min() else return
  ids = Set.of(lost.map(action => action.id))
  prove every action in actions { ids.has(action.id) == lost.has(action) }
  var later = actions.split_off(actions.partition_point(held => held.depth < shallowest))
  later.retain(held => not ids.has(held.id))
  actions.append(later)
}

// Whatever order they arrived in, the same actions make the same list.
pub proof fn order_is_agreed(a: ActionSet, b: ActionSet) {
  require every action in a.actions { b.actions.has(action) }
  require every action in b.actions { a.actions.has(action) }
  claim identical(a.actions, b.actions)

  same_members_sorted(a.actions, b.actions, (x, y) => x.precedes(y))
}

// Equal heads mean the same actions, so `sync` and the report can compare just the heads.
pub proof fn same_heads_mean_the_same_actions(a: ActionSet, b: ActionSet) {
  require a.head_ids() == b.head_ids() and ids_differ(a.actions, b.actions)
  claim identical(a.actions, b.actions)

  holds_the_rest(a, b, 0)
  holds_the_rest(b, a, 0)
  order_is_agreed(a, b)
}

// Working back from the last action, each is a head, or a parent of one that `b` is known to hold.
proof fn holds_the_rest(a: ActionSet, b: ActionSet, from: Size) {
  require a.head_ids() == b.head_ids() and ids_differ(a.actions, b.actions)
  claim every at in from..a.actions.size { b.actions.has(a.actions[at]) }
  decreases a.actions.size - from

  if from < a.actions.size {
    holds_the_rest(a, b, from + 1)
    prove every i in 0..a.actions.size {
      every j in i..a.actions.size { a.actions[i].depth <= a.actions[j].depth }
    }

    action = a.actions[from]
    if a.actions.find_where(child => child.parents.has(action.id)) is some(child) {
      prove action.depth < a.actions[child].depth
      prove b.actions.has(a.actions[child])
      prove b.depths.has(action.id)
    } else {
      prove not is_parent(a.actions, action.id)
    }
  }
}

pub proof fn the_same_actions_have_the_same_heads(a: ActionSet, b: ActionSet) {
  require a.actions == b.actions
  claim a.head_ids() == b.head_ids()

  same_members_sorted(a.head_ids(), b.head_ids(), (x, y) => x < y)
}
