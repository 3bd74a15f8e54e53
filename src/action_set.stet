// The actions that one peer holds. They're kept in the agreed order, so the order in which they
// arrived leaves no trace.
import ./action { Action, Change, Id, begins_with_founding }

pub type ActionSet {
  pub readonly actions: List<Action>,
  heads: List<Action>,  // The actions that no other one here had seen.
  ids: Set<Id>,
}
  claim begins_with_founding(@actions)
  claim every at in 1..@actions.size { @actions[at - 1].precedes(@actions[at]) }
  claim every action in @actions { @ids.has(action.id) }

pub type Receipt = added | already_held | missing_parents | other_group

pub fn ActionSet.new(founder: Str) -> ActionSet {
  founding = Action.founding(founder)
  ActionSet { actions: [founding], heads: [founding], ids: Set.of([founding.id]) }
}

// Two sets hold the same actions exactly when these are equal.
pub fn ActionSet.head_ids(self) -> List<Id> { @heads.map(head => head.id).sorted() }

// An action is only added after its parents, so the set holds the whole past of each action.
pub fn ActionSet.add(edit self, action: Action) -> Receipt {
  // No action is lost, and no other one is added.
  claim every held: Action {
    @actions.has(held) == ((old @actions).has(held) or (result is :added and held == action))
  }

  if @ids.has(action.id) { return :already_held }
  if action.verb is :found { return :other_group }
  if not @ids.has_all(Set.of(action.parents)) { return :missing_parents }

  @actions.insert(@actions.partition_point(held => held.precedes(action)), action)
  @heads.retain(head => not action.parents.has(head.id))
  @heads.push(action)
  @ids.add(action.id)
  :added
}

// Adds and returns a new action, which has seen all the others.
pub fn ActionSet.act(edit self, author: Str, change: Change, subject: Str) -> Action {
  action = Action.new(author, change, subject, @heads)
  if @add(action) is not :added { panic("an action that follows every head is new") }
  action
}

// Whatever order they arrived in, the same actions make the same list.
pub proof fn order_is_agreed(a: ActionSet, b: ActionSet) {
  require every action in a.actions { b.actions.has(action) }
  require every action in b.actions { a.actions.has(action) }
  claim identical(a.actions, b.actions)

  same_members_sorted(a.actions, b.actions, (x, y) => x.precedes(y))
}
