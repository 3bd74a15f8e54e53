import ./stories { Story }

// Follows the parents' ids, one at a time.
fn ancestors(actions: [Action], start: Action) -> Set<Id> {
  var found = Set<Id>(), todo = copy start.parents
  while todo.pop() is some(id) {
    if not found.add(id) { continue }
    parent = actions.first_where(action => action.id == id) else panic("a parent is missing")
    todo.extend(parent.parents)
  }

  found
}

test "an action saw just what its parents lead to" (seed: Int) {
  actions = Story.random(seed, 15).actions()
  history = History.of(actions)
  for later, action in actions {
    past = ancestors(actions, action)
    for earlier, other in actions { expect history.saw(later, earlier) == past.has(other.id) }
  }
}

test "actions are concurrent if neither had seen the other" {
  var story = Story.new()
  story.tell("ann invites bob, bob invites cy, sync, cy removes bob")
  history = History.of(story.actions())
  expect history.are_concurrent(1, 2) and history.are_concurrent(2, 1)
  expect not history.are_concurrent(1, 3) and not history.are_concurrent(1, 1)
  expect history.done_to("bob").map(at => history.actions[at].verb) == [:invite, :remove]
  expect history.done_to("eve").is_empty()
}
