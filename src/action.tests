test "an id covers the author, the change, the subject and the parents" {
  root = Action.founding("ann")
  first = Action.new("ann", :invite, "bob", [root])
  actions = [
    root,
    first,
    Action.founding("bob"),
    Action.new("cy", :invite, "bob", [root]),
    Action.new("ann", :remove, "bob", [root]),
    Action.new("ann", :invite, "cy", [root]),
    Action.new("an", :invite, "nbob", [root]),
    Action.new("ann", :invite, "bob", [first]),
  ]

  expect Set.of(actions.map(action => action.id)).size == actions.size
}

test "the order in which parents are listed doesn't matter, and nor do repeats" {
  root = Action.founding("ann")
  left = Action.new("ann", :invite, "bob", [root])
  right = Action.new("ann", :invite, "cy", [root])
  expect Action.new("ann", :promote, "cy", [left, right])
    == Action.new("ann", :promote, "cy", [right, left, right])
}

test "an action comes after its deepest parent" {
  root = Action.founding("ann")
  first = Action.new("ann", :invite, "bob", [root])
  second = Action.new("ann", :promote, "bob", [first, root])
  expect second.depth == 2
  expect first.precedes(second) and not second.precedes(first) and not first.precedes(first)
}

expect Action.founding("ann").sentence() == "ann founds the group"
expect Action.new("ann", :remove, "bob", [Action.founding("ann")]).sentence() == "ann removes bob"
