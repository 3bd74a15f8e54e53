test "an action is refused until its parents are held, and is only added once" {
  var source = ActionSet.new("ann"), set = ActionSet.new("ann")
  first = source.act("ann", :invite, "bob")
  second = source.act("ann", :promote, "bob")

  expect set.add(second) == :missing_parents
  expect set.add(first) == :added
  expect set.add(first) == :already_held
  expect set.add(second) == :added
  expect set.actions == source.actions
}

test "another group's actions stay out" {
  var set = ActionSet.new("ann"), other = ActionSet.new("eve")
  expect set.add(other.actions[0]) == :other_group
  expect set.add(other.act("eve", :invite, "bob")) == :missing_parents
  expect set.actions.size == 1
}

test "two branches merge in the same order on both sides, and the next action joins them" {
  var left = ActionSet.new("ann"), right = ActionSet.new("ann")
  from_left = [left.act("ann", :invite, "bob"), left.act("ann", :invite, "cy")]
  from_right = right.act("ann", :invite, "dee")
  expect left.add(from_right) == :added
  for action in from_left { expect right.add(action) == :added }
  expect left.actions == right.actions

  joined = left.act("ann", :promote, "dee")
  expect Set.of(joined.parents) == Set.of([from_left[1].id, from_right.id])
  expect left.heads == [joined]
}
