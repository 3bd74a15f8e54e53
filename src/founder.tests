// The proof would say nothing if no history met its conditions, so this tries them on real ones.
import ./stories { Story }

// A story that ann's last removal of cy follows, and whether the proof covers it.
const cases: List<(Text, Bool)> = [
  ("bob recruits cy", true),
  ("bob recruits cy, cy demotes ann, dee removes cy, cy removes dee", true),
  ("bob recruits cy, dee removes bob, bob promotes cy, cy hears bob", true),
  ("ann removes dee, dee removes ann, sync, bob recruits cy", true),
  ("bob recruits cy, dee removes ann", false),
]

test "the proof covers a duel with a stranger, unless something else removes the founder" {
  (steps, is_covered) = cases[each(0..cases.size)]
  var story = Story.with_admins(["bob", "dee"])
  story.tell("{steps}, ann removes cy, cy removes ann")
  group = story.group()
  ousting = group.history.actions.find_where(action => action.sentence() == "ann removes cy")
    else panic("it has just been made")
  claim ousts_stranger(group.history, ousting)
  claim is_founders_duel(group.history, group.verdicts, ousting) == is_covered
  expect (group.member("ann")?.role == :admin) == is_covered
}
