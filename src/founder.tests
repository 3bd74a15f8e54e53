// Duels that the founder is in.
import ./outcomes { roles_in }
import ./stories { Story }

// A story that ann's last removal of cy follows, and whether the proof covers it.
const cases: List<(Text, Bool)> = [
  ("bob recruits cy", true),
  ("bob recruits cy, cy demotes ann, dee removes cy, cy removes dee", true),
  ("bob recruits cy, dee removes bob, bob promotes cy, cy hears bob", true),
  ("ann removes dee, dee removes ann, sync, bob recruits cy", true),
  ("bob recruits cy, dee removes ann", false),
]

// The proof would say nothing if no history met its conditions, so this tries them on real ones.
test "the proof covers a duel with a stranger, unless something else removes the founder" {
  (steps, is_covered) = cases[each(0..cases.size)]
  var story = Story.with_admins(["bob", "dee"])
  story.tell("{steps}, ann removes cy, cy removes ann")
  group = story.group()
  ousting = group.history.actions.find_where(action => action.sentence() == "ann removes cy")
    else panic("it has just been made")
  claim ousts_stranger(group.history, ousting)
  claim is_founders_duel(group.history, group.verdicts, ousting) == is_covered
  expect (group.member("ann")?.role == :admin) == is_covered
}

test "whatever is done to others, the founder survives a duel, and a stranger's changes no role" {
  set_time_limit(120s)
  var with_strangers = 0
  for seed in 0..300 {
    start = Story.estranged(seed, 8, :mixed, is_founder_safe: true)
    before = start.group()
    for rival in stories.people[1..] {
      var story = copy start
      by_ann = if seed % 2 == 0 { "removes" } else { "demotes" }
      by_rival = if seed % 3 == 0 { "demotes" } else { "removes" }
      story.tell("ann {by_ann} {rival}, {rival} {by_rival} ann")
      group = story.group()
      expect group.member("ann")?.role == :admin
      if stranger_count(group) > stranger_count(before) and not may_sway_seniority(before) {
        expect roles_in(group) == roles_in(before)
        with_strangers += 1
      }
    }
  }

  expect with_strangers >= 200
}

// Whether a strike at ann could answer an ousting of hers, which another circle's seniority would
// then leave out, and so go by an earlier promotion.
fn may_sway_seniority(group: Group) -> Bool {
  actions = group.history.actions
  promoted = actions.filter(action => action.verb is :promote).map(action => copy action.subject)
  Set.of(promoted).size < promoted.size and any at, action in actions {
    action.author == "ann" and action.verb is :remove | :demote and group.verdicts[at] is :counts
  }
}

fn stranger_count(group: Group) -> Int {
  group.verdicts.count(verdict => verdict is :discarded(:stranger))
}
