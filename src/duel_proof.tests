// The proof would say nothing if no history met its conditions, so this tries them on real ones.
import ./stories { Story, opening }

fn last_at(group: Group, sentence: Str) -> Size {
  group.history.actions.find_last_where(action => action.sentence() == sentence)
    else panic("it wasn't done")
}

// A story, which of bob's promotions gives him seniority, and whether that's senior to cy.
const cases: List<(Text, Text, Bool)> = [
  ("ann promotes bob, ann promotes cy, sync", "ann promotes bob", true),
  ("ann promotes cy, ann promotes bob, sync", "ann promotes bob", false),
  // Neither has heard of it, so it would be void if cy won.
  (
    "dee promotes bob, ann invites eve, ann promotes cy, ann promotes bob, bob hears ann, cy hears ann",
    "dee promotes bob",
    true,
  ),
  // cy was senior, but lost an earlier duel and came back.
  (
    "ann promotes cy, ann promotes bob, sync, cy removes dee, dee removes cy, sync, ann invites cy, ann promotes cy, sync",
    "ann promotes bob",
    true,
  ),
  // cy was senior, but resigned and was promoted again. Meanwhile dee is leaving.
  (
    "ann promotes cy, ann promotes bob, sync, cy resigns, sync, ann promotes cy, sync, dee leaves",
    "ann promotes bob",
    true,
  ),
]

test "the proof covers a duel that bob should win, and not one that he should lose" {
  (steps, promotion, is_bob_senior) = cases[each(0..cases.size)]
  var story = Story.new()
  story.tell("{opening}, {steps}")
  by_bob = "bob {each("removes", "demotes")} cy"
  by_cy = "cy {each("removes", "demotes")} bob"
  story.tell("{by_bob}, {by_cy}, sync, ann removes dee")
  group = story.group()
  duel = Duel {
    senior: "bob",
    junior: "cy",
    by_senior: last_at(group, by_bob),
    by_junior: last_at(group, by_cy),
    promotion: last_at(group, promotion),
  }

  authority = last_at(group, "ann promotes bob")
  claim is_duel(group.history, duel)
  claim would_stand(group.history, group.verdicts, duel, duel.by_senior, "bob", :admin, authority)
  claim is_senior(group.history, group.verdicts, duel) == is_bob_senior
  expect (group.member("bob")?.role == :admin) == is_bob_senior
  expect by_cy.contains("demotes") or (group.member("bob") is not none) == is_bob_senior
}

test "the proof covers a duel in which the junior is a stranger to the senior" {
  var story = Story.with_admins(["bob"])
  story.tell("ann recruits cy, bob removes cy, cy removes bob")
  group = story.group()
  duel = Duel {
    senior: "bob",
    junior: "cy",
    by_senior: last_at(group, "bob removes cy"),
    by_junior: last_at(group, "cy removes bob"),
    promotion: last_at(group, "ann promotes bob"),
  }

  claim is_duel(group.history, duel) and ousts_stranger(group.history, duel.by_senior)
  claim is_senior(group.history, group.verdicts, duel)
  expect group.member("bob")?.role == :admin and group.member("cy")?.role == :admin
}
