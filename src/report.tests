import server/scenarios
import ./action { Verb }
import ./network { Faults }
import ./stories { Story }
import ./transcripts { expect_report }

// The reasons for what's discarded in a story about ann and bob, without the ids.
fn reasons(steps: Str) -> List<Text> {
  var story = Story.with_admins(["bob"])
  story.tell(steps)
  group = story.group()
  var text = discarded_section(group)
  for action in group.history.actions { text = text.replace("[{short_id(action.id)}] ", "") }
  text.lines().filter(line => line.starts_with("      ")).map(line => copy line.trim())
}

test reasons {
  "ann invites cy"                                 => []
  "ann removes ann"                                => ["nobody can remove themselves"]
  "eve invites cy"                                 => ["eve wasn't an administrator in what its author had seen"]
  "ann promotes cy"                                => ["cy wasn't a member in what its author had seen"]
  "ann removes bob, sync, bob invites cy"          => ["bob was no longer an administrator: ann removes bob"]
  "ann removes bob, ann promotes bob"              => ["bob was no longer a member: ann removes bob"]
  "ann removes bob, bob invites cy"                => ["bob was being removed at the same time: ann removes bob"]
  "ann removes cy, bob invites cy"                 => ["nobody had invited cy in what its author had seen"]
  "ann invites cy, ann removes cy, bob invites cy" => ["cy was being removed at the same time: ann removes cy"]
  "ann removes bob, bob removes ann"               => ["ann is the most senior in a circle of removals with ann removes bob"]
}

test "a reason says how the role ended" {
  expect reasons("bob resigns, ann promotes bob")
    == ["bob was resigning at the same time: bob resigns"]
  expect reasons("bob leaves, ann promotes bob") == ["bob was leaving at the same time: bob leaves"]
  expect reasons("bob resigns, bob invites cy")
    == ["bob was no longer an administrator: bob resigns"]
  expect reasons("bob leaves, sync, ann promotes bob") == ["bob was no longer a member: bob leaves"]
}

test "it names the last ending, even one that a duel held up, and not one that's discarded" {
  duel = "ann invites cy, ann promotes cy, sync, cy resigns, ann hears cy, ann removes cy, "
    + "cy hears ann, cy invites dee, bob removes ann, ann removes bob"
  expect reasons(duel).has("cy was no longer an administrator: ann removes cy")
  expect reasons("ann demotes bob, eve hears ann, eve removes bob, sync, bob invites cy")[1]
    == "bob was no longer an administrator: ann demotes bob"
}

test "someone who was demoted and then removed is told of the removal" with scenarios {
  script = """
    peers ann bob cy
    ann invites bob
    ann promotes bob
    ann invites cy
    ann promotes cy
    sync
    split cy
    cy invites dee
    ann demotes bob
    ann removes bob
    sync
    bob removes cy
    heal
    sync
    """

  report = """
    View of ann, bob, cy: 9 actions
      Members:
        administrator  ann
        administrator  cy
        member         dee
      Discarded:
        [1c51da17] bob removes cy
          bob was no longer an administrator: [e3468e90] ann removes bob

    Network: 29 ticks, 42 messages sent, 13 lost, 0 crashes

    """

  expect_report("run", script, report)
}

test "someone who resigned and then left is told of the leaving" with scenarios {
  script = """
    peers ann bob cy
    ann invites bob
    ann promotes bob
    ann invites cy
    ann promotes cy
    sync
    split cy
    cy invites dee
    bob resigns
    bob leaves
    bob removes cy
    heal
    sync
    """

  report = """
    View of ann, bob, cy: 9 actions
      History:
        [ae128fa1] ann founds the group
        [b992fbbe] ann invites bob, after ae128fa1
        [83df19a3] ann promotes bob, after b992fbbe
        [374b6d73] ann invites cy, after 83df19a3
        [facce4ec] ann promotes cy, after 374b6d73
        [6eacd83b] bob resigns, after facce4ec
        [daaa59f8] cy invites dee, after facce4ec
        [6bd21922] bob leaves, after 6eacd83b
        [73c9323e] bob removes cy, after 6bd21922
      Members:
        administrator  ann
        administrator  cy
        member         dee
      Discarded:
        [73c9323e] bob removes cy
          bob was no longer an administrator: [6bd21922] bob leaves

    Network: 28 ticks, 46 messages sent, 9 lost, 0 crashes

    """

  expect_report("run --history", script, report)
}

test "a discarded grant is named" {
  expect reasons("ann promotes cy, sync, cy invites dee")[1]
    == "it depends on a discarded action: ann promotes cy"
}

test "a demotion is named in place of a promotion that it voided, but a removal isn't" {
  steps = "bob promotes bob, sync, bob invites cy"
  expect reasons("ann demotes bob, {steps}")[1]
    == "bob was no longer an administrator: ann demotes bob"
  expect reasons("{each("ann removes bob", "ann demotes bob, sync")}, {steps}")[1]
    == "it depends on a discarded action: bob promotes bob"
}

test "a circle only names a removal of a stranger if it was the senior's only answer" {
  duel = "bob recruits cy, ann demotes cy, cy removes ann"
  circle = "ann is the most senior in a circle of removals with"
  expect reasons(duel).has("{circle} ann demotes cy")
  expect reasons("{duel}, ann hears bob, ann removes cy").has("{circle} ann removes cy")
}

test "a large circle is cut short" {
  lines = reasons("ann removes bob, ".repeat(6) + "bob removes ann")
  expect lines.size == 1
    and lines[0].count("ann removes bob") == 4
    and lines[0].ends_with(" and 2 more")
}

test "each different view gets a section" {
  var network = Network.new(["ann", "bob", "cy"], Faults { loss: 0, crashes: 0, max_delay: 1 }, 1)
  network.stop(1)
  network.act(0, :invite, "cy")
  network.sync()
  expect views(network, false) == """
    View of ann, cy: 2 actions
      Members:
        administrator  ann
        member         cy

    View of bob (crashed): 1 action
      Members:
        administrator  ann


    """
}

// The last action in the history that counts, that the author of `at` had seen, and that took from
// this person what `grant` gives.
fn last_ending(group: Group, at: Size, person: Str, grant: Verb) -> Size {
  (history, actions) = (group.history, group.history.actions)
  for ending, action in reverse actions {
    takes_it =
      action.verb is :remove | :leave or (grant is :promote and action.verb is :demote | :resign)
    had_it = any earlier, other in actions {
      other.subject == person
        and (earlier == 0 or other.verb == grant)
        and history.saw(ending, earlier)
    }

    if action.subject == person
        and takes_it
        and had_it
        and group.verdicts[ending] is :counts
        and history.saw(at, ending) {
      return ending
    }
  }

  panic("nothing ended that role")
}

// Returns how many such reasons there were.
fn expect_last_endings(story: Story) -> Int {
  group = story.group()
  lines = discarded_section(group).lines().map(line => copy line.trim())
  var found = 0
  for at, action in group.history.actions {
    index = lines.find(label(group.history, at)) else continue
    (reason, some(named)) = lines[index + 1].cut_text(": ") else continue
    ending = if reason == "{action.author} was no longer an administrator" {
      last_ending(group, at, action.author, :promote)
    } else if reason == "{action.subject} was no longer a member" {
      last_ending(group, at, action.subject, :invite)
    } else {
      continue
    }

    expect named == label(group.history, ending)
    found += 1
  }

  found
}

test "whatever order actions are judged in, \"was no longer\" names the last ending" {
  set_time_limit(120s)
  var found = 0
  for seed in 0..300 {
    found += expect_last_endings(Story.random(seed, 30, :mixed).with_feud(seed))
    found += expect_last_endings(Story.estranged(seed, 12, :mixed).with_exodus(seed))
  }

  expect found >= 1000
}

test "a voided promotion is named after a removal, and not after a demotion" with scenarios {
  script = """
    peers ann bob cy dee
    ann invites bob
    ann promotes bob
    ann invites cy
    ann promotes cy
    ann invites dee
    ann promotes dee
    sync
    split ann
    ann demotes bob
    ann removes cy
    dee promotes bob
    dee promotes cy
    heal
    sync
    bob invites eve
    sync
    cy invites fay
    sync
    """

  report = """
    View of ann, bob, cy, dee: 13 actions
      Members:
        administrator  ann
        administrator  dee
        member         bob
      Discarded:
        [8688be35] dee promotes bob
          bob was being demoted at the same time: [42ffe41b] ann demotes bob
        [c3c849b1] dee promotes cy
          cy was being removed at the same time: [e605c594] ann removes cy
        [24dd651b] bob invites eve
          bob was no longer an administrator: [42ffe41b] ann demotes bob
        [d869b469] cy invites fay
          it depends on a discarded action: [c3c849b1] dee promotes cy

    Network: 97 ticks, 129 messages sent, 30 lost, 5 crashes

    """

  expect_report("run", script, report)
}

test "a circle's reason names four of its removals and demotions, in order" with scenarios {
  script = """
    peers ann bob
    ann invites bob
    ann promotes bob
    sync
    split ann | bob
    ann demotes bob
    ann removes bob
    ann removes bob
    ann removes bob
    ann removes bob
    ann removes bob
    bob removes ann
    heal
    sync
    """

  report = """
    View of ann, bob: 10 actions
      Members:
        administrator  ann
      Discarded:
        [cb95978a] bob removes ann
          ann is the most senior in a circle of removals with [f4486abc] ann demotes bob, [33f13d57] ann removes bob, [72bdbec9] ann removes bob, [9306dab3] ann removes bob and 2 more

    Network: 26 ticks, 20 messages sent, 9 lost, 1 crash

    """

  expect_report("run", script, report)
}
