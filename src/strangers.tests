// Removing or demoting a stranger who doesn't answer. stranger_duel.tests has those who do.
import server/scenarios
import ./outcomes { outcome, roles_in }
import ./stories { Story }
import ./transcripts { expect_report }

test "a removal or demotion of a stranger is discarded, and voids nothing" {
  ousting = "ann {each("removes", "demotes")} cy"
  expect outcome(
    ["bob"],
    "{ousting}, {each("sync", "bob hears bob")}, bob invites cy, bob promotes cy",
  ) == ["ann* bob* cy*", "{ousting}: stranger"]
  expect outcome(["bob"], "bob recruits cy, cy invites dee, {ousting}")
    == ["ann* bob* cy* dee", "{ousting}: stranger"]
}

test "a mistyped removal or demotion is listed as discarded" with scenarios {
  script = """
    peers ann bob
    ann invites bob
    ann promotes bob
    sync
    ann removes Bob
    ann demotes bbo
    sync
    bob invites cy
    sync
    """

  report = """
    View of ann, bob: 6 actions
      Members:
        administrator  ann
        administrator  bob
        member         cy
      Discarded:
        [3c498b32] ann removes Bob
          nobody had invited Bob in what its author had seen
        [8de68f03] ann demotes bbo
          nobody had invited bbo in what its author had seen

    Network: 23 ticks, 14 messages sent, 2 lost, 1 crash

    """

  expect_report("run", script, report)
}

test "removing a stranger doesn't void an invitation at the same time" with scenarios {
  script = """
    peers ann bob
    ann invites bob
    ann promotes bob
    sync
    split ann | bob
    ann removes dee
    bob invites dee
    show
    heal
    sync
    """

  report = """
    View of ann: 4 actions
      Members:
        administrator  ann
        administrator  bob
      Discarded:
        [03fa61d1] ann removes dee
          nobody had invited dee in what its author had seen

    View of bob: 4 actions
      Members:
        administrator  ann
        administrator  bob
        member         dee

    ---

    View of ann, bob: 5 actions
      Members:
        administrator  ann
        administrator  bob
        member         dee
      Discarded:
        [03fa61d1] ann removes dee
          nobody had invited dee in what its author had seen

    Network: 44 ticks, 26 messages sent, 10 lost, 1 crash

    """

  expect_report("run", script, report)
}

test "a stranger's own departure counts, though their removal doesn't" with scenarios {
  script = """
    peers ann bob cy
    ann invites bob
    ann promotes bob
    sync
    split ann | bob | cy
    cy leaves
    ann invites cy
    bob removes cy
    heal
    sync
    """

  report = """
    View of ann, bob, cy: 6 actions
      Members:
        administrator  ann
        administrator  bob
      Discarded:
        [374b6d73] ann invites cy
          cy was leaving at the same time: [ee60c7a6] cy leaves
        [dc632d89] bob removes cy
          nobody had invited cy in what its author had seen

    Network: 50 ticks, 42 messages sent, 13 lost, 0 crashes

    """

  expect_report("run", script, report)
}

test "the founder is no stranger, nor is anyone with an invitation, but a promotion won't do" {
  expect outcome(["bob"], "bob removes ann, bob removes ann, bob demotes ann") == ["bob*"]
  expect outcome(["bob"], "bob leaves, sync, ann removes bob, ann demotes bob") == ["ann*"]
  expect outcome([], "eve invites cy, sync, ann removes cy")
    == ["ann*", "eve invites cy: not admin, never was"]
  expect outcome([], "ann promotes cy, ann removes cy")
    == ["ann*", "ann promotes cy: not member, never was", "ann removes cy: stranger"]
}

test "a name is only a stranger until its invitation has been seen" with scenarios {
  script = """
    peers ann bob
    ann invites bob
    sync
    ann removes cy
    ann invites cy
    ann demotes cy
    sync
    show
    ann removes cy
    sync
    """

  report = """
    View of ann, bob: 5 actions
      History:
        [ae128fa1] ann founds the group
        [b992fbbe] ann invites bob, after ae128fa1
        [f898cba5] ann removes cy, after b992fbbe
        [d28ea719] ann invites cy, after f898cba5
        [5d1701f9] ann demotes cy, after d28ea719
      Members:
        administrator  ann
        member         bob
        member         cy
      Discarded:
        [f898cba5] ann removes cy
          nobody had invited cy in what its author had seen

    ---

    View of ann, bob: 6 actions
      History:
        [ae128fa1] ann founds the group
        [b992fbbe] ann invites bob, after ae128fa1
        [f898cba5] ann removes cy, after b992fbbe
        [d28ea719] ann invites cy, after f898cba5
        [5d1701f9] ann demotes cy, after d28ea719
        [9a45a052] ann removes cy, after 5d1701f9
      Members:
        administrator  ann
        member         bob
      Discarded:
        [f898cba5] ann removes cy
          nobody had invited cy in what its author had seen

    Network: 21 ticks, 12 messages sent, 2 lost, 0 crashes

    """

  expect_report("run --history", script, report)
}

test "a discarded or ended invitation is enough, and so is founding the group" with scenarios {
  script = """
    peers ann bob cy
    ann invites bob
    ann promotes bob
    ann invites cy
    ann invites eve
    ann removes eve
    sync
    cy invites dee
    sync
    split ann
    ann removes dee
    ann removes eve
    bob invites dee
    bob invites eve
    heal
    sync
    bob demotes ann
    sync
    """

  report = """
    View of ann, bob, cy: 12 actions
      Members:
        administrator  bob
        member         ann
        member         cy
      Discarded:
        [aef2b983] cy invites dee
          cy wasn't an administrator in what its author had seen
        [4ee2ae39] bob invites dee
          dee was being removed at the same time: [89ded2e1] ann removes dee
        [d347b168] bob invites eve
          eve was being removed at the same time: [457224b2] ann removes eve

    Network: 61 ticks, 74 messages sent, 14 lost, 3 crashes

    """

  expect_report("run", script, report)
}

test "only ousting oneself comes before that reason" {
  expect outcome([], "eve removes eve, eve demotes eve, eve removes cy")
    == ["ann*", "eve demotes eve: self", "eve removes cy: stranger", "eve removes eve: self"]
  expect outcome(["bob"], "ann removes bob, bob removes cy, sync, bob demotes cy")
    == ["ann*", "bob demotes cy: stranger", "bob removes cy: stranger"]
}

test "the reason about a stranger comes after the one about oneself, and before the rest"
    with scenarios {
  script = """
    peers ann bob cy dee
    ann invites bob
    ann promotes bob
    ann invites cy
    ann promotes zed
    sync
    split ann
    ann removes bob
    ann demotes zed
    bob removes yan
    cy demotes xia
    dee removes dee
    heal
    sync
    """

  report = """
    View of ann, bob, cy, dee: 10 actions
      Members:
        administrator  ann
        member         cy
      Discarded:
        [b398d5aa] ann promotes zed
          zed wasn't a member in what its author had seen
        [b2c3f7c2] cy demotes xia
          nobody had invited xia in what its author had seen
        [b4b55b27] bob removes yan
          nobody had invited yan in what its author had seen
        [bcf95d9b] dee removes dee
          nobody can remove themselves
        [4d89a5e4] ann demotes zed
          nobody had invited zed in what its author had seen

    Network: 73 ticks, 100 messages sent, 26 lost, 3 crashes

    """

  expect_report("run", script, report)
}

test "a mistyped name changes nobody's role, and no other verdict" (seed: Int) {
  var story = Story.random(seed, 15, :mixed).with_feud(seed)
  before = story.group()
  for person in stories.people { story.tell("{person} removes Bob, {person} demotes bbo") }
  after = story.group()
  expect roles_in(after) == roles_in(before)
  for at, action in after.history.actions {
    if before.history.actions.find(action) is some(earlier) {
      expect (after.verdicts[at] is :counts) == (before.verdicts[earlier] is :counts)
    } else {
      expect after.verdicts[at] is :discarded(:stranger)
    }
  }
}

test "nor does an unanswered removal of a stranger, whatever they were doing" (seed: Int) {
  start = Story.estranged(seed, 8, :mixed)
  before = start.group()
  for author in stories.people {
    for subject in stories.people {
      is_answered = before.history.actions.any(
        action => action.verb is :remove | :demote
          and action.author == subject
          and action.subject == author
      )
      var story = copy start
      story.act(author, :remove, subject)
      after = story.group()
      added = after.history.actions.find_where(action => not before.history.actions.has(action))
        else panic("it has just been made")
      if is_answered or after.verdicts[added] is not :discarded(:stranger) { continue }
      var counts = after.verdicts.map(verdict => verdict is :counts)
      _ = counts.remove(added)
      expect counts == before.verdicts.map(verdict => verdict is :counts)
    }
  }
}
