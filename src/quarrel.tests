import server/scenarios
import ./action { Verb }
import ./script
import ./transcripts { expect_report }

const faults = Faults { loss: 20, crashes: 2, max_delay: 5 }

// The group that a script ends with, which every peer has to hold.
fn ending(script: Script, seed: Int) -> Group {
  var network = Network.new(script.peers, faults, seed)
  for step in script.steps { driver.apply(edit network, step) }
  actions = network.peer(0).held.actions
  for at in 0..network.size() { expect network.peer(at).held.actions == actions }
  Group.of(actions)
}

type FewPeers = PeerCount where it <= 12

test "a quarrel has the actions that were asked for, and reads back from its text" (
  peers: FewPeers,
  seed: Int,
) {
  made = invent(peers, 20, faults, seed)
  expect made.steps.count(step => step is :act(..)) == 20
  expect script.parse(made.text()) == made
  _ = ending(made, seed)
}

test "quarrels often have circles, and nobody in them acts without leave" {
  var circles = 0
  for seed in 0..20 {
    verdicts = ending(invent(5, 40, faults, seed), seed).verdicts
    if verdicts.any(verdict => verdict is :discarded(:outranked(_))) { circles += 1 }
    expect not verdicts.has(:discarded(:author_not_admin(:never_granted)))
  }

  expect circles >= 5
}

test "quarrels have every kind of action" {
  steps = List.filled_by(10, seed => invent(5, 30, faults, seed).steps).flat_map(made => made)
  for change in [Verb.invite, :promote, :remove, :demote, :resign, :leave] {
    expect steps.count(step => step is :act(_, made, _) and made == change) >= 5
  }
}

test "a seed always makes the same quarrel" with scenarios {
  report = """
    View of ann, bob, cy, dee: 21 actions
      History:
        [ae128fa1] ann founds the group
        [5e1c5a05] ann invites cy, after ae128fa1
        [7a99e9b7] ann invites dee, after 5e1c5a05
        [90ca2e6d] ann promotes dee, after 7a99e9b7
        [4b0da0fc] ann invites bob, after 90ca2e6d
        [72749b37] ann promotes cy, after 4b0da0fc
        [11a93728] ann removes dee, after 72749b37
        [74739fe5] cy removes bob, after 72749b37
        [d931b51d] dee removes ann, after 72749b37
        [94b2528e] ann removes cy, after 11a93728
        [b41a7425] cy demotes ann, after 74739fe5
        [d2e669f9] dee invites ann, after d931b51d
        [88027ef9] cy invites ann, after b41a7425 d931b51d
        [a61411ac] ann invites cy, after 94b2528e
        [a9fd4953] dee demotes cy, after b41a7425 d2e669f9
        [26532c55] ann promotes bob, after a61411ac
        [b24a09d4] cy invites bob, after 88027ef9
        [a839f75d] dee promotes cy, after a9fd4953 b24a09d4
        [19eed385] dee invites bob, after a839f75d
        [88c8aa69] dee removes cy, after 19eed385
        [9dd40f9d] dee promotes bob, after 88c8aa69
      Members:
        administrator  ann
        administrator  bob
        member         cy
      Discarded:
        [74739fe5] cy removes bob
          cy was being removed at the same time: [94b2528e] ann removes cy
        [d931b51d] dee removes ann
          ann is the most senior in a circle of removals with [11a93728] ann removes dee, [94b2528e] ann removes cy, [b41a7425] cy demotes ann
        [b41a7425] cy demotes ann
          ann is the most senior in a circle of removals with [11a93728] ann removes dee, [d931b51d] dee removes ann, [94b2528e] ann removes cy
        [d2e669f9] dee invites ann
          dee was being removed at the same time: [11a93728] ann removes dee
        [88027ef9] cy invites ann
          cy was being removed at the same time: [94b2528e] ann removes cy
        [a9fd4953] dee demotes cy
          dee was being removed at the same time: [11a93728] ann removes dee
        [b24a09d4] cy invites bob
          cy was being removed at the same time: [94b2528e] ann removes cy
        [a839f75d] dee promotes cy
          dee was being removed at the same time: [11a93728] ann removes dee
        [19eed385] dee invites bob
          dee was being removed at the same time: [11a93728] ann removes dee
        [88c8aa69] dee removes cy
          dee was being removed at the same time: [11a93728] ann removes dee
        [9dd40f9d] dee promotes bob
          dee was being removed at the same time: [11a93728] ann removes dee

    Network: 216 ticks, 237 messages sent, 127 lost, 9 crashes

    """

  expect_report("random --seed 2 --peers 4 --actions 20 --history", "", report)
}
