import ./action { Verb }
import ./script

const faults = Faults { loss: 20, crashes: 2, max_delay: 5 }

// The group that a script ends with, which every peer has to hold.
fn ending(script: Script, seed: Int) -> Group {
  var network = Network.new(script.peers, faults, seed)
  for step in script.steps { driver.apply(edit network, step) }
  actions = network.peer(0).held.actions
  for at in 0..network.size() { expect network.peer(at).held.actions == actions }
  Group.of(actions)
}

type FewPeers = PeerCount where it <= 12

test "a quarrel has the actions that were asked for, and reads back from its text" (
  peers: FewPeers,
  seed: Int,
) {
  made = invent(peers, 20, faults, seed)
  expect made.steps.count(step => step is :act(..)) == 20
  expect script.parse(made.text()) == made
  _ = ending(made, seed)
}

test "quarrels often have circles, and nobody in them acts without leave" {
  var circles = 0
  for seed in 0..20 {
    verdicts = ending(invent(5, 40, faults, seed), seed).verdicts
    if verdicts.any(verdict => verdict is :discarded(:outranked(_))) { circles += 1 }
    expect not verdicts.has(:discarded(:author_not_admin(:never_granted)))
  }

  expect circles >= 5
}

test "quarrels have every kind of action" {
  steps = List.filled_by(10, seed => invent(5, 30, faults, seed).steps).flat_map(made => made)
  for change in [Verb.invite, :promote, :remove, :demote, :resign, :leave] {
    expect steps.count(step => step is :act(_, made, _) and made == change) >= 5
  }
}
