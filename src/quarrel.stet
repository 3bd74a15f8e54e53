// Makes up a script in which administrators fall out. Each only does what their own peer's view
// allows, so whatever gets discarded is down to the network.
import random
import ./action { Change, Name }
import ./driver
import ./group { Group }
import ./network { Faults, Network }
import ./peer { Peer }
import ./script { Script, Step }

pub type PeerCount = u16 where it >= 2

const first_names: List<Name> = [
  "ann", "bob", "cy", "dee", "eve", "finn", "gus", "hal", "ivy", "jo",
]

// Playing the script with the same faults and seed repeats the run that it was made from. It ends
// with every peer running and in sync.
pub fn invent(peer_count: PeerCount, action_count: u32, faults: Faults, seed: Int) -> Script {
  peers = List.filled_by(peer_count, at => copy first_names.get(at) else "peer{at + 1}")
  var network = Network.new(peers, faults, seed), rng = random.stream(seed, 1)
  var steps = List<Step>(), actions_left = action_count
  while actions_left > 0 {
    step = next_step(network, peers, edit rng)
    if step is :act(..) { actions_left -= 1 }
    driver.apply(edit network, step)
    steps.push(step)
  }

  for peer in 0..peers.size {
    if network.is_stopped(peer) { steps.push(:restart(peer)) }
  }

  Script { peers, steps: steps + [:heal, :sync] }
}

// Mostly an action, if anyone can make one, and otherwise something that happens to the network.
fn next_step(network: Network, peers: [Name], edit rng: random.Rng) -> Step {
  var order = List.filled_by(peers.size, at => Size(at))
  rng.shuffle(edit order)
  if rng.chance(0.6) {
    for author in order {
      if network.is_stopped(author) { continue }
      if next_action(network.peer(author), peers, edit rng) is some((change, subject)) {
        return :act(author, change, subject)
      }
    }
  }

  if network.is_stopped(order[0]) { return :restart(order[0]) }
  match rng.below(10) {
    0 => :crash(order[0])
    1 => :split([order[..peers.size / 2].sorted()])
    2..=3 => :heal
    4..=5 => :wait(u32(rng.between(1, 10)))
    else => :sync
  }
}

fn next_action(peer: Peer, peers: [Name], edit rng: random.Rng) -> (Change, Name)? {
  subject = peers[rng.below(peers.size)]
  if subject == peer.name {
    return if rng.chance(0.3) { (try departure(peer, edit rng), subject) } else { none }
  }

  group = Group.of(peer.held.actions)
  if group.member(peer.name)?.role != :admin { return none }

  // Plain members are mostly promoted, so that there are enough administrators to disagree.
  member = group.member(subject) else return (:invite, subject)
  if member.role is :member and rng.chance(0.9) { return (:promote, subject) }
  if member.role is :admin and rng.chance(0.4) { (:demote, subject) } else { (:remove, subject) }
}

// Only a member goes, and only if they know of another administrator.
fn departure(peer: Peer, edit rng: random.Rng) -> Change? {
  members = Group.of(peer.held.actions).members()
  member = try members.first_where(other => other.name == peer.name)
  if not members.any(other => other.role is :admin and other.name != peer.name) { return none }
  if member.role is :admin and rng.chance(0.6) { :resign } else { :leave }
}
