// Makes up a script in which administrators fall out. Each only does what their own peer's view
// allows, so whatever gets discarded is down to the network.
import random
import ./action { Change, Id, Name }
import ./driver
import ./group { Group, Member }
import ./network { Faults, Network }
import ./peer { Peer }
import ./script { Script, Step }

pub type PeerCount = u16 where it >= 2

// The members in each view that has been judged, by its heads.
type Rosters = Map<List<Id>, List<Member>>

const first_names: List<Name> = [
  "ann", "bob", "cy", "dee", "eve", "finn", "gus", "hal", "ivy", "jo",
]

// Playing the script with the same faults and seed repeats the run that it was made from. It ends
// with every peer running and in sync.
pub fn invent(peer_count: PeerCount, action_count: u32, faults: Faults, seed: Int) -> Script {
  peers = List.filled_by(peer_count, at => copy first_names.get(at) else "peer{at + 1}")
  var network = Network.new(peers, faults, seed), rng = random.stream(seed, 1)
  var steps = List<Step>(), actions_left = action_count, known = Rosters()
  while actions_left > 0 {
    step = next_step(network, peers, edit known, edit rng)
    if step is :act(..) { actions_left -= 1 }
    driver.apply(edit network, step)
    steps.push(step)
  }

  for peer in 0..peers.size {
    if network.is_stopped(peer) { steps.push(:restart(peer)) }
  }

  Script { peers, steps: steps + [:heal, :sync] }
}

// Mostly an action, if anyone can make one, and otherwise something that happens to the network.
fn next_step(network: Network, peers: [Name], edit known: Rosters, edit rng: random.Rng) -> Step {
  var order = List.filled_by(peers.size, at => Size(at))
  rng.shuffle(edit order)
  if rng.chance(0.6) {
    for author in order {
      if network.is_stopped(author) { continue }
      if next_action(network.peer(author), peers, edit known, edit rng) is some((change, subject)) {
        return :act(author, change, subject)
      }
    }
  }

  if network.is_stopped(order[0]) { return :restart(order[0]) }
  match rng.below(10) {
    0 => :crash(order[0])
    1 => :split([order[..peers.size / 2].sorted()])
    2..=3 => :heal
    4..=5 => :wait(u32(rng.between(1, 10)))
    else => :sync
  }
}

fn next_action(
  peer: Peer,
  peers: [Name],
  edit known: Rosters,
  edit rng: random.Rng,
) -> (Change, Name)? {
  subject = peers[rng.below(peers.size)]
  if subject == peer.name and not rng.chance(0.3) { return none }
  members =
    known.get_or_insert_by(peer.held.head_ids(), () => Group.of(peer.held.actions).members())
  author = try members.first_where(member => member.name == peer.name)
  if subject == peer.name { return (try departure(author, members, edit rng), subject) }
  if author.role is not :admin { return none }

  // Plain members are mostly promoted, so that there are enough administrators to disagree.
  member = members.first_where(other => other.name == subject) else return (:invite, subject)
  if member.role is :member and rng.chance(0.9) { return (:promote, subject) }
  if member.role is :admin and rng.chance(0.4) { (:demote, subject) } else { (:remove, subject) }
}

// A member only goes if they know of another administrator.
fn departure(author: Member, members: [Member], edit rng: random.Rng) -> Change? {
  if not members.any(other => other.role is :admin and other.name != author.name) { return none }
  if author.role is :admin and rng.chance(0.6) { :resign } else { :leave }
}
