// A simulated network of peers, with delays, losses, splits and crashes. Time passes in ticks, and
// all chance comes from one seed, so a run can be repeated exactly.
import random
import ./action { Action, Change, Id, Name }
import ./action_set { ids_differ, same_heads_mean_the_same_actions }
import ./peer { Message, Peer, keeps_saved }

// At 100, the peers would never get in sync.
pub type Percent = Int where 0 <= it <= 99
pub type Delay = u32 where it >= 1

pub data Faults {
  loss: Percent,     // The chance that a message is lost.
  crashes: Percent,  // The chance that a peer crashes as it handles a message.
  max_delay: Delay,  // The most ticks that a message takes, or that a crashed peer is down.
}

pub data Totals { ticks: Int = 0, sent: Int = 0, lost: Int = 0, crashes: Int = 0 }

type State =
  | running
  | rebooting(Int)  // until this tick, after a crash by chance
  | stopped         // until `restart`

type Node { peer: Peer, state: State = :running, side: Int = 0 }
type Envelope { from: Size, to: Size, message: Message }

// A peer is known by its position in the list of names.
pub type Network {
  nodes: List<Node>,
  faults: Faults,
  rng: random.Rng,
  arrivals: Map<Int, List<Envelope>> = Map(),  // By the tick in which they arrive.
  pub readonly totals: Totals = Totals {},
}
  claim every method { keep_saved(old @nodes, @nodes) }

// No peer has lost an action that it had saved.
spec fn keep_saved(before: [Node], after: [Node]) -> Bool {
  before.size == after.size and every at, node in before { keeps_saved(node.peer, after[at].peer) }
}

// The first peer has founded the group.
pub fn Network.new(names: [Name], faults: Faults, seed: Int) -> Network {
  require not names.is_empty()

  nodes = names.map(name => Node { peer: Peer.new(name, names[0]) })
  Network { nodes, faults, rng: random.stream(seed, 0) }
}

pub fn Network.size(self) -> Size { @nodes.size }

pub fn Network.peer(self, at: Size) -> read Peer { @nodes[at].peer }

pub fn Network.is_stopped(self, at: Size) -> Bool { @nodes[at].state is :stopped }

// Someone who acts while their peer is rebooting is taken to have started it by hand.
pub fn Network.act(edit self, author: Size, change: Change, subject: Str) {
  require not @is_stopped(author)
  claim any action: Action {
    @peer(author).has_saved(action)
      and action.verb == change
      and action.subject == subject
      and not (old self).peer(author).held.actions.has(action)
  }

  @nodes[author].state = :running
  announcement = @nodes[author].peer.act(change, subject)
  for to in 0..@size() {
    if to != author { @send(author, to, announcement) }
  }
}

// Cuts each of these sides off from the others. The peers that aren't listed are one more side, so
// an empty list heals the network.
pub fn Network.split(edit self, sides: [List<Size>]) {
  for edit node in @nodes { node.side = 0 }
  for number, side in sides {
    for at in side { @nodes[at].side = number + 1 }
  }
}

pub fn Network.stop(edit self, at: Size) { @crash(at, :stopped) }

pub fn Network.restart(edit self, at: Size) { @nodes[at].state = :running }

// Runs until the peers on each side, apart from stopped ones, have saved the same actions.
pub fn Network.sync(edit self) {
  claim have_caught_up(@nodes)

  while not @is_in_sync() { @tick() }
  prove every a in @nodes {
    every b in @nodes {
      if can_talk(a, b) and ids_differ(a.peer.held.actions, b.peer.held.actions) {
        a.peer.held.actions == b.peer.held.actions
      }
    }
  } by {
    same_heads_mean_the_same_actions(a.peer.held, b.peer.held)
  }
}

spec fn can_talk(a: Node, b: Node) -> Bool {
  a.state is not :stopped and b.state is not :stopped and a.side == b.side
}

spec fn have_caught_up(nodes: [Node]) -> Bool {
  every a in nodes {
    every b in nodes {
      if can_talk(a, b) and ids_differ(a.peer.held.actions, b.peer.held.actions) {
        a.peer.is_saved() and a.peer.held.actions == b.peer.held.actions
      }
    }
  }
}

fn Network.is_in_sync(self) -> Bool {
  claim result == every a in @nodes {
    every b in @nodes {
      if can_talk(a, b) {
        a.peer.is_saved() and a.peer.held.head_ids() == b.peer.held.head_ids()
      }
    }
  }

  var heads_by_side = Map<Int, List<Id>>()
  for at, node in @nodes {
    invariant every done in @nodes[..at] {
      if done.state is not :stopped {
        done.peer.is_saved() and heads_by_side.get(done.side) == done.peer.held.head_ids()
      }
    }

    invariant every side, heads in heads_by_side {
      any done in @nodes[..at] {
        done.state is not :stopped and done.side == side and done.peer.held.head_ids() == heads
      }
    }

    if node.state is :stopped { continue }
    heads = node.peer.held.head_ids()
    if not node.peer.is_saved() or heads_by_side.get_or_insert(node.side, heads) != heads {
      return false
    }
  }

  true
}

// Messages are delivered last, so what they bring isn't saved until the next tick.
pub fn Network.tick(edit self) {
  @totals.ticks += 1
  for at in 0..@size() {
    match @nodes[at].state {
      :running => @run_node(at)
      :rebooting(until) => if @totals.ticks >= until { @restart(at) }
      :stopped => {}
    }
  }

  for envelope in @arrivals.swap_remove(@totals.ticks) else [] { @deliver(envelope) }
}

fn Network.run_node(edit self, at: Size) {
  @nodes[at].peer.save()

  // A peer sends about one summary in the time that a message can take, so they don't pile up.
  if @size() > 1 and @rng.below(@faults.max_delay) == 0 {
    other = (at + @rng.between(1, @size() - 1)) % @size()
    @send(at, other, @nodes[at].peer.summary())
  }
}

fn Network.crash(edit self, at: Size, state: State) {
  @nodes[at].peer.crash()
  @nodes[at].state = state
  @totals.crashes += 1
}

fn Network.send(edit self, from: Size, to: Size, take message: Message) {
  @totals.sent += 1
  if @happens(@faults.loss) or not @are_linked(from, to) {
    @totals.lost += 1
    return
  }

  arrival = @tick_after_delay()
  @arrivals.get_or_insert(arrival, []).push(Envelope { from, to, message })
}

fn Network.deliver(edit self, envelope: Envelope) {
  if @nodes[envelope.to].state is not :running or not @are_linked(envelope.from, envelope.to) {
    @totals.lost += 1
    return
  }

  reply = @nodes[envelope.to].peer.receive(envelope.message)
  if @happens(@faults.crashes) {
    @crash(envelope.to, :rebooting(@tick_after_delay()))
  } else if reply is some(message) {
    @send(envelope.to, envelope.from, message)
  }
}

fn Network.are_linked(self, a: Size, b: Size) -> Bool { @nodes[a].side == @nodes[b].side }

fn Network.happens(edit self, chance: Percent) -> Bool { @rng.below(100) < chance }

fn Network.tick_after_delay(edit self) -> Int { @totals.ticks + @rng.between(1, @faults.max_delay) }
