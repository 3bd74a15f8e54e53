import sim
import ./stories { Story }

// One exchange, in which `asker` catches up with `other`. Returns how many actions were sent.
fn catch_up(edit asker: Peer, edit other: Peer) -> Int {
  reply = other.receive(asker.summary()) else return 0
  expect asker.receive(reply) is none
  :actions(actions) = reply else panic("a summary is answered with actions")
  actions.size
}

test "a crash loses what was only heard, but not what was saved or done" {
  var ann = Peer.new("ann", "ann"), bob = Peer.new("bob", "ann")
  invitation = ann.act(:invite, "bob")
  ann.crash()
  expect ann.held.actions.size == 2

  _ = bob.receive(invitation)
  expect bob.held.actions.size == 2 and not bob.is_saved()
  bob.crash()
  expect bob.held.actions.size == 1

  _ = bob.receive(invitation)
  bob.save()
  bob.crash()
  expect bob.held.actions == ann.held.actions
}

test "acting saves the actions that the author had only heard" {
  var ann = Peer.new("ann", "ann"), bob = Peer.new("bob", "ann")
  _ = bob.receive(ann.act(:invite, "bob"))
  _ = bob.act(:invite, "cy")
  bob.crash()
  expect bob.held.actions.size == 3
}

test "an action that arrives before its parent comes again in the next exchange" {
  var ann = Peer.new("ann", "ann"), bob = Peer.new("bob", "ann")
  first = ann.act(:invite, "bob")
  _ = bob.receive(ann.act(:promote, "bob"))
  _ = bob.receive(first)
  expect catch_up(edit bob, edit ann) == 1
  expect bob.held.actions == ann.held.actions
  expect catch_up(edit bob, edit ann) == 0
}

test "peers that have been apart don't send their whole history" {
  var ann = Peer.new("ann", "ann"), bob = Peer.new("bob", "ann")
  for n in 0..200 { _ = bob.receive(ann.act(:invite, "guest{n}")) }
  for n in 0..5 {
    _ = ann.act(:invite, "a{n}")
    _ = bob.act(:invite, "b{n}")
  }

  expect 5 <= catch_up(edit bob, edit ann) <= 10
  expect catch_up(edit ann, edit bob) == 5
  expect bob.held.actions == ann.held.actions
}

// A peer that missed one of these actions, and so has none that came after it either.
fn peer_without(actions: [Action], missed: Int) -> Peer {
  var peer = Peer.new("bob", "ann")
  _ = peer.receive(:actions(actions[..missed] + actions[missed + 1..]))
  peer
}

test "one exchange brings all that the other peer holds" (seed: Int) {
  actions = Story.random(seed, 30).actions()
  var asker = peer_without(actions, Sim.below(actions.size))
  var other = peer_without(actions, Sim.below(actions.size))
  expected = actions.filter(one => asker.held.actions.has(one) or other.held.actions.has(one))
  _ = catch_up(edit asker, edit other)
  expect asker.held.actions == expected
}

type Deed = hear(u8) | act | save | crash

// What a peer holds, what it tells others, and which actions its next one would name.
fn outlook(take peer: Peer) -> (List<Action>, Message, Message) {
  (copy peer.held.actions, peer.summary(), peer.act(:invite, "zed"))
}

test "after any crash, a peer is like a new one that has heard just what was saved" (
  deeds: List<Deed>,
  seed: Int,
) {
  news = Story.random(seed, 12).actions()
  var peer = Peer.new("zoe", "ann"), saved = List<Action>()
  for deed in deeds + [:crash] {
    match deed {
      :hear(count) => _ = peer.receive(:actions(news[..count % (news.size + 1)]))
      :act => _ = peer.act(:invite, "guest")
      :save => peer.save()
      :crash => {
        peer.crash()
        var fresh = Peer.new("zoe", "ann")
        _ = fresh.receive(:actions(saved))
        expect peer.is_saved() and outlook(peer) == outlook(fresh)
      }
    }

    if deed is :act | :save { saved = peer.held.actions }
  }
}
