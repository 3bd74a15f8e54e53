import server/scenarios
import ./action { Action }
import ./group { Group }
import ./transcripts { expect_report }

const names: List<Name> = ["ann", "bob", "cy", "dee"]
const calm = Faults { loss: 0, crashes: 0, max_delay: 1 }

fn counts(network: Network) -> List<Int> {
  List.filled_by(network.size(), at => network.peer(at).held.actions.size)
}

test "an action takes time to arrive, and doesn't cross a split until that heals" {
  var network = Network.new(names, calm, 1)
  network.act(0, :invite, "bob")
  expect counts(network) == [2, 1, 1, 1]
  network.tick()
  expect counts(network) == [2, 2, 2, 2]

  network.act(0, :invite, "cy")
  network.split([[0, 1]])
  network.act(2, :invite, "dee")
  network.act(2, :invite, "eve")
  network.sync()
  expect counts(network) == [3, 3, 4, 4]

  network.split([])
  network.sync()
  expect counts(network) == [5, 5, 5, 5]
}

test "a stopped peer loses what it hadn't saved, and catches up after a restart" {
  var network = Network.new(names, calm, 1)
  network.act(0, :invite, "bob")
  network.tick()
  network.stop(1)
  network.act(0, :invite, "cy")
  network.sync()
  expect counts(network) == [3, 1, 3, 3]

  network.restart(1)
  network.sync()
  expect counts(network) == [3, 3, 3, 3]
}

test "the faults really happen, and the same seed repeats them" {
  faults = Faults { loss: 50, crashes: 10, max_delay: 3 }
  totals = [7, 7, 8].map(seed => {
    var network = Network.new(names, faults, seed)
    for _ in 0..1000 { network.tick() }
    network.totals
  })

  expect totals[0] == totals[1] and totals[0] != totals[2]
  handled = totals[0].sent - totals[0].lost
  expect handled * 7 / 100 < totals[0].crashes < handled * 13 / 100
  expect totals[0].sent / 2 < totals[0].lost < totals[0].sent * 7 / 10
}

test "a lone peer needs nobody" {
  var network = Network.new(["ann"], calm, 1)
  network.act(0, :invite, "bob")
  network.tick()
  network.sync()
  expect counts(network) == [2]
}

type Who = Int where 0 <= it < 4

type Event =
  | act(Who, Change, Who)
  | tick
  | sync
  | isolate(Who)
  | halve
  | heal
  | stop(Who)
  | restart(Who)

// Sync takes longer the worse the faults are, so the extremes have a test of their own.
table Weather | faults: Faults {
  clear       | calm
  slow        | Faults { loss: 0, crashes: 0, max_delay: 12 }
  lossy       | Faults { loss: 70, crashes: 0, max_delay: 3 }
  stormy      | Faults { loss: 30, crashes: 25, max_delay: 4 }
}

// Plays the events, mends the network, and checks that every peer ends up with just the actions
// that were made, and the same members.
fn expect_convergence(events: [Event], faults: Faults, seed: Int) {
  var network = Network.new(names, faults, seed)
  var made: List<Action> = [Action.founding("ann")]
  for event in events {
    match event {
      :act(author, change, subject) => if not network.is_stopped(author) {
        network.act(author, change, names[if change.is_departure() { author } else { subject }])
        made.push_unique(network.peer(author).held.actions.last() else panic("it has just acted"))
      }
      :tick => network.tick()
      :sync => network.sync()
      :isolate(who) => network.split([[who]])
      :halve => network.split([[0, 2]])
      :heal => network.split([])
      :stop(who) => network.stop(who)
      :restart(who) => network.restart(who)
    }
  }

  network.split([])
  for at in 0..names.size { network.restart(at) }
  network.sync()

  members = Group.of(network.peer(0).held.actions).members()
  for at in 0..names.size {
    network.stop(at)  // What's left is what was saved.
    actions = network.peer(at).held.actions
    expect actions.size == made.size and made.all(action => actions.has(action))
    expect Group.of(actions).members() == members
  }
}

test "whatever fails, no action is lost, and all the peers agree" (
  events: List<Event>,
  weather: Weather,
  seed: Int,
) {
  expect_convergence(events, weather.faults, seed)
}

test "peers that act at once still agree under the worst loss, or the most crashes" {
  events: List<Event> = [
    :act(0, :invite, 1),
    :act(0, :promote, 1),
    :sync,
    :act(0, :remove, 1),
    :act(1, :remove, 0),
    :act(2, :invite, 3),
  ]

  expect_convergence(events, Faults { loss: 99, crashes: 0, max_delay: 1 }, 1)
  expect_convergence(events, Faults { loss: 0, crashes: 99, max_delay: 2 }, 1)
}

// This runs far past stet's usual limit on a test if each crash, or each exchange with nothing new
// in it, goes through the whole history. So don't raise that limit.
test "however a long history branched, later ticks, crashes and actions don't go over it again" {
  var network = Network.new(names[..3], Faults { loss: 0, crashes: 25, max_delay: 1 }, 1)
  network.split([[0]])
  for n in 0..5000 { network.act(0, :invite, "a{n}") }
  for n in 0..each(0, 1, 1000) { network.act(1, :invite, "b{n}") }
  network.split([])
  network.sync()

  for _ in 0..40000 { network.tick() }
  for n in 0..1000 {
    network.act(n % 3, :invite, "c{n}")
    network.sync()
  }

  expect network.totals.crashes > 10000
}

test "a crashed peer is shown with just what it had saved" with scenarios {
  script = """
    peers ann bob cy
    ann invites bob
    sync
    ann invites cy
    wait 1
    crash bob
    wait 1
    crash cy
    show
    restart bob
    restart cy
    sync
    """

  report = """
    View of ann, cy (crashed): 3 actions
      Members:
        administrator  ann
        member         bob
        member         cy

    View of bob (crashed): 2 actions
      Members:
        administrator  ann
        member         bob

    ---

    View of ann, bob, cy: 3 actions
      Members:
        administrator  ann
        member         bob
        member         cy

    Network: 6 ticks, 26 messages sent, 1 lost, 2 crashes

    """

  expect_report("run --loss 0 --crashes 0 --max-delay 1", script, report)
}
