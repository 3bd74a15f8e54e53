// Plays a script on a simulated network.
import ./network { Faults, Network }
import ./report
import ./script { Script, Step }

// Returns a report for each `show`, and one for the end.
pub fn play(script: Script, faults: Faults, seed: Int, lists_history: Bool) -> Text {
  var network = Network.new(script.peers, faults, seed), text = ""
  for step in script.steps {
    apply(edit network, step)
    if step is :show { text += report.views(network, lists_history) + "---\n\n" }
  }

  text + report.views(network, lists_history) + report.totals(network)
}

pub fn apply(edit network: Network, step: Step) {
  match step {
    :act(author, change, subject) => network.act(author, change, subject)
    :wait(ticks) => for _ in 0..ticks { network.tick() }
    :sync => network.sync()
    :split(sides) => network.split(sides)
    :heal => network.split([])
    :crash(peer) => network.stop(peer)
    :restart(peer) => network.restart(peer)
    :show => {}
  }
}
