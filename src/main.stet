// The command, which is the only code that reads or prints anything.
import cli
import io
import system
import ./driver
import ./network { Delay, Faults, Percent }
import ./quarrel
import ./script

// Simulates a group with no server, and prints its members and why any action was discarded.
data Options {
  command: Command,
  seed: Int = 1,         // the same seed repeats a run
  loss: Percent = 20,    // the chance that a message is lost
  crashes: Percent = 5,  // the chance that a peer crashes as it handles a message
  max_delay: Delay = 5,  // the most ticks that a message or a reboot takes
  history: Bool,         // also list every action, with the ones that it names
}

type Command =
  | run(file: cli.File?)   // play a script, from a file or standard input
  | random(RandomOptions)  // make up a script, and play it

data RandomOptions {
  peers: quarrel.PeerCount = 5,  // how many peers there are
  actions: u32 = 30,             // how many actions they make
  script: Bool,                  // print the script, and don't play it
}

RandomOptions is cli.Cli

Options is cli.Cli {
  command as "COMMAND",
  loss as "--loss PERCENT",
  crashes as "--crashes PERCENT",
  max_delay as "--max-delay TICKS"
}

type Failure = bad_script(script.Mistake) | read_failed(Text) | write_failed(Text)

fn read_script(file: cli.File?) -> script.Script {
  bytes = io.reader_or_stdin(file?.path()).read_all() catch e { fail Failure.read_failed("{e}") }
  text = bytes.utf8() else fail Failure.read_failed("the script isn't UTF-8")
  script.parse(text) catch mistake { fail Failure.bad_script(mistake) }
}

fn run(options: Options) {
  faults = Faults { loss: options.loss, crashes: options.crashes, max_delay: options.max_delay }
  output = match options.command {
    :run(file) => driver.play(read_script(file), faults, options.seed, options.history)
    :random(wanted) => {
      made = quarrel.invent(wanted.peers, wanted.actions, faults, options.seed)
      if wanted.script {
        made.text()
      } else {
        driver.play(made, faults, options.seed, options.history)
      }
    }
  }

  io.with_stdout(add => add(output)) catch e {
    fail Failure.write_failed("the output is incomplete: {e.text()}")
  }
}

// Prints the message on standard error, with any control characters escaped, and returns the code.
fn report_error(exit_code: u8, message: Str) -> u8 {
  io.report(exit_code, "membership: {system.unquoted_line(message)}")
}

fn main() -> u8 {
  options = cli.read<Options>("membership") catch e { return cli.report(e) }
  run(options) catch failure {
    return match failure {
      :bad_script(mistake) => report_error(1, "line {mistake.line}: {mistake.message}")
      :read_failed(message) => report_error(2, message)
      :write_failed(message) => report_error(3, message)
    }
  }

  0
}
