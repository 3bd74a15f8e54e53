// A script says who the peers are, and what happens to them, with one step on each line.
import ./action { Change, Name, Verb, phrase }

// A peer is known by its position in `peers`. The first has founded the group.
pub data Script { peers: List<Name>, steps: List<Step> }

pub type Step =
  | act(author: Size, Change, subject: Name)
  | wait(ticks: u32)
  | sync
  | split(sides: List<List<Size>>)
  | heal
  | crash(Size)
  | restart(Size)
  | show

pub fn Script.text(self) -> Text {
  "peers {@peers.join(" ")}\n" + @steps.map(step => @line(step) + "\n").join("")
}

fn Script.line(self, step: Step) -> Text {
  match step {
    :act(author, change, subject) => phrase(@peers[author], change, subject)
    :wait(ticks) => "wait {ticks}"
    :sync => "sync"
    :split(sides) => "split " + sides.map(side => side.map(at => @peers[at]).join(" ")).join(" | ")
    :heal => "heal"
    :crash(peer) => "crash {@peers[peer]}"
    :restart(peer) => "restart {@peers[peer]}"
    :show => "show"
  }
}

pub data Mistake { line: Int, message: Text }

type Problem { message: Text }

type Parser { peers: Map<Name, Size>, crashed: Set<Size> = Set() }

const no_peers = "a script begins by naming its peers, as in \"peers ann bob\""

pub fn parse(text: Str) -> Script {
  var parser: Parser? = none, steps = List<Step>()
  for index, line in text.trim_prefix("\u{feff}").lines() {
    {
      spaced = without_comment(line).replace("|", " | ")
      words = spaced.words().list()
      if words.is_empty() { continue }
      if edit parser is some(started) {
        steps.push(started.step(words))
      } else {
        parser = Parser.new(words)
      }
    } catch problem {
      fail Mistake { line: index + 1, message: problem.message }
    }
  }

  started = parser else fail Mistake { line: 1, message: no_peers }
  Script { peers: started.peers.keys(), steps }
}

fn without_comment(line: Str) -> Str {
  (before, comment) = line.cut('#')
  if comment is not none and before.bytes.last() is some(byte) and byte is not ' ' | '\t' {
    fail Problem {
      message: "a # only begins a comment at the start of a line, or after a space or tab",
    }
  }

  before
}

fn Parser.new(words: [Str]) -> Parser {
  ["peers", _, ..] = words else fail Problem { message: no_peers }
  var peers = Map<Name, Size>()
  for at, word in words[1..] {
    if peers.put(name(word), at) is not none { fail Problem { message: "{word} is listed twice" } }
  }

  Parser { peers }
}

fn Parser.step(edit self, words: [Str]) -> Step {
  if change_in(words) is some(change) and not @is_network_step_instead(words) {
    author = words[0]
    peer = @peer(author)
    if @crashed.has(peer) {
      fail Problem { message: "{author} has crashed, and can't act until a restart" }
    }

    return :act(peer, change, name(if change.is_departure() { author } else { words[2] }))
  }

  match words {
    ["wait", number] => :wait(tick_count(number)
      else fail Problem { message: "expected from 0 to 4,294,967,295 ticks" })
    ["sync"] => :sync
    ["split", _, ..] => :split(@sides(words[1..]))
    ["heal"] => :heal
    ["crash", word] => {
      peer = @peer(word)
      @crashed.add(peer)
      :crash(peer)
    }
    ["restart", word] => {
      peer = @peer(word)
      if not @crashed.swap_remove(peer) { fail Problem { message: "{word} hasn't crashed" } }
      :restart(peer)
    }
    ["show"] => :show
    else => fail Problem {
      message: "expected A invites B, A promotes B, A removes B, A demotes B, A resigns, A leaves, wait N, sync, split A | B, heal, crash A, restart A or show",
    }
  }
}

// A line has the shape of an action if it's "A VERB B", or for a departure, "A VERB".
fn change_in(words: [Str]) -> Change? {
  change = try change_named(try words.get(1))
  word_count = if change.is_departure() { 2 } else { 3 }
  if words.size == word_count { change } else { none }
}

// Whether a line that has the shape of an action is a step of the network instead. That's only so
// for these lines, and only if their second word is a peer. So "crash leaves" crashes the peer
// named "leaves" if there is one, and otherwise says that the peer named "crash" leaves. Any other
// line of that shape is an action, even "split invites bob" when "invites" is a peer.
fn Parser.is_network_step_instead(self, words: [Str]) -> Bool {
  words is ["crash" | "restart" | "split", "resigns" | "leaves"] | ["split", "demotes", _]
    and @peers.has(words[1])
}

fn Parser.sides(self, words: [Str]) -> List<List<Size>> {
  var listed = Set<Size>(), sides = List<List<Size>>()
  for names in words.split_where(word => word == "|") {
    if names.is_empty() {
      fail Problem { message: "each side of a split needs a peer" }
    }

    side = names.map(word => @peer(word))
    for at, peer in side {
      if not listed.add(peer) { fail Problem { message: "{names[at]} is listed twice" } }
    }

    sides.push(side)
  }

  sides
}

fn Parser.peer(self, word: Str) -> Size {
  @peers.get(word) else fail Problem { message: "{word} isn't one of the peers" }
}

fn change_named(word: Str) -> Change? {
  Change.of(try Verb.all.first_where(verb => verb.word == word))
}

fn tick_count(word: Str) -> u32? { u32.of(try word.to_u64()) }

// Names are printed, so they mustn't be able to redraw the terminal.
fn name(word: Str) -> Name {
  if word == "|" or word.chars.any(char => char.is_unsafe_to_print()) {
    fail Problem { message: "a name can't have a | or a control character" }
  }

  word
}
