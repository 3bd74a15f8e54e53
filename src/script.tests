import server/scenarios
import ./transcripts { expect_report }

const every_step = """
  # Comments and blank lines are skipped.
  peers ann bob cy

  ann invites zoë  # She needs no peer.
  bob promotes cy
  cy removes ann
  cy demotes bob
  cy resigns
  bob leaves
  wait 5
  sync
  split ann|bob cy
  heal
  crash bob
  restart bob
  show
  """

test "every kind of step is read" {
  expect parse(every_step) == Script {
    peers: ["ann", "bob", "cy"],
    steps: [
      :act(0, :invite, "zoë"),
      :act(1, :promote, "cy"),
      :act(2, :remove, "ann"),
      :act(2, :demote, "bob"),
      :act(2, :resign, "cy"),
      :act(1, :leave, "bob"),
      :wait(5),
      :sync,
      :split([[0], [1, 2]]),
      :heal,
      :crash(1),
      :restart(1),
      :show,
    ],
  }
}

expect parse(parse(every_step).text()) == parse(every_step)

test "a file from Windows is read" {
  expect parse("\u{feff}peers ann\r\nsync\r\n") == Script { peers: ["ann"], steps: [:sync] }
}

test "a peer may have the name of a step" {
  expect parse("peers split\nsplit invites sync").steps == [:act(0, :invite, "sync")]
  expect parse("peers crash\ncrash leaves").steps == [:act(0, :leave, "crash")]
}

test "a peer may have the name of a verb" {
  expect parse("peers leaves demotes\ncrash leaves\nrestart leaves\nsplit leaves").steps
    == [:crash(0), :restart(0), :split([[0]])]
  expect parse("peers leaves demotes\nsplit demotes leaves\nleaves leaves").steps
    == [:split([[1, 0]]), :act(0, :leave, "leaves")]
}

// The step that one line is read as, or else the mistake in it.
fn reading(peers: Str, line: Str) -> Text {
  script = parse("peers {peers}\n{line}") catch e { return e.message }
  match script.steps[0] {
    :act(author, change, _) => "{change.name} by {script.peers[author]}"
    :split(_) => "split"
    :crash(peer) => "crash of {script.peers[peer]}"
    else => "another step"
  }
}

test reading {
  "crash", "crash leaves"                  => "leave by crash"
  "crash leaves", "crash leaves"           => "crash of leaves"
  "crash resigns", "crash resigns"         => "crash of resigns"
  "ann", "crash leaves"                    => "crash isn't one of the peers"
  "restart", "restart resigns"             => "resign by restart"
  "restart resigns", "restart resigns"     => "resigns hasn't crashed"
  "split", "split leaves"                  => "leave by split"
  "split leaves", "split leaves"           => "split"
  "split ann", "split demotes ann"         => "demote by split"
  "split demotes ann", "split demotes ann" => "split"
  "split demotes", "split demotes zed"     => "zed isn't one of the peers"
  "split removes ann", "split removes ann" => "remove by split"
  "invites ann", "split invites ann"       => "split isn't one of the peers"
  "crash demotes", "crash demotes ann"     => "demote by crash"
  "wait leaves", "wait leaves"             => "leave by wait"
}

fn mistake(text: Str) -> Text {
  _ = parse(text) catch e { return "{e.line}: {e.message}" }
  "none"
}

test mistake {
  ""                                      => "1: {no_peers}"
  "\npeers"                               => "2: {no_peers}"
  "ann invites bob"                       => "1: {no_peers}"
  "peers ann ann"                         => "1: ann is listed twice"
  "peers ann\nbob invites cy"             => "2: bob isn't one of the peers"
  "peers ann\nann invites \u{1b}[2J"      => "2: a name can't have a | or a control character"
  "peers ann\ncrash ann\nann invites bob" => "3: ann has crashed, and can't act until a restart"
  "peers ann\ncrash ann\nann leaves"      => "3: ann has crashed, and can't act until a restart"
  "peers ann\nbob resigns"                => "2: bob isn't one of the peers"
  "peers ann\nrestart ann"                => "2: ann hasn't crashed"
  "peers ann\nwait -1"                    => "2: expected from 0 to 4,294,967,295 ticks"
  "peers ann\nwait 4294967296"            => "2: expected from 0 to 4,294,967,295 ticks"
  "peers ann bob\nsplit ann | ann"        => "2: ann is listed twice"
  "peers ann bob\nsplit ann |"            => "2: each side of a split needs a peer"
}

expect mistake("peers ann\nann founds bob").starts_with("2: expected A invites B")
expect mistake("peers ann\nann leaves bob").starts_with("2: expected A invites B")
expect mistake("peers ann\nann demotes").starts_with("2: expected A invites B")

table Piece | text: Str {
  letter    | "b"
  accent    | "ë"
  hash      | "#"
  space     | " "
  tab       | "\t"
  bar       | "|"
  no_break  | "\u{a0}"
  form_feed | "\u{c}"
}

// A line's words are set apart by spaces and tabs, and a comment is a run of whole words.
test "no word is ever cut short" (pieces: List<Piece>) {
  start = each("", "peers ann", "ann removes b", "ann removes ", "split ann|b", "wait 1", "sync")
  line = start + pieces.first_items(6).map(piece => piece.text).join("")
  words = line.split_in(ascii_set(" \t")).list()
  kept = words[..words.find_where(word => word.starts_with("#")) else words.size].join(" ")
  (before, number) = if start == "peers ann" { ("", 1) } else { ("peers ann b\n", 2) }
  if kept.contains("#") {
    expect mistake(before + line).starts_with("{number}: a # ")
  } else {
    expect mistake(before + line) == mistake(before + kept)
    if mistake(before + line) == "none" { expect parse(before + line) == parse(before + kept) }
  }
}

test "a comment may follow a space or a tab, and have a # of its own" with scenarios {
  script = "#a club\npeers ann bob # ann is member#1\n  # bob#2 isn't here\n"
    + "ann invites bob\t#2\nann invites cy #3\nsync\n"

  report = """
    View of ann, bob: 3 actions
      Members:
        administrator  ann
        member         bob
        member         cy

    Network: 11 ticks, 9 messages sent, 2 lost, 0 crashes

    """

  expect_report("run", script, report)
}

test "peers that are named like steps and verbs can act, crash and be split" with scenarios {
  script = """
    peers crash leaves demotes
    crash invites leaves
    crash promotes leaves
    crash invites demotes
    sync
    crash leaves
    restart leaves
    split demotes leaves
    leaves demotes crash
    heal
    sync
    demotes leaves
    sync
    """

  report = """
    View of crash, leaves, demotes: 6 actions
      History:
        [b2652d0f] crash founds the group
        [934f74a2] crash invites leaves, after b2652d0f
        [8ebf31d8] crash promotes leaves, after 934f74a2
        [fe856dfc] crash invites demotes, after 8ebf31d8
        [057e2fa5] leaves demotes crash, after fe856dfc
        [0eb471a5] demotes leaves, after 057e2fa5
      Members:
        administrator  leaves
        member         crash

    Network: 46 ticks, 34 messages sent, 8 lost, 3 crashes

    """

  expect_report("run --history", script, report)
}
