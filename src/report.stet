// Words a group's members, and why each discarded action doesn't count.
import ./action { Id, short_id }
import ./action_set { ids_differ, same_heads_mean_the_same_actions }
import ./group { Group }
import ./history { History }
import ./network { Network }
import ./strangers
import ./verdict { Lack, Reason }

// Peers that hold the same actions share one section.
pub fn views(network: Network, lists_history: Bool) -> Text {
  var text = ""
  for _, peers in holders(network) {
    group = Group.of(network.peer(peers[0]).held.actions)
    names = peers.map(
      at => network.peer(at).name + if network.is_stopped(at) { " (crashed)" } else { "" }
    )
    text += "View of {names.join(", ")}: {group.history.size().with_noun("action", "actions")}\n"
    if lists_history { text += history_section(group.history) }
    text += members_section(group) + discarded_section(group) + "\n"
  }

  text
}

// The peers, grouped by their heads. Each is in a group, and holds the actions that are shown for
// it.
fn holders(network: Network) -> Map<List<Id>, List<Size>> {
  claim every at in 0..network.size() {
    result.get(network.peer(at).held.head_ids()) is some(peers) and peers.has(at)
  }

  claim every _, peers in result {
    every a in peers {
      every b in peers { hold_the_same(network, a, b) }
    }
  }

  var groups = Map<List<Id>, List<Size>>()
  for at in 0..network.size() {
    invariant every done in 0..at {
      groups.get(network.peer(done).held.head_ids()) is some(peers) and peers.has(done)
    }

    invariant every heads, peers in groups {
      every peer in peers {
        peer < network.size() and network.peer(peer).held.head_ids() == heads
      }
    }

    groups.get_or_insert(network.peer(at).held.head_ids(), []).push(at)
  }

  prove every a in 0..network.size() {
    every b in 0..network.size() {
      if network.peer(a).held.head_ids() == network.peer(b).held.head_ids() {
        hold_the_same(network, a, b)
      }
    }
  } by {
    if ids_differ(network.peer(a).held.actions, network.peer(b).held.actions) {
      same_heads_mean_the_same_actions(network.peer(a).held, network.peer(b).held)
    }
  }

  groups
}

spec fn hold_the_same(network: Network, a: Size, b: Size) -> Bool {
  if a >= network.size() or b >= network.size() { return false }
  (first, second) = (network.peer(a).held.actions, network.peer(b).held.actions)
  not ids_differ(first, second) or first == second
}

pub fn totals(network: Network) -> Text {
  totals = network.totals
  "Network: {totals.ticks.with_noun("tick", "ticks")}, {totals.sent.with_noun("message", "messages")} sent, "
    + "{totals.lost.with_commas()} lost, {totals.crashes.with_noun("crash", "crashes")}\n"
}

fn history_section(history: History) -> Text {
  var text = "  History:\n"
  for at, action in history.actions {
    text += "    {label(history, at)}"
    if at > 0 {
      text += ", after {action.parents.map(id => short_id(id)).join(" ")}"
    }

    text += "\n"
  }

  text
}

fn members_section(group: Group) -> Text {
  var text = "  Members:\n"
  for member in group.members() {
    text += "    {member.role.title.pad_end(13)}  {member.name}\n"
  }

  text
}

fn discarded_section(group: Group) -> Text {
  var text = ""
  for at in 0..group.history.size() {
    reason = group.reason(at) else continue
    text += "    {label(group.history, at)}\n      {explain(group, at, reason)}\n"
  }

  if text.is_empty() { text } else { "  Discarded:\n" + text }
}

fn label(history: History, at: Size) -> Text {
  action = history.actions[at]
  "[{short_id(action.id)}] {action.sentence()}"
}

fn explain(group: Group, at: Size, reason: Reason) -> Text {
  history = group.history
  action = history.actions[at]
  match reason {
    :self_ousting => "nobody can {action.verb.name} themselves"
    :stranger => "nobody had invited {action.subject} in what its author had seen"
    :author_not_admin(lack) => explain_lack(group, at, action.author, "an administrator", lack)
    :subject_not_member(lack) => explain_lack(group, at, action.subject, "a member", lack)
    :concurrent_ending(ending) => {
      cause = history.actions[ending]
      "{cause.subject} was {cause.verb.ongoing} at the same time: {label(history, ending)}"
    }
    :outranked(oustings) => {
      others = list_some(history, strangers.worth_naming(history, at, oustings))
      "{action.subject} is the most senior in a circle of removals with {others}"
    }
    :no_administrator => "the group would have had no administrator"
    :set_aside => panic("a Group claims to have no such reason")
  }
}

fn explain_lack(group: Group, at: Size, person: Str, role: Str, lack: Lack) -> Text {
  match lack {
    :never_granted => "{person} wasn't {role} in what its author had seen"
    :discarded_grant(grant) => "it depends on a discarded action: {label(group.history, grant)}"
    :ended => "{person} was no longer {role}: {label(group.history, group.last_ending(at))}"
  }
}

// A circle can have thousands of oustings, and the whole list would be repeated for each that lost.
fn list_some(history: History, actions: [Size]) -> Text {
  listed = actions.first_items(4).map(at => label(history, at))
  rest = actions.size - listed.size
  listed.join(", ") + if rest > 0 { " and {rest.with_commas()} more" } else { "" }
}
