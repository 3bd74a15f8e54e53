// What one node does: it keeps actions, and trades them with the others. No message is ever
// acknowledged or sent again, since a later summary makes up for whatever was lost.
import ./action { Action, Change, Id, Name }
import ./action_set { ActionSet, Checkpoint }

pub type Message =
  | summary(List<Id>)      // The sender holds these actions, and so everything before them.
  | actions(List<Action>)  // Each comes after any of its parents that are in the list.

pub type Peer {
  pub readonly name: Name,
  pub readonly held: ActionSet,
  saved: Checkpoint,  // Only this survives a crash.
  unsaved: List<Action> = [],
}
  claim @held.has_gained(@saved, @unsaved)
  claim every method { keeps_saved(old self, self) }

pub spec fn Peer.has_saved(self, action: Action) -> Bool {
  claim if result { @held.actions.has(action) }

  @saved.set.actions.has(action)
}

// Nothing that had been saved is lost.
pub spec fn keeps_saved(before: Peer, after: Peer) -> Bool {
  every action in before.saved.set.actions { after.saved.set.actions.has(action) }
}

pub fn Peer.new(name: Str, founder: Str) -> Peer {
  held = ActionSet.new(founder)
  Peer { name, saved: held.checkpoint(), held }
}

// Returns the message that announces the new action. By then it's saved, along with its past, so
// every action that anyone has heard of is safe on at least one disk.
pub fn Peer.act(edit self, change: Change, subject: Str) -> Message {
  claim result is :actions(made)
    and made.size == 1
    and @has_saved(made[0])
    and made[0].author == @name
    and made[0].verb == change
    and made[0].subject == subject
  claim result is :actions(made) and made.all(one => not (old @held.actions).has(one))
  claim every held in old @held.actions { held.verb is :found or @has_saved(held) }

  action = @held.act(@name, change, subject)
  @unsaved.push(action)
  @save()
  :actions([action])
}

// Returns the reply, if there is one.
pub fn Peer.receive(edit self, message: Message) -> Message? {
  // It forgets nothing, and makes nothing up.
  claim every action in old @held.actions { @held.actions.has(action) }
  claim every action in @held.actions {
    (old @held.actions).has(action) or (message is :actions(sent) and sent.has(action))
  }

  match message {
    :summary(ids) => {
      missing = @actions_beyond(ids)
      if missing.is_empty() { none } else { :actions(missing) }
    }
    :actions(actions) => {
      // An action that has overtaken its parents is dropped, and comes again with them.
      for action in actions {
        if @held.add(action) is :added { @unsaved.push(action) }
      }

      none
    }
  }
}

// A peer that has been apart may know none of the heads, so this also names older actions, at
// doubling distances. That keeps the reply close to what's really missing.
pub fn Peer.summary(self) -> Message {
  var ids = @held.head_ids(), distance = 2
  while distance < @held.actions.size {
    ids.push(@held.actions[@held.actions.size - distance].id)
    distance *= 2
  }

  :summary(ids)
}

// The actions here that aren't among these or before them, in order.
fn Peer.actions_beyond(self, ids: [Id]) -> List<Action> {
  var known = Set.of(ids), missing = List<Action>()
  var to_visit = Set.of(@held.head_ids()).difference(known)
  for action in reverse @held.actions {
    if to_visit.is_empty() or action.verb is :found { break }
    _ = to_visit.swap_remove(action.id)
    if known.has(action.id) {
      known.extend(action.parents)
    } else {
      to_visit.extend(action.parents)
      missing.push(action)
    }
  }

  missing.reverse()
  missing
}

pub fn Peer.save(edit self) {
  if @unsaved.is_empty() { return }
  @saved = @held.checkpoint()
  @unsaved.clear()
}

pub fn Peer.is_saved(self) -> Bool {
  claim if result {
    every action in @held.actions { action.verb is :found or @has_saved(action) }
  }

  @unsaved.is_empty()
}

pub fn Peer.crash(edit self) {
  // It loses just what it hadn't saved.
  claim every action: Action { @held.actions.has(action) == (old self).has_saved(action) }

  @held.roll_back(@saved, @unsaved)
  @unsaved.clear()
}
