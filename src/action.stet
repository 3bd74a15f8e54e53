// What one person did to the group, and which earlier actions they had seen.
import codec
import sha256

pub type Name = Text

// The hash of everything in an action, so peers that agree on an id agree on its whole past.
pub type Id = [u8; 32]

// `ongoing` is said of the subject, as in "bob was being removed".
pub table Verb | word: Str  | ongoing: Str {
  found        | "founds"   | "founding the group"
  invite       | "invites"  | "being invited"
  promote      | "promotes" | "being promoted"
  remove       | "removes"  | "being removed"
  demote       | "demotes"  | "being demoted"
  resign       | "resigns"  | "resigning"
  leave        | "leaves"   | "leaving"
}

pub fn Verb.is_departure(self) -> Bool { self is :resign | :leave }

// What a person may do once the group exists.
pub type Change = Verb where it is not :found

pub type Action {
  pub readonly id: Id,
  pub readonly author: Name,
  pub readonly verb: Verb,
  pub readonly subject: Name,      // Whom it's done to. For a founding or a departure, its author.
  pub readonly parents: List<Id>,  // The latest actions that the author had seen.
  pub readonly depth: Size,        // The length of the longest chain of actions before this one.
}
  claim (@verb is :found) == (@depth == 0) and (@verb is :found) == @parents.is_empty()
  claim if @verb is :resign | :leave { @subject == @author }

pub fn Action.founding(founder: Str) -> Action { hashed(founder, :found, founder, [], 0) }

pub fn Action.new(author: Str, change: Change, subject: Str, parents: [Action]) -> Action {
  claim result.author == author and result.verb == change and result.subject == subject
  claim every id: Id {
    result.parents.has(id) == parents.any(parent => parent.id == id)
  }

  deepest = parents.map(parent => parent.depth).max() else panic("only a founding has no parents")
  var ids = parents.map(parent => parent.id).sorted()
  ids.dedup()
  hashed(author, change, subject, ids, deepest + 1)
}

fn hashed(author: Str, verb: Verb, subject: Str, take parents: List<Id>, depth: Size) -> Action {
  require (verb is :found) == (depth == 0) and (verb is :found) == parents.is_empty()
  require not verb.is_departure() or subject == author

  // The sizes keep one field from running into the next.
  var hash = sha256.Sha256.new()
  hash.add("{verb.name} {author.size}:{author} {subject.size}:{subject}")
  for parent in parents { hash.add(parent) }
  Action { id: hash.digest(), author, verb, subject, parents, depth }
}

// The order that all peers agree on. An action comes after everything that its author had seen.
pub fn Action.precedes(self, other: Action) -> Bool { (@depth, @id) < (other.depth, other.id) }

pub fn short_id(id: Id) -> Text { codec.hex(id[..4]) }

pub fn Action.sentence(self) -> Text {
  if @verb is :found { "{@author} founds the group" } else { phrase(@author, @verb, @subject) }
}

// How a change is written, in scripts and in reports.
pub fn phrase(author: Str, change: Change, subject: Str) -> Text {
  if change.is_departure() { "{author} {change.word}" } else { "{author} {change.word} {subject}" }
}

// A group has one founding, which is its first action.
pub fn begins_with_founding(actions: [Action]) -> Bool {
  actions.size > 0 and every at, action in actions { (action.verb is :found) == (at == 0) }
}
