// What becomes of an action. Each number is the position of another action in the same History.

pub type Verdict = undecided | counts | discarded(Reason)

pub type Reason =
  | self_ousting
  | author_not_admin(Lack)
  | subject_not_member(Lack)
  // Its author, or the person that it lets in or promotes, was being removed.
  | concurrent_ending(Size)
  // It's one of this circle of removals, and its subject is the most senior.
  | outranked(List<Size>)

// Why a person doesn't hold a role.
pub type Lack = never_granted | discarded_grant(Size) | ended(Size)
