// What becomes of an action. Each number is the position of another action in the same History.

pub type Verdict = undecided | counts | discarded(Reason)

pub type Reason =
  | self_ousting  // Its author removes or demotes themselves.
  | stranger  // It removes or demotes someone whom nobody had invited, in what its author had seen.
  | author_not_admin(Lack)
  | subject_not_member(Lack)
  // Its author, or the person that it lets in or promotes, was losing the role that it needs or
  // gives.
  | concurrent_ending(Size)
  // It's one of these oustings in a circle, and its subject is the most senior.
  | outranked(List<Size>)
  | no_administrator  // It's a departure, and the group would have had none.
  | set_aside  // It's an ousting that circles.stet supposes wasn't made. No Group has this reason.

// Why a person doesn't hold a role. lacks.stet chooses it.
pub type Lack = never_granted | discarded_grant(Size) | ended
