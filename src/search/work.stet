// What a search finds, and the work that it takes. Work is counted in looks at a choice, and always
// upward from 0.

import ../puzzle { ChoiceId }

// The problem is NP-hard, so a search may give up. Its limit is on the work that it wastes, so that
// a large proposal isn't cut off just for being large.
pub type WorkLimit = Int where it >= 0
pub const default_work_limit = 20_000_000

pub type Outcome =
  | found(List<ChoiceId>)  // In the order that `Proposal.is_filled_by` expects.
  | impossible
  | gave_up

pub data Attempt { outcome: Outcome, work: Int = 0 }

// Makes the next attempt if this one gave up, and counts the work of both.
pub fn Attempt.or_else(take self, next: fn() -> Attempt) -> Attempt {
  if @outcome is :gave_up { next().after(@work) } else { self }
}

// Counts the work that led up to this attempt too.
pub fn Attempt.after(take self, earlier_work: Int) -> Attempt {
  Attempt { ..self, work: earlier_work + @work }
}

// A search only notices its limit once it's past it, so `work` may be more than the limit.
pub fn rest_of(limit: WorkLimit, work: Int) -> WorkLimit { max(limit - work, 0) }
