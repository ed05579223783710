// The ground that a proposal is tried on: the bookings that it may use, and their puzzle.

import ./forest { Forest }
import ./proposals { Proposal }
import ./puzzle { ChoiceId, Puzzle }
import ./schedule { Schedule, leaves_alone }
import ./studies { Booking }

pub data Ground { candidates: List<Booking>, puzzle: Puzzle }

// The search only sees bookings that no study rules out, so no mistake in it could harm one.
pub fn Ground.beside_studies(schedule: Schedule, proposal: Proposal) -> Ground {
  claim every study in schedule.studies {
    every booking in result.candidates { leaves_alone(schedule.forest, booking, study) }
  }

  Ground.new(schedule, proposal, proposal.free_candidates(schedule))
}

pub fn Ground.in_empty_forest(schedule: Schedule, proposal: Proposal) -> Ground {
  Ground.new(schedule, proposal, proposal.candidates(schedule.forest))
}

fn Ground.new(schedule: Schedule, proposal: Proposal, take candidates: List<Booking>) -> Ground {
  puzzle = Puzzle.new(schedule, proposal, candidates)
  Ground { candidates, puzzle }
}

// The search isn't proved, so this checks its answer before anything relies on it.
pub fn Ground.checked_bookings(
  self,
  forest: Forest,
  proposal: Proposal,
  answer: [ChoiceId],
) -> List<Booking> {
  claim proposal.is_met_by(forest, result)
  claim every booking in result { @candidates.has(booking) }

  bookings = answer.map(id => @candidates[id])
  if not proposal.is_filled_by(forest, bookings) { panic("the search's answer is wrong") }
  bookings
}
