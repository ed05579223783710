// Works out why a proposal couldn't be granted, and which studies are in its way.

import ./forest { PlotId }
import ./proposals { Proposal }
import ./puzzle { ChoiceId, Puzzle }
import ./schedule { Schedule }
import ./search { WorkLimit }

pub type Reason =
  | no_suitable_ground  // It wouldn't fit even in an empty forest.
  | blocked  // It would fit in an empty forest, but not beside the other studies.
  | unexplained  // It's one of those two, and the search reached its limit before telling which.
  | undecided  // The search reached its limit.

// A study, and the suitable plots on which it rules out some use.
pub data Blocker { study: Text, plots: List<PlotId> }

pub data Refusal {
  reason: Reason,
  blocked_by: List<Blocker> = [],
  // Some blockers that together are enough to make room. It's empty unless the reason is `blocked`.
  would_fit_without: List<Text> = [],
}

// `is_certain` says that the search of the free ground finished, and found nothing.
pub fn explain(
  schedule: Schedule,
  proposal: Proposal,
  is_certain: Bool,
  limit: WorkLimit,
) -> Refusal {
  candidates = proposal.candidates(schedule.forest)
  puzzle = Puzzle.new(schedule, proposal, candidates)
  answer = match search.fit(puzzle, limit) {
    :found(answer) => answer
    :impossible => return Refusal { reason: :no_suitable_ground }
    // It may not fit even in an empty forest, so no study can be blamed.
    :gave_up => return Refusal { reason: if is_certain { :unexplained } else { :undecided } }
  }

  var obstacles = schedule.studies.map(study => Obstacle { study: study.name })
  for id, booking in candidates {
    for study in schedule.blockers(booking) { obstacles[study].rules_out.push(id) }
  }

  obstacles.retain(obstacle => not obstacle.rules_out.is_empty())
  blocked_by = obstacles.map(obstacle => obstacle.blocker(puzzle))
  if not is_certain { return Refusal { reason: :undecided, blocked_by } }
  Refusal {
    reason: :blocked,
    blocked_by,
    would_fit_without: narrow(puzzle, obstacles, answer, limit),
  }
}

type Obstacle { study: Text, rules_out: List<ChoiceId> = [] }

fn Obstacle.blocker(self, puzzle: Puzzle) -> Blocker {
  var plots = @rules_out.map(id => puzzle.choices[id].plot)
  plots.dedup()
  Blocker { study: @study, plots }
}

// Starts from an answer for the empty forest, and puts back each study that still leaves one.
// Returns those that it couldn't put back. Experiments are tried first, and then grants by
// priority, so that the studies it names are the ones with the least right to stay.
fn narrow(
  puzzle: Puzzle,
  obstacles: [Obstacle],
  answer: [ChoiceId],
  limit: WorkLimit,
) -> List<Text> {
  var in_use = Set.of(answer), ruled_out = List<ChoiceId>(), left_out = List<Text>()
  for obstacle in obstacles {
    size_before = ruled_out.size
    ruled_out.extend(obstacle.rules_out)
    if not obstacle.rules_out.any(id => in_use.has(id)) { continue }
    if search.fit(puzzle, limit, without: ruled_out) is :found(another) {
      in_use = Set.of(another)
    } else {
      ruled_out.truncate(size_before)
      left_out.push(obstacle.study)
    }
  }

  left_out
}
