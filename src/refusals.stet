// Works out why a proposal couldn't be granted, which studies are in its way, and what it could
// give up.

import ./conditions { Condition }
import ./forest { Forest, PlotId }
import ./ground { Ground }
import ./obstacles { Narrowed, Survey }
import ./proposals { Proposal }
import ./schedule { Schedule, StudyId, leaves_alone }
import ./search/stages
import ./search/strategies
import ./search/work { WorkLimit }
import ./studies { Booking, Study }

pub type Reason =
  | no_suitable_ground  // It wouldn't fit even in an empty forest.
  | blocked  // It would fit in an empty forest, but not beside the other studies.
  | unexplained  // It's one of those two, and the search reached its limit before telling which.
  | undecided  // The search reached its limit.

// A study, and the plots at which it spoils a grant that could be made in an empty forest.
pub data Blocker { study: Text, plots: List<PlotId> }

pub data Refusal {
  reason: Reason,
  blocked_by: List<Blocker> = [],
  // False if the search gave up while more blockers, or more of their plots, were possible.
  lists_every_blocker: Bool = true,
  // Some blockers that together are enough to make room. It's empty unless the reason is `blocked`.
  would_fit_without: List<Text> = [],
  // False if the search gave up while it might fit with one of those left in place.
  each_must_give_way: Bool = true,
  // Each condition whose removal alone would let it fit beside the other studies.
  would_fit_dropping: List<Condition> = [],
  // False if the search gave up while that list might have had another.
  lists_every_condition: Bool = true,
}

// `is_certain` says that the search of the free ground finished, and found nothing.
pub fn explain(
  schedule: Schedule,
  proposal: Proposal,
  is_certain: Bool,
  limit: WorkLimit,
) -> Refusal {
  claim result.blames_fairly(schedule.forest, schedule.studies, proposal)
  claim result.advises_truly(schedule.forest, schedule.studies, proposal)
  claim is_reason_given(result.reason, schedule, proposal, is_certain, limit)

  var refusal = find_reason(schedule, proposal, is_certain, limit)
  if refusal.reason is :undecided { return refusal }
  for condition in Condition.all {
    eased = proposal.without(condition)
    if eased == proposal { continue }
    match would_fit(schedule, eased, limit) {
      some(true) => refusal.would_fit_dropping.push(condition)
      some(false) => {}
      none => refusal.lists_every_condition = false
    }
  }

  refusal
}

// Whether the proposal fits beside the other studies, or none if the search gave up.
fn would_fit(schedule: Schedule, proposal: Proposal, limit: WorkLimit) -> Bool? {
  claim if result == true { can_fit(schedule.forest, schedule.studies, proposal) }

  free = Ground.beside_studies(schedule, proposal)
  match strategies.fit(free.puzzle, limit) {
    :found(answer) => {
      _ = free.checked_bookings(schedule.forest, proposal, answer)
      true
    }
    :impossible => false
    :gave_up => none
  }
}

// The reason, and the studies that are in the way.
fn find_reason(
  schedule: Schedule,
  proposal: Proposal,
  is_certain: Bool,
  limit: WorkLimit,
) -> Refusal {
  claim result.blames_fairly(schedule.forest, schedule.studies, proposal)
  claim is_reason_given(result.reason, schedule, proposal, is_certain, limit)

  Ground { candidates, puzzle } = Ground.in_empty_forest(schedule, proposal)

  // Unless the refusal is certain, this search says whether later grants are firm.
  outcome = if is_certain { strategies.fit(puzzle, limit) } else { stages.settle(puzzle, limit) }
  answer = match outcome {
    :found(answer) => answer
    :impossible => return Refusal { reason: :no_suitable_ground }
    // It may not fit even in an empty forest, so no study can be blamed.
    :gave_up => return Refusal {
      reason: if is_certain { :unexplained } else { :undecided },
      lists_every_blocker: false,
    }
  }

  ruled_out_by = candidates.map(booking => schedule.blockers(booking))
  var survey = Survey.new(puzzle, answer, schedule.studies.size, ruled_out_by)
  narrowed = if is_certain { survey.narrow(limit) } else { Narrowed {} }
  lists_every_blocker = survey.complete(limit)

  var blocked_by = List<Blocker>()
  for id, obstacle in survey.obstacles {
    if obstacle.blocks.is_empty() { continue }
    blocked_by.push(Blocker {
      study: checked_name(schedule, id, proposal, survey.example(id, candidates)),
      plots: obstacle.blocks.keys().sorted(),
    })
  }

  Refusal {
    reason: if is_certain { :blocked } else { :undecided },
    blocked_by,
    lists_every_blocker,
    would_fit_without: narrowed.left_out.map(
      id => checked_name(schedule, id, proposal, survey.example(id, candidates))
    ),
    each_must_give_way: narrowed.is_exact,
  }
}

// A refusal that isn't certain is undecided, unless the search of an empty forest rules it out.
spec fn is_reason_given(
  reason: Reason,
  schedule: Schedule,
  proposal: Proposal,
  is_certain: Bool,
  limit: WorkLimit,
) -> Bool {
  if is_certain { return reason is not :undecided }
  if not (Ground.in_empty_forest(schedule, proposal) returns _) { return false }
  puzzle = Ground.in_empty_forest(schedule, proposal).puzzle
  stages.settle(puzzle, limit) returns _
    and if stages.settle(puzzle, limit) is :impossible {
      reason is :no_suitable_ground
    } else {
      reason is :undecided
    }
}

// The name of a study that spoils `example`, a grant that the proposal could have in an empty
// forest.
fn checked_name(schedule: Schedule, id: StudyId, proposal: Proposal, example: [Booking]) -> Text {
  claim is_in_the_way(schedule.forest, schedule.studies, proposal, result)

  is_spoiled = proposal.is_filled_by(schedule.forest, example)
    and example.any(booking => schedule.blockers(booking).has(id))
  if not is_spoiled { panic("a study was blamed without cause") }
  schedule.studies[id].name
}

pub spec fn Refusal.blames_fairly(
  self,
  forest: Forest,
  studies: [Study],
  proposal: Proposal,
) -> Bool {
  (every blocker in @blocked_by { is_in_the_way(forest, studies, proposal, blocker.study) })
    and every name in @would_fit_without { is_in_the_way(forest, studies, proposal, name) }
}

// One of the studies has this name, and clashes with a whole grant that would meet the proposal.
pub spec fn is_in_the_way(
  forest: Forest,
  studies: [Study],
  proposal: Proposal,
  name: Text,
) -> Bool {
  any study in studies {
    study.name == name and any grant: List<Booking> {
      proposal.is_met_by(forest, grant)
        and any booking in grant { not leaves_alone(forest, booking, study) }
    }
  }
}

pub spec fn Refusal.advises_truly(
  self,
  forest: Forest,
  studies: [Study],
  proposal: Proposal,
) -> Bool {
  every dropped in @would_fit_dropping { can_fit(forest, studies, proposal.without(dropped)) }
}

// Some whole grant would meet the proposal, and clash with none of the studies.
pub spec fn can_fit(forest: Forest, studies: [Study], proposal: Proposal) -> Bool {
  any grant: List<Booking> {
    proposal.is_met_by(forest, grant) and every study in studies {
      every booking in grant { leaves_alone(forest, booking, study) }
    }
  }
}
