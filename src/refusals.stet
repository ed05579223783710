// Works out why a proposal couldn't be granted, which studies are in its way, and what it could
// give up.

import ./conditions { Condition }
import ./forest { Forest, PlotId }
import ./ground { Ground }
import ./obstacles { Survey }
import ./proposals { Proposal }
import ./puzzle { ChoiceId }
import ./schedule { Schedule, StudyId, leaves_alone }
import ./search/stages
import ./search/strategies
import ./search/work { WorkLimit }
import ./studies { Booking, Study }

pub type Reason =
  | no_suitable_ground  // It wouldn't fit even in an empty forest.
  | blocked  // It would fit in an empty forest, but not beside the other studies.
  | unexplained  // It's one of those two, and the search reached its limit before telling which.
  | undecided  // The search reached its limit.

// A study, and the plots at which it spoils a grant that could be made in an empty forest.
pub data Blocker { study: Text, plots: List<PlotId> }

pub data Refusal {
  reason: Reason,
  blocked_by: List<Blocker> = [],
  // False if the search gave up while more blockers, or more of their plots, were possible.
  lists_every_blocker: Bool = true,
  // Some blockers that together are enough to make room. It's empty unless the reason is `blocked`.
  would_fit_without: List<Text> = [],
  // False if the search gave up while it might fit with one of those left in place.
  each_must_give_way: Bool = true,
  // Each condition whose removal alone would let it fit beside the other studies.
  would_fit_dropping: List<Condition> = [],
  // False if the search gave up while that list might have had another.
  lists_every_condition: Bool = true,
}

// For a proposal that surely doesn't fit beside the other studies.
pub fn explain_impossible(schedule: Schedule, proposal: Proposal, limit: WorkLimit) -> Refusal {
  claim result.blames_fairly(schedule.forest, schedule.studies, proposal)
  claim result.advises_truly(schedule.forest, schedule.studies, proposal)
  claim result.reason is not :undecided

  with_conditions_to_drop(find_reason(schedule, proposal, limit), schedule, proposal, limit)
}

// For a proposal whose search beside the other studies gave up.
pub fn explain_gave_up(schedule: Schedule, proposal: Proposal, limit: WorkLimit) -> Refusal {
  claim result.blames_fairly(schedule.forest, schedule.studies, proposal)
  claim result.advises_truly(schedule.forest, schedule.studies, proposal)
  claim is_undecided_unless_ruled_out(result.reason, schedule, proposal, limit)

  // This search says whether later grants are firm, so no higher limit may overturn it.
  ground = Ground.in_empty_forest(schedule, proposal)
  match stages.settle(ground.puzzle, limit) {
    :found(answer) => {
      var survey = survey_of(schedule, ground, answer)
      lists_every_blocker = survey.complete(limit)
      blocked_by = blockers_in(survey, schedule, proposal, ground)
      Refusal { reason: :undecided, blocked_by, lists_every_blocker }
    }
    :impossible =>
      with_conditions_to_drop(Refusal { reason: :no_suitable_ground }, schedule, proposal, limit)
    // It may not fit even in an empty forest, so no study can be blamed.
    :gave_up => Refusal { reason: :undecided, lists_every_blocker: false }
  }
}

// Tells whether it's the ground or other studies that keep a proposal out, and which studies.
fn find_reason(schedule: Schedule, proposal: Proposal, limit: WorkLimit) -> Refusal {
  claim result.blames_fairly(schedule.forest, schedule.studies, proposal)
  claim result.reason is not :undecided

  ground = Ground.in_empty_forest(schedule, proposal)
  answer = match strategies.fit(ground.puzzle, limit) {
    :found(answer) => answer
    :impossible => return Refusal { reason: :no_suitable_ground }
    :gave_up => return Refusal { reason: :unexplained, lists_every_blocker: false }
  }

  var survey = survey_of(schedule, ground, answer)
  narrowed = survey.narrow(limit)
  lists_every_blocker = survey.complete(limit)
  Refusal {
    reason: :blocked,
    blocked_by: blockers_in(survey, schedule, proposal, ground),
    lists_every_blocker,
    would_fit_without: narrowed.left_out.map(
      id => checked_name(schedule, id, proposal, survey.example(id, ground.candidates))
    ),
    each_must_give_way: narrowed.is_exact,
  }
}

fn survey_of(schedule: Schedule, ground: Ground, answer: [ChoiceId]) -> Survey {
  ruled_out_by = ground.candidates.map(booking => schedule.blockers(booking))
  Survey.new(ground.puzzle, answer, schedule.studies.size, ruled_out_by)
}

fn blockers_in(
  survey: Survey,
  schedule: Schedule,
  proposal: Proposal,
  ground: Ground,
) -> List<Blocker> {
  claim every blocker in result {
    is_in_the_way(schedule.forest, schedule.studies, proposal, blocker.study)
  }

  var blockers = List<Blocker>()
  for id, obstacle in survey.obstacles {
    if obstacle.blocks.is_empty() { continue }
    blockers.push(Blocker {
      study: checked_name(schedule, id, proposal, survey.example(id, ground.candidates)),
      plots: obstacle.blocks.keys().sorted(),
    })
  }

  blockers
}

// The name of a study that spoils `example`, a grant that the proposal could have in an empty
// forest.
fn checked_name(schedule: Schedule, id: StudyId, proposal: Proposal, example: [Booking]) -> Text {
  claim is_in_the_way(schedule.forest, schedule.studies, proposal, result)

  is_spoiled = proposal.is_filled_by(schedule.forest, example)
    and example.any(booking => schedule.blockers(booking).has(id))
  if not is_spoiled { panic("a study was blamed without cause") }
  schedule.studies[id].name
}

fn with_conditions_to_drop(
  take refusal: Refusal,
  schedule: Schedule,
  proposal: Proposal,
  limit: WorkLimit,
) -> Refusal {
  for condition in Condition.all {
    eased = proposal.without(condition)
    if eased == proposal { continue }
    match would_fit(schedule, eased, limit) {
      some(true) => refusal.would_fit_dropping.push(condition)
      some(false) => {}
      none => refusal.lists_every_condition = false
    }
  }

  refusal
}

// Whether the proposal fits beside the other studies, or none if the search gave up.
fn would_fit(schedule: Schedule, proposal: Proposal, limit: WorkLimit) -> Bool? {
  claim if result == true { can_fit(schedule.forest, schedule.studies, proposal) }

  free = Ground.beside_studies(schedule, proposal)
  match strategies.fit(free.puzzle, limit) {
    :found(answer) => {
      _ = free.checked_bookings(schedule.forest, proposal, answer)
      true
    }
    :impossible => false
    :gave_up => none
  }
}

// The rest says what a refusal promises.

// Only the staged search of an empty forest can keep the proposal from being undecided.
spec fn is_undecided_unless_ruled_out(
  reason: Reason,
  schedule: Schedule,
  proposal: Proposal,
  limit: WorkLimit,
) -> Bool {
  if not (Ground.in_empty_forest(schedule, proposal) returns _) { return false }
  puzzle = Ground.in_empty_forest(schedule, proposal).puzzle
  stages.settle(puzzle, limit) returns _
    and if stages.settle(puzzle, limit) is :impossible {
      reason is :no_suitable_ground
    } else {
      reason is :undecided
    }
}

pub spec fn Refusal.blames_fairly(
  self,
  forest: Forest,
  studies: [Study],
  proposal: Proposal,
) -> Bool {
  (every blocker in @blocked_by { is_in_the_way(forest, studies, proposal, blocker.study) })
    and every name in @would_fit_without { is_in_the_way(forest, studies, proposal, name) }
}

// One of the studies has this name, and clashes with a whole grant that would meet the proposal.
pub spec fn is_in_the_way(
  forest: Forest,
  studies: [Study],
  proposal: Proposal,
  name: Text,
) -> Bool {
  any study in studies {
    study.name == name and any grant: List<Booking> {
      proposal.is_met_by(forest, grant)
        and any booking in grant { not leaves_alone(forest, booking, study) }
    }
  }
}

pub spec fn Refusal.advises_truly(
  self,
  forest: Forest,
  studies: [Study],
  proposal: Proposal,
) -> Bool {
  every dropped in @would_fit_dropping { can_fit(forest, studies, proposal.without(dropped)) }
}

// Some whole grant would meet the proposal, and clash with none of the studies.
pub spec fn can_fit(forest: Forest, studies: [Study], proposal: Proposal) -> Bool {
  any grant: List<Booking> {
    proposal.is_met_by(forest, grant) and every study in studies {
      every booking in grant { leaves_alone(forest, booking, study) }
    }
  }
}
