// Decides proposals one at a time, in order of priority.

part proofs/allocation

import ./forest { Forest }
import ./ground { Ground }
import ./proposals { Proposal }
import ./puzzle { Puzzle }
import ./refusals { Refusal, explain_gave_up, explain_impossible }
import ./schedule { Schedule, leaves_alone, studies_settle_the_rest }
import ./search/improvement
import ./search/stages
import ./search/stock { Cost }
import ./search/work { WorkLimit }
import ./studies { Study }

// `is_best` is false if the search gave up while a grant of less undisturbed ground was possible.
pub data Grant { study: Study, undisturbed: Cost, is_best: Bool }

pub type Verdict = granted(Grant) | refused(Refusal)
pub data Decision { proposal: Proposal, verdict: Verdict }

// Proposals with the same priority keep the order that they came in.
pub fn by_priority(proposals: [Proposal]) -> List<Proposal> {
  claim is_permutation(result, proposals)
  claim every at in 1..result.size { result[at - 1].priority <= result[at].priority }
  claim keeps_ties(result, proposals, (a, b) => a.priority < b.priority)

  proposals.sorted_by(proposal => proposal.priority)
}

// Returns a decision for each proposal, in the order that the decisions were made.
pub fn allocate(
  forest: Forest,
  experiments: [Study],
  proposals: [Proposal],
  limit: WorkLimit = work.default_work_limit,
) -> List<Decision> {
  claim result.map(decision => decision.proposal) == by_priority(proposals)
  claim every at in 0..result.size { is_sound(forest, experiments, result, at) }
  claim every at in 0..result.size {
    is_fair(forest, studies_after(experiments, result[..at]), result[at])
  }

  claim every at in 0..result.size {
    follows_from(forest, studies_after(experiments, result[..at]), result[at], limit)
  }

  var schedule = Schedule.new(forest)
  for at, experiment in experiments {
    invariant identical(schedule.forest, forest) and schedule.studies == experiments[..at]

    schedule.add(experiment)
  }

  queue = by_priority(proposals)
  var decisions = List<Decision>()
  for proposal in queue {
    invariant schedule.studies == studies_after(experiments, decisions)

    // The schedule holds every study that the next grant has to leave alone.
    invariant every experiment in experiments { schedule.studies.has(experiment) }
    invariant every decision in decisions {
      if decision.verdict is :granted(grant) { schedule.studies.has(grant.study) }
    }

    verdict = decide(schedule, proposal, limit)
    if verdict is :granted(grant) { schedule.add(grant.study) }
    decisions.push(Decision { proposal, verdict })
  }

  decisions
}

// A grant fills its proposal. It neither harms nor is harmed by any existing experiment, where the
// manager said that is, or any earlier grant.
pub spec fn is_sound(forest: Forest, experiments: [Study], decisions: [Decision], at: Int) -> Bool {
  :granted(grant) = decisions[at].verdict else return true
  study = grant.study
  study.name == decisions[at].proposal.name
    and decisions[at].proposal.is_met_by(forest, study.bookings)
    and (every experiment in experiments { coexist(forest, study, experiment) })
    and every earlier in 0..at {
      if decisions[earlier].verdict is :granted(other) { coexist(forest, study, other.study) }
    }
}

pub spec fn coexist(forest: Forest, a: Study, b: Study) -> Bool {
  every booking in a.bookings { leaves_alone(forest, booking, b) }
}

// A refusal names none but these studies, and only those that are in its way. It would fit beside
// them without any one of the conditions that it names.
pub spec fn is_fair(forest: Forest, studies: [Study], decision: Decision) -> Bool {
  :refused(refusal) = decision.verdict else return true
  refusal.blames_fairly(forest, studies, decision.proposal)
    and refusal.advises_truly(forest, studies, decision.proposal)
}

// The studies that hold ground after these decisions. A refused proposal holds none.
pub spec fn studies_after(experiments: [Study], decisions: [Decision]) -> [Study] {
  last = decisions.last() else return experiments
  earlier = studies_after(experiments, decisions[..decisions.size - 1])
  if last.verdict is :granted(grant) { earlier + [grant.study] } else { earlier }
}

// The decision is the one that its proposal gets when just these studies hold ground.
spec fn follows_from(
  forest: Forest,
  studies: [Study],
  decision: Decision,
  limit: WorkLimit,
) -> Bool {
  any schedule: Schedule {
    identical(schedule.forest, forest)
      and schedule.studies == studies
      and decide(schedule, decision.proposal, limit) returns _
      and decide(schedule, decision.proposal, limit) == decision.verdict
  }
}

// If two lists of proposals begin alike once they're in order of priority, so do their decisions.
pub proof fn later_proposals_change_nothing(
  forest: Forest,
  experiments: [Study],
  one: [Proposal],
  other: [Proposal],
  limit: WorkLimit,
  count: Size,
) {
  claim if allocate(forest, experiments, one, limit) returns a {
    if allocate(forest, experiments, other, limit) returns b {
      if count <= min(one.size, other.size)
          and by_priority(one)[..count] == by_priority(other)[..count] {
        a[..count] == b[..count]
      }
    }
  }

  if allocate(forest, experiments, one, limit) returns a {
    if allocate(forest, experiments, other, limit) returns b {
      if count <= min(one.size, other.size)
          and by_priority(one)[..count] == by_priority(other)[..count] {
        decisions_agree(forest, experiments, a, b, limit, count)
      }
    }
  }
}

// Until a proposal is left undecided, a higher limit makes the same grants, and they're still firm.
pub proof fn a_higher_limit_moves_no_firm_grant(
  forest: Forest,
  experiments: [Study],
  proposals: [Proposal],
  low: WorkLimit,
  high: WorkLimit,
  count: Size,
) {
  require low <= high, count <= proposals.size

  claim if allocate(forest, experiments, proposals, low) returns first {
    if allocate(forest, experiments, proposals, high) returns rerun {
      if every at in 0..count { was_settled(first[at].verdict, rerun[at].verdict) } {
        every at in 0..count { stands(first[at].verdict, rerun[at].verdict) }
      }
    }
  }

  if allocate(forest, experiments, proposals, low) returns first {
    if allocate(forest, experiments, proposals, high) returns rerun {
      if every at in 0..count { was_settled(first[at].verdict, rerun[at].verdict) } {
        decisions_stand(forest, experiments, first, rerun, low, high, count)
      }
    }
  }
}

// That the search misses no answer is only tested. So this also supposes that a proposal that had
// no room in an empty forest isn't granted in the rerun.
pub spec fn was_settled(first: Verdict, rerun: Verdict) -> Bool {
  :refused(refusal) = first else return true
  refusal.reason is not :undecided
    and if refusal.reason is :no_suitable_ground { rerun is :refused(_) }
}

pub spec fn stands(first: Verdict, rerun: Verdict) -> Bool {
  match first {
    :granted(_) => rerun == first
    :refused(_) => rerun is :refused(refusal) and refusal.reason is not :undecided
  }
}

fn decide(schedule: Schedule, proposal: Proposal, limit: WorkLimit) -> Verdict {
  claim if result is :refused(refusal) {
    refusal.blames_fairly(schedule.forest, schedule.studies, proposal)
      and refusal.advises_truly(schedule.forest, schedule.studies, proposal)
  }

  claim if result is :granted(grant) {
    grant.study.name == proposal.name
      and proposal.is_met_by(schedule.forest, grant.study.bookings)
      and every other in schedule.studies { coexist(schedule.forest, grant.study, other) }
  }

  free = Ground.beside_studies(schedule, proposal)
  improved = match stages.settle(free.puzzle, limit) {
    :found(answer) => improvement.choose(free.puzzle, answer)
    :impossible => return :refused(explain_impossible(schedule, proposal, limit))
    :gave_up => return :refused(explain_gave_up(schedule, proposal, limit))
  }

  bookings = free.checked_bookings(schedule.forest, proposal, improved.answer)
  study = Study { name: proposal.name, bookings }
  :granted(Grant { study, undisturbed: improved.cost, is_best: improved.is_best })
}
