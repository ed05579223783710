// The steps behind `later_proposals_change_nothing` and `a_higher_limit_moves_no_firm_grant`.

part of allocation

proof fn decisions_agree(
  forest: Forest,
  experiments: [Study],
  a: [Decision],
  b: [Decision],
  limit: WorkLimit,
  count: Int,
) {
  require 0 <= count <= a.size, count <= b.size
  require every at in 0..count {
    a[at].proposal == b[at].proposal
      and follows_from(forest, studies_after(experiments, a[..at]), a[at], limit)
      and follows_from(forest, studies_after(experiments, b[..at]), b[at], limit)
  }

  claim a[..count] == b[..count]

  if count > 0 {
    decisions_agree(forest, experiments, a, b, limit, count - 1)
    only_one_decision_follows(
      forest,
      studies_after(experiments, a[..count - 1]),
      a[count - 1],
      b[count - 1],
      limit,
    )
  }
}

proof fn only_one_decision_follows(
  forest: Forest,
  studies: [Study],
  a: Decision,
  b: Decision,
  limit: WorkLimit,
) {
  require a.proposal == b.proposal
  require follows_from(forest, studies, a, limit), follows_from(forest, studies, b, limit)
  claim a == b

  prove every one: Schedule {
    every other: Schedule {
      if identical(one.forest, other.forest) and one.studies == other.studies {
        identical(one, other)
      }
    }
  } by {
    // Both decisions came from the same schedule, and `decide` reads nothing else.
    studies_settle_the_rest(one, other)
  }
}

proof fn decisions_stand(
  forest: Forest,
  experiments: [Study],
  first: [Decision],
  rerun: [Decision],
  low: WorkLimit,
  high: WorkLimit,
  count: Int,
) {
  require low <= high, 0 <= count <= first.size, count <= rerun.size
  require every at in 0..count {
    first[at].proposal == rerun[at].proposal
      and was_settled(first[at].verdict, rerun[at].verdict)
      and follows_from(forest, studies_after(experiments, first[..at]), first[at], low)
      and follows_from(forest, studies_after(experiments, rerun[..at]), rerun[at], high)
  }

  claim every at in 0..count { stands(first[at].verdict, rerun[at].verdict) }
  claim studies_after(experiments, first[..count]) == studies_after(experiments, rerun[..count])

  if count > 0 {
    spec last = count - 1
    decisions_stand(forest, experiments, first, rerun, low, high, last)
    a_decision_stands(
      forest,
      studies_after(experiments, first[..last]),
      first[last],
      rerun[last],
      low,
      high,
    )
  }
}

proof fn a_decision_stands(
  forest: Forest,
  studies: [Study],
  first: Decision,
  rerun: Decision,
  low: WorkLimit,
  high: WorkLimit,
) {
  require low <= high, first.proposal == rerun.proposal, was_settled(first.verdict, rerun.verdict)
  require follows_from(forest, studies, first, low), follows_from(forest, studies, rerun, high)
  claim stands(first.verdict, rerun.verdict)

  prove every one: Schedule {
    every other: Schedule {
      if identical(one.forest, other.forest)
          and one.studies == other.studies
          and decide(one, first.proposal, low) returns _
          and decide(one, first.proposal, low) == first.verdict
          and decide(other, first.proposal, high) returns _
          and decide(other, first.proposal, high) == rerun.verdict {
        stands(first.verdict, rerun.verdict)
      }
    }
  } by {
    // Both runs had the same schedule at this turn, so only the limit differs.
    studies_settle_the_rest(one, other)
    a_verdict_stands(one, first.proposal, low, high)
  }
}

proof fn a_verdict_stands(schedule: Schedule, proposal: Proposal, low: WorkLimit, high: WorkLimit) {
  require low <= high

  claim if decide(schedule, proposal, low) returns first {
    if decide(schedule, proposal, high) returns rerun {
      if was_settled(first, rerun) { stands(first, rerun) }
    }
  }

  prove every puzzle: Puzzle {
    if stages.settle(puzzle, low) returns first {
      if stages.settle(puzzle, high) returns rerun { first is :gave_up or rerun == first }
    }
  } by {
    stages.settled_for_good(puzzle, low, high)
  }
}
