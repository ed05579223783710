// The steps behind `later_proposals_change_nothing`.

part of allocation

proof fn decisions_agree(
  forest: Forest,
  experiments: [Study],
  a: [Decision],
  b: [Decision],
  limit: WorkLimit,
  count: Int,
) {
  require 0 <= count <= a.size, count <= b.size
  require every at in 0..count {
    a[at].proposal == b[at].proposal
      and follows_from(forest, studies_after(experiments, a[..at]), a[at], limit)
      and follows_from(forest, studies_after(experiments, b[..at]), b[at], limit)
  }

  claim a[..count] == b[..count]

  if count > 0 {
    decisions_agree(forest, experiments, a, b, limit, count - 1)
    only_one_decision_follows(
      forest,
      studies_after(experiments, a[..count - 1]),
      a[count - 1],
      b[count - 1],
      limit,
    )
  }
}

proof fn only_one_decision_follows(
  forest: Forest,
  studies: [Study],
  a: Decision,
  b: Decision,
  limit: WorkLimit,
) {
  require a.proposal == b.proposal
  require follows_from(forest, studies, a, limit), follows_from(forest, studies, b, limit)
  claim a == b

  prove every one: Schedule {
    every other: Schedule {
      if identical(one.forest, other.forest) and one.studies == other.studies {
        identical(one, other)
      }
    }
  } by {
    // Both decisions came from the same schedule, and `decide` reads nothing else.
    studies_settle_the_rest(one, other)
  }
}
