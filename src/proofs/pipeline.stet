// The steps behind the claim that `decide` answers each proposal.

part of pipeline

proof fn each_proposal_is_answered(
  request: Request,
  resolved: Resolved,
  decisions: [Decision],
  report: Report,
) {
  spec decided = decisions.map(decision => decision.proposal)

  require request.is_read_as(resolved), report.tells(resolved.forest, decisions)
  require is_permutation(decided, resolved.proposals)
  require every at in 0..decisions.size {
    allocation.is_sound(resolved.forest, resolved.experiments, decisions, at)
  }

  claim answers_each(report, request)

  each_is_granted_or_refused(decisions)
  prove every at, entry in request.proposals { answers(report, entry) } by {
    if decided.find(resolved.proposals[at]) is some(turn) {
      a_decision_is_told(resolved, decisions, report, entry, decisions[turn])
    }
  }
}

proof fn each_is_granted_or_refused(decisions: [Decision]) {
  claim decisions.filter(decision => decision.verdict is :granted(_)).size
      + decisions.filter(decision => decision.verdict is :refused(_)).size
    == decisions.size
}

proof fn a_decision_is_told(
  resolved: Resolved,
  decisions: [Decision],
  report: Report,
  entry: ProposalEntry,
  told: Decision,
) {
  require report.tells(resolved.forest, decisions), decisions.has(told)
  require entry.is_read_as(resolved.forest, told.proposal)
  require if told.verdict is :granted(grant) {
    told.proposal.has_full_sets(resolved.forest, grant.study.bookings)
  }

  claim answers(report, entry)

  filter_is(decisions, decision => decision.verdict is :granted(_))
  filter_is(decisions, decision => decision.verdict is :refused(_))
}
