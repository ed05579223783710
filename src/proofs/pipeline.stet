// The steps behind the claims of `decide`, apart from those about harm and conditions.

part of pipeline

proof fn grants_are_protected_as_asked(
  request: Request,
  resolved: Resolved,
  decisions: [Decision],
  report: Report,
) {
  require request.is_read_as(resolved), report.tells(resolved.forest, decisions)
  require is_permutation(decisions.map(decision => decision.proposal), resolved.proposals)
  require every at in 0..decisions.size {
    allocation.is_sound(resolved.forest, resolved.experiments, decisions, at)
  }

  claim protects_as_asked(report, request)

  spec granted = decisions.filter(decision => decision.verdict is :granted(_))
  harm.grants_were_asked_for(resolved.proposals, decisions)
  prove every at, grant in report.grants {
    every asked in request.proposals {
      if asked.name == grant.study { has_its_years(asked, grant) }
    }
  } by {
    if resolved.proposals.find(granted[at].proposal) is some(listed) {
      a_grant_has_its_years(resolved.forest, request.proposals[listed], granted[at], grant)
    }
  }
}

proof fn a_grant_has_its_years(
  forest: Forest,
  asked: ProposalEntry,
  decision: Decision,
  entry: GrantEntry,
) {
  require asked.is_read_as(forest, decision.proposal)
  require decision.verdict is :granted(grant)
    and decision.proposal.has_full_sets(forest, grant.study.bookings)
    and entry.tells(forest, decision.proposal, grant)

  claim asked.name == entry.study and has_its_years(asked, entry)
}

proof fn experiments_have_plots(request: Request, resolved: Resolved) {
  require request.is_read_as(resolved)
  claim every entry in request.experiments { has_a_plot(entry, request) }
}

proof fn each_proposal_is_answered(
  request: Request,
  resolved: Resolved,
  decisions: [Decision],
  report: Report,
) {
  spec decided = decisions.map(decision => decision.proposal)

  require request.is_read_as(resolved), report.tells(resolved.forest, decisions)
  require is_permutation(decided, resolved.proposals)
  require every at in 0..decisions.size {
    allocation.is_sound(resolved.forest, resolved.experiments, decisions, at)
  }

  claim answers_each(report, request)

  each_is_granted_or_refused(decisions)
  prove every at, entry in request.proposals { answers(report, entry) } by {
    if decided.find(resolved.proposals[at]) is some(turn) {
      a_decision_is_told(resolved, decisions, report, entry, decisions[turn])
    }
  }
}

proof fn each_is_granted_or_refused(decisions: [Decision]) {
  claim decisions.filter(decision => decision.verdict is :granted(_)).size
      + decisions.filter(decision => decision.verdict is :refused(_)).size
    == decisions.size
}

proof fn a_decision_is_told(
  resolved: Resolved,
  decisions: [Decision],
  report: Report,
  entry: ProposalEntry,
  told: Decision,
) {
  require report.tells(resolved.forest, decisions), decisions.has(told)
  require entry.is_read_as(resolved.forest, told.proposal)
  require if told.verdict is :granted(grant) {
    told.proposal.has_full_sets(resolved.forest, grant.study.bookings)
  }

  claim answers(report, entry)

  filter_is(decisions, decision => decision.verdict is :granted(_))
  filter_is(decisions, decision => decision.verdict is :refused(_))
}

proof fn later_grants_wait(
  request: Request,
  resolved: Resolved,
  decisions: [Decision],
  report: Report,
) {
  spec decided = decisions.map(decision => decision.proposal)

  require request.is_read_as(resolved)
  require report.tells(resolved.forest, decisions), report.tells_which_grants_wait(decisions)
  require every at in 1..decided.size { decided[at - 1].priority <= decided[at].priority }
  require keeps_ties(decided, resolved.proposals, (a, b) => a.priority < b.priority)

  claim waits_on_the_undecided(report, request)

  // A proposal that goes before another had an earlier turn, so it's on that one's list.
  prove every at, a in decided {
    every other, b in decided {
      if goes_before(request, a.name, b.name) { at < other }
    }
  } by {
    turns_follow_priority(request, resolved, decided, at, other)
  }

  prove every turn in 0..decisions.size {
    every earlier in 0..turn {
      if decisions[earlier].verdict is :refused(Refusal { reason: :undecided, .. }) {
        undecided_in(decisions[..turn]).has(decisions[earlier].proposal.name)
      }
    }
  }
}

proof fn turns_follow_priority(
  request: Request,
  resolved: Resolved,
  decided: [Proposal],
  at: Int,
  other: Int,
) {
  require request.is_read_as(resolved), 0 <= at < decided.size, 0 <= other < decided.size
  require every turn in 1..decided.size { decided[turn - 1].priority <= decided[turn].priority }
  require keeps_ties(decided, resolved.proposals, (a, b) => a.priority < b.priority)

  claim if goes_before(request, decided[at].name, decided[other].name) { at < other }

  proposal_names_are_distinct(request)

  prove resolved.proposals.has(decided[at]) and resolved.proposals.has(decided[other])
  if other < at {
    tied_items_kept_order(decided, resolved.proposals, other, at, (a, b) => a.priority < b.priority)
  }
}

proof fn proposal_names_are_distinct(request: Request) {
  spec names =
    request.experiments.map(study => study.name) + request.proposals.map(study => study.name)

  require are_distinct(names)

  claim every at, a in request.proposals {
    every other, b in request.proposals { at == other or a.name != b.name }
  }
}
