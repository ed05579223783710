// Carries a grant's conditions over from its bookings to the names in the finished report.

part of harm

pub proof fn sound_decisions_bend_no_condition(
  request: Request,
  resolved: Resolved,
  decisions: [Decision],
  report: Report,
) {
  spec forest = resolved.forest

  require request.is_read_as(resolved), report.tells(forest, decisions)
  require is_permutation(decisions.map(decision => decision.proposal), resolved.proposals)
  require every at in 0..decisions.size { is_sound(forest, resolved.experiments, decisions, at) }

  claim bends_no_condition(report, request, forest)

  spec granted = decisions.filter(decision => decision.verdict is :granted(_))
  prove has_distinct_names(forest)
  grants_stay_sound(forest, resolved.experiments, decisions)
  grants_were_asked_for(resolved.proposals, decisions)
  prove every at, grant in report.grants {
    any asked in request.proposals {
      asked.name == grant.study and has_its_conditions(report, request, forest, asked, grant)
    }
  } by {
    if resolved.proposals.find(granted[at].proposal) is some(listed) {
      a_grant_has_its_conditions(request, resolved, granted, report, request.proposals[listed], at)
    }
  }
}

pub proof fn grants_were_asked_for(proposals: [Proposal], decisions: [Decision]) {
  require is_permutation(decisions.map(decision => decision.proposal), proposals)
  claim every granted in decisions.filter(decision => decision.verdict is :granted(_)) {
    proposals.has(granted.proposal)
  }
}

// The report's grants are just these decisions, which are all sound.
spec fn are_told(resolved: Resolved, granted: [Decision], report: Report) -> Bool {
  report.grants.size == granted.size and every at, decision in granted {
    is_sound(resolved.forest, resolved.experiments, granted, at)
      and decision.verdict is :granted(grant)
      and report.grants[at].tells(resolved.forest, decision.proposal, grant)
  }
}

proof fn a_grant_has_its_conditions(
  request: Request,
  resolved: Resolved,
  granted: [Decision],
  report: Report,
  asked: ProposalEntry,
  at: Int,
) {
  spec forest = resolved.forest

  require request.is_read_as(resolved),
    has_distinct_names(forest),
    are_told(resolved, granted, report)
  require 0 <= at < granted.size, asked.is_read_as(forest, granted[at].proposal)

  claim asked.name == report.grants[at].study
  claim has_its_conditions(report, request, forest, asked, report.grants[at])

  spec entry = report.grants[at]
  spec proposal = granted[at].proposal
  if granted[at].verdict is :granted(grant) {
    grants_are_covered(forest, entry, proposal, grant)
    named_plots_have_their_conditions(forest, of_grant(entry), proposal, grant.study)
    if asked.set_within_m is some(most) {
      prove every number, set in entry.sets { is_within(forest, set, most) } by {
        a_set_is_close(forest, proposal, grant.study.bookings, set, number, most)
      }
    }

    if asked.undisturbed {
      prove every other, experiment in request.experiments {
        of_grant(entry).is_spared_by(forest, of_experiment(experiment))
      } by {
        experiments_are_covered(forest, experiment, resolved.experiments[other])
        coexisting_spares(
          forest,
          of_grant(entry),
          grant.study,
          of_experiment(experiment),
          resolved.experiments[other],
        )
      }

      prove every other, rival in report.grants {
        of_grant(entry).is_spared_by(forest, of_grant(rival))
      } by {
        // It doesn't matter which was decided first, since a clash goes both ways.
        grants_spare_each_other(resolved, granted, report, at, other)
      }
    }
  }
}

proof fn grants_spare_each_other(
  resolved: Resolved,
  granted: [Decision],
  report: Report,
  at: Int,
  other: Int,
) {
  spec forest = resolved.forest

  require has_distinct_names(forest), are_told(resolved, granted, report)
  require 0 <= at < granted.size,
    0 <= other < granted.size,
    granted[at].proposal.conditions.undisturbed

  spec a = of_grant(report.grants[at])
  spec b = of_grant(report.grants[other])
  claim a.is_spared_by(forest, b)

  if at != other
      and granted[at].verdict is :granted(grant)
      and granted[other].verdict is :granted(rival) {
    grants_are_covered(forest, report.grants[at], granted[at].proposal, grant)

    // The rival's entry in the report has to match its bookings too.
    grants_are_covered(forest, report.grants[other], granted[other].proposal, rival)
    coexisting_spares(forest, a, grant.study, b, rival.study)
  }
}

proof fn coexisting_spares(
  forest: Forest,
  a: Footprint,
  a_study: Study,
  b: Footprint,
  b_study: Study,
) {
  require has_distinct_names(forest),
    coexist(forest, a_study, b_study) or coexist(forest, b_study, a_study)
  require is_covered(forest, a, a_study), is_covered(forest, b, b_study)
  require every booking in a_study.bookings { booking.needs_undisturbed }
  claim a.is_spared_by(forest, b)
}

proof fn named_plots_have_their_conditions(
  forest: Forest,
  footprint: Footprint,
  proposal: Proposal,
  study: Study,
) {
  spec conditions = proposal.conditions

  require has_distinct_names(forest), is_covered(forest, footprint, study)
  require proposal.has_its_conditions(forest, study.bookings)

  claim if conditions.independent { footprint.is_independent(forest) }
  claim if conditions.min_area_m2 is some(least) { footprint.has_areas_from(forest, least) }
  claim if conditions.undisturbed {
    every plot in forest.plots { not (footprint.has(plot) and plot.is_disturbed) }
  }
}

proof fn a_set_is_close(
  forest: Forest,
  proposal: Proposal,
  bookings: [Booking],
  set: PlotSet,
  at: Int,
  most: Int,
) {
  require has_distinct_names(forest), proposal.has_its_conditions(forest, bookings)
  require set.is_set(at, forest, proposal, bookings)
  require proposal.conditions.set_within_m is some(width) and width == most
  claim is_within(forest, set, most)

  spec size = proposal.treatments.size + proposal.controls_per_set
  spec own = bookings[at * size..at * size + size]

  close_bookings_make_a_close_set(forest, own, set, most)
}

spec fn are_close(forest: Forest, a: Booking, b: Booking, most: Int) -> Bool {
  a.is_in(forest)
    and b.is_in(forest)
    and forest.plots[a.plot].bounds.squared_distance(forest.plots[b.plot].bounds) <= most * most
}

proof fn close_bookings_make_a_close_set(
  forest: Forest,
  bookings: [Booking],
  set: PlotSet,
  most: Int,
) {
  require has_distinct_names(forest), set.lists(forest, bookings)
  require every later in 0..bookings.size {
    every earlier in 0..later { are_close(forest, bookings[earlier], bookings[later], most) }
  }

  claim is_within(forest, set, most)
}
