// Takes a request through the rules to its report, and says what's promised of the whole way.

part proofs/pipeline

import ./allocation { Decision, allocate }
import ./forest { Forest }
import ./harm {
  bends_no_condition, does_no_harm, sound_decisions_bend_no_condition, sound_decisions_do_no_harm,
}
import ./proposals { Proposal }
import ./refusals { Refusal }
import ./report { GrantEntry, Report, undecided_in }
import ./request { ExperimentEntry, ProposalEntry, Request, Resolved, are_distinct }
import ./search/work { WorkLimit }
import ./warnings { existing_clashes, spoiled_controls, unknown_ground }

pub fn decide(request: Request, limit: WorkLimit) -> Report {
  // All that `allocate` claims is about this request, and about this report.
  claim if succeeds {
    if request.resolve() returns resolved {
      if allocate(
        resolved.forest, resolved.experiments, resolved.proposals, limit,
      ) returns decisions {
        request.is_read_as(resolved)
          and result.tells(resolved.forest, decisions)
          and result.tells_which_grants_wait(decisions)
          and result.tells_which_refusals_wait(decisions)
      }
    }
  }

  // Every experiment has a plot on the map, or keeping its plots from harm would protect nothing.
  claim if succeeds {
    every entry in request.experiments { has_a_plot(entry, request) }
  }

  // A year that's before its study's last would protect nothing, so it gets no report.
  claim if succeeds { has_no_early_year(request) }

  // Every proposal is answered, and one that's granted gets all of its sets.
  claim if succeeds { answers_each(result, request) }

  // No grant in the report harms, or is harmed by, another or an experiment in the request.
  claim if succeeds {
    any forest: Forest {
      request.describes(forest) and does_no_harm(result, request, forest)
    }
  }

  // The years in which a grant is kept from harm take in all that its proposal asked for.
  claim if succeeds { protects_as_asked(result, request) }

  // Every grant meets its proposal's conditions, whatever was granted before or after it.
  claim if succeeds {
    any forest: Forest {
      request.describes(forest) and bends_no_condition(result, request, forest)
    }
  }

  // No grant looks firm while a proposal with a better right to the ground is undecided.
  claim if succeeds { waits_on_the_undecided(result, request) }

  resolved = request.resolve()
  decisions = allocate(resolved.forest, resolved.experiments, resolved.proposals, limit)
  report = Report.new(
    resolved.forest,
    decisions,
    existing_clashes(resolved.forest, resolved.experiments),
    spoiled_controls(resolved.forest, resolved.experiments),
    unknown_ground(resolved.forest, resolved.proposals),
  )
  proof experiments_have_plots(request, resolved)
  proof each_proposal_is_answered(request, resolved, decisions, report)
  proof sound_decisions_do_no_harm(request, resolved, decisions, report)
  proof grants_are_protected_as_asked(request, resolved, decisions, report)
  proof sound_decisions_bend_no_condition(request, resolved, decisions, report)
  proof later_grants_wait(request, resolved, decisions, report)
  report
}

spec fn has_a_plot(entry: ExperimentEntry, request: Request) -> Bool {
  any plot in request.plots {
    entry.controls.has(plot.name) or any treated in entry.treated { treated.plot == plot.name }
  }
}

spec fn has_no_early_year(request: Request) -> Bool {
  (every entry in request.experiments {
    if entry.protected_until is some(until) { until >= entry.years.last }
  })
    and every entry in request.proposals {
      if entry.protected_until is some(until) { until >= entry.years.last }
    }
}

spec fn answers_each(report: Report, request: Request) -> Bool {
  report.grants.size + report.refusals.size == request.proposals.size
    and every entry in request.proposals { answers(report, entry) }
}

spec fn answers(report: Report, entry: ProposalEntry) -> Bool {
  (any refusal in report.refusals { refusal.study == entry.name }) or any grant in report.grants {
    grant.study == entry.name and grant.years == entry.years and grant.sets.size == entry.sets
  }
}

spec fn protects_as_asked(report: Report, request: Request) -> Bool {
  every grant in report.grants {
    every asked in request.proposals {
      if asked.name == grant.study { has_its_years(asked, grant) }
    }
  }
}

spec fn has_its_years(asked: ProposalEntry, grant: GrantEntry) -> Bool {
  grant.years == asked.years
    and if asked.protected_until is some(until) { grant.protected_until >= until }
}

spec fn waits_on_the_undecided(report: Report, request: Request) -> Bool {
  every grant in report.grants {
    every refusal in report.refusals {
      if refusal.reason is :undecided and goes_before(request, refusal.study, grant.study) {
        grant.waits_on.has(refusal.study)
      }
    }
  }
}

// The first proposal has a higher priority than the second, or the same one and is listed earlier.
spec fn goes_before(request: Request, first: Text, second: Text) -> Bool {
  any a_at, a in request.proposals {
    any b_at, b in request.proposals {
      a.name == first
        and b.name == second
        and (a.priority < b.priority or (a.priority == b.priority and a_at < b_at))
    }
  }
}
