// The library's entry point: grants forest plots to competing studies. It uses no ports.

part proofs/plots

import json
import ./allocation { Decision, allocate, existing_clashes }
import ./forest { Forest }
import ./harm { does_no_harm, sound_decisions_do_no_harm }
import ./report { Report }
import ./request { ProposalEntry, Request, Resolved }
import ./search { WorkLimit }

// Fails with a `json.Error`. An unknown field is an error too, since a misspelled `drains_to` or
// `controls` would otherwise leave plots unprotected.
pub fn parse(text: [u8]) -> Request { json.decode_strict<Request>(text) }

// Decides every proposal. Fails with a `request.Invalid` if the request is inconsistent.
pub fn decide(request: Request, limit: WorkLimit = search.default_work_limit) -> Report {
  // All that `allocate` claims is about this request, and about this report.
  claim if succeeds {
    if request.resolve() returns resolved {
      if allocate(
        resolved.forest, resolved.experiments, resolved.proposals, limit,
      ) returns decisions {
        request.is_read_as(resolved) and result.tells(resolved.forest, decisions)
      }
    }
  }

  // No grant in the report harms, or is harmed by, another or an experiment in the request.
  claim if succeeds {
    any forest: Forest {
      request.describes(forest) and does_no_harm(result, request, forest)
    }
  }

  // Every proposal is answered, and one that's granted gets all of its sets.
  claim if succeeds { answers_each(result, request) }

  resolved = request.resolve()
  decisions = allocate(resolved.forest, resolved.experiments, resolved.proposals, limit)
  report =
    Report.new(resolved.forest, decisions, existing_clashes(resolved.forest, resolved.experiments))
  proof sound_decisions_do_no_harm(request, resolved, decisions, report)
  proof each_proposal_is_answered(request, resolved, decisions, report)
  report
}

spec fn answers_each(report: Report, request: Request) -> Bool {
  report.grants.size + report.refusals.size == request.proposals.size
    and every entry in request.proposals { answers(report, entry) }
}

spec fn answers(report: Report, entry: ProposalEntry) -> Bool {
  (any refusal in report.refusals { refusal.study == entry.name }) or any grant in report.grants {
    grant.study == entry.name and grant.years == entry.years and grant.sets.size == entry.sets
  }
}
