// The decisions as the manager gets them, with names in place of numbers.

import json { Json }
import ./allocation { Decision, Grant }
import ./forest { Forest }
import ./proposals { Proposal }
import ./refusals { Reason, Refusal }
import ./request { Name, TreatedPlot }
import ./studies { Booking, Years, end_of_recovery }

// Grants and refusals are each in the order that they were decided.
pub data Report {
  grants: List<GrantEntry>,
  refusals: List<RefusalEntry>,
  existing_clashes: List<(Text, Text)>,
}

Report is Json

pub data GrantEntry {
  study: Text,
  years: Years,
  protected_until: Int,
  sets: List<PlotSet>,
  undisturbed_plots_treated: Int,
  // False if the search gave up while a grant of less undisturbed ground was possible.
  is_least_disturbing: Bool,
}

pub data PlotSet {
  soil: Text,
  trees: Text,
  drainage: Text,
  treated: List<TreatedPlot>,
  controls: List<Name>,
}

pub data RefusalEntry {
  study: Text,
  reason: Reason,
  blocked_by: List<BlockerEntry>,
  // False if the search gave up while more blockers, or more of their plots, were possible.
  lists_every_blocker: Bool,
  would_fit_without: List<Text>,
}

pub data BlockerEntry { study: Text, plots: List<Text> }

pub fn Report.new(
  forest: Forest,
  decisions: [Decision],
  take existing_clashes: List<(Text, Text)>,
) -> Report {
  var report = Report { grants: [], refusals: [], existing_clashes }
  for decision in decisions {
    match decision.verdict {
      :granted(grant) => report.grants.push(grant_entry(forest, decision.proposal, grant))
      :refused(refusal) => report.refusals.push(refusal_entry(forest, decision.proposal, refusal))
    }
  }

  report
}

fn grant_entry(forest: Forest, proposal: Proposal, grant: Grant) -> GrantEntry {
  GrantEntry {
    study: proposal.name,
    years: proposal.years,
    protected_until: end_of_recovery(forest, proposal.years, proposal.treatments),
    sets: grant.study.bookings.chunks(proposal.set_size())
      .map(bookings => plot_set(forest, bookings)),
    undisturbed_plots_treated: grant.undisturbed.treated,
    is_least_disturbing: grant.is_best,
  }
}

fn plot_set(forest: Forest, bookings: [Booking]) -> PlotSet {
  var treated = List<TreatedPlot>(), controls = List<Name>()
  for booking in bookings {
    plot = forest.plots[booking.plot].name
    match booking.treatment {
      some(id) => treated.push(TreatedPlot { plot, treatment: forest.treatments[id].name })
      none => controls.push(plot)
    }
  }

  habitat = forest.plots[bookings[0].plot].habitat
  PlotSet {
    soil: habitat.soil,
    trees: habitat.trees,
    drainage: habitat.drainage,
    treated,
    controls,
  }
}

fn refusal_entry(forest: Forest, proposal: Proposal, refusal: Refusal) -> RefusalEntry {
  RefusalEntry {
    study: proposal.name,
    reason: refusal.reason,
    blocked_by: refusal.blocked_by.map(blocker => BlockerEntry {
      study: blocker.study,
      plots: blocker.plots.map(id => forest.plots[id].name),
    }),
    lists_every_blocker: refusal.lists_every_blocker,
    would_fit_without: refusal.would_fit_without,
  }
}
