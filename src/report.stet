// The decisions as the manager gets them, with names in place of numbers.

import json { Json }
import ./allocation { Decision, Grant }
import ./conditions { Condition }
import ./forest { Forest }
import ./proposals { Proposal }
import ./refusals { Blocker, Reason, Refusal }
import ./request { Name, TreatedPlot, are_booked }
import ./studies { Booking, Years, end_of_protection }
import ./warnings { SpoiledControls, UnknownGround }

// Grants and refusals are each in the order that they were decided.
pub data Report {
  grants: List<GrantEntry>,
  refusals: List<RefusalEntry>,
  existing_clashes: List<(Text, Text)>,
  spoiled_controls: List<SpoiledControls>,
  unknown_ground: List<UnknownGround>,
}

Report is Json

pub data GrantEntry {
  study: Text,
  years: Years,
  // The end of its recovery, or the year that its proposal gave if that's later.
  protected_until: Int,
  sets: List<PlotSet>,
  undisturbed_plots_treated: Int,
  // False if the search gave up while a grant of less undisturbed ground was possible.
  is_least_disturbing: Bool,
  // The proposals that were left undecided before this one. The grant is provisional if there are
  // any.
  waits_on: List<Text>,
}

pub fn GrantEntry.is_provisional(self) -> Bool { not @waits_on.is_empty() }

pub data PlotSet {
  soil: Text,
  trees: Text,
  drainage: Text,
  treated: List<TreatedPlot>,
  controls: List<Name>,
}

pub data RefusalEntry {
  study: Text,
  reason: Reason,
  blocked_by: List<BlockerEntry>,
  // False if the search gave up while more blockers, or more of their plots, were possible.
  lists_every_blocker: Bool,
  would_fit_without: List<Text>,
  // False if the search gave up while it might fit with one of those left in place.
  each_must_give_way: Bool,
  // Each condition whose removal alone would let it fit beside the other studies.
  would_fit_dropping: List<Condition>,
  // False if the search gave up while that list might have had another.
  lists_every_condition: Bool,
  // If a provisional grant may be what keeps it out, the proposals that were left undecided before
  // this one. The refusal is then provisional.
  waits_on: List<Text>,
}

pub fn RefusalEntry.is_provisional(self) -> Bool { not @waits_on.is_empty() }

pub data BlockerEntry { study: Text, plots: List<Text> }

internal fn Report.new(
  forest: Forest,
  decisions: [Decision],
  take existing_clashes: List<(Text, Text)>,
  take spoiled_controls: List<SpoiledControls>,
  take unknown_ground: List<UnknownGround>,
) -> Report {
  proved require every decision in decisions {
    if decision.verdict is :granted(grant) {
      decision.proposal.has_full_sets(forest, grant.study.bookings)
    }
  }

  claim result.tells(forest, decisions)
  claim result.tells_which_grants_wait(decisions)
  claim result.tells_which_refusals_wait(decisions)
  claim result.existing_clashes == old existing_clashes
  claim result.spoiled_controls == old spoiled_controls
  claim result.unknown_ground == old unknown_ground

  var report = Report {
    grants: [],
    refusals: [],
    existing_clashes,
    spoiled_controls,
    unknown_ground,
  }

  var undecided = List<Text>(), is_ground_in_doubt = false
  for turn, decision in decisions {
    invariant undecided == undecided_in(decisions[..turn])
    invariant is_ground_in_doubt == follows_a_provisional_grant(decisions, turn)

    proposal = decision.proposal
    match decision.verdict {
      :granted(grant) => {
        report.grants.push(grant_entry(forest, proposal, grant, undecided))
        if not undecided.is_empty() { is_ground_in_doubt = true }
      }
      :refused(refusal) => {
        is_provisional = is_ground_in_doubt and refusal.reason is :blocked | :unexplained
        waits_on: [Text] = if is_provisional { undecided } else { [] }
        report.refusals.push(refusal_entry(forest, proposal, refusal, waits_on))
        if refusal.reason is :undecided { undecided.push(proposal.name) }
      }
    }
  }

  report
}

fn grant_entry(forest: Forest, proposal: Proposal, grant: Grant, waits_on: [Text]) -> GrantEntry {
  proved require proposal.has_full_sets(forest, grant.study.bookings)
  claim result.tells(forest, proposal, grant) and result.waits_on == waits_on

  bookings = grant.study.bookings
  size = proposal.set_size()
  var sets = List<PlotSet>()
  for at in 0..proposal.sets {
    proof sets_are_whole(forest, proposal, bookings, at)
    sets.push(plot_set(forest, bookings[at * size..at * size + size]))
  }

  GrantEntry {
    study: proposal.name,
    years: proposal.years,
    protected_until: end_of_protection(
      forest, proposal.years, proposal.treatments, proposal.protected_until,
    ),
    sets,
    undisturbed_plots_treated: grant.undisturbed.treated,
    is_least_disturbing: grant.is_best,
    waits_on,
  }
}

fn plot_set(forest: Forest, bookings: [Booking]) -> PlotSet {
  claim every count in 0..=bookings.size {
    if is_one_set(forest, bookings, count) {
      result.lists(forest, bookings) and result.treated.size == count
    }
  }

  var treated = List<TreatedPlot>(), controls = List<Name>()
  for booking in bookings {
    plot = forest.plots[booking.plot].name
    match booking.treatment {
      some(id) => treated.push(TreatedPlot { plot, treatment: forest.treatments[id].name })
      none => controls.push(plot)
    }
  }

  habitat = forest.plots[bookings[0].plot].habitat
  PlotSet {
    soil: habitat.soil,
    trees: habitat.trees,
    drainage: habitat.drainage,
    treated,
    controls,
  }
}

fn refusal_entry(
  forest: Forest,
  proposal: Proposal,
  refusal: Refusal,
  waits_on: [Text],
) -> RefusalEntry {
  claim result.tells(forest, proposal, refusal) and result.waits_on == waits_on

  RefusalEntry {
    study: proposal.name,
    reason: refusal.reason,
    blocked_by: refusal.blocked_by.map(blocker => BlockerEntry {
      study: blocker.study,
      plots: blocker.plots.map(id => forest.plots[id].name),
    }),
    lists_every_blocker: refusal.lists_every_blocker,
    would_fit_without: refusal.would_fit_without,
    each_must_give_way: refusal.each_must_give_way,
    would_fit_dropping: refusal.would_fit_dropping,
    lists_every_condition: refusal.lists_every_condition,
    waits_on,
  }
}

// The rest says that a report has each decision, with the right names, and nothing else.

internal spec fn Report.tells(self, forest: Forest, decisions: [Decision]) -> Bool {
  granted = decisions.filter(decision => decision.verdict is :granted(_))
  refused = decisions.filter(decision => decision.verdict is :refused(_))
  @grants.size == granted.size
    and (every at, decision in granted {
      decision.verdict is :granted(grant) and @grants[at].tells(forest, decision.proposal, grant)
    })
    and @refusals.size == refused.size
    and every at, decision in refused {
      decision.verdict is :refused(refusal)
        and @refusals[at].tells(forest, decision.proposal, refusal)
    }
}

// Each grant waits on just the proposals that were left undecided before its turn, in that order.
internal spec fn Report.tells_which_grants_wait(self, decisions: [Decision]) -> Bool {
  every grant in @grants {
    any turn, decision in decisions {
      decision.proposal.name == grant.study and grant.waits_on == undecided_in(decisions[..turn])
    }
  }
}

// A `blocked` or `unexplained` refusal after any provisional grant waits on the same ones that a
// grant would. No other refusal waits.
internal spec fn Report.tells_which_refusals_wait(self, decisions: [Decision]) -> Bool {
  every refusal in @refusals {
    any turn, decision in decisions {
      decision.proposal.name == refusal.study
        and if refusal.reason is :blocked | :unexplained
            and follows_a_provisional_grant(decisions, turn) {
              refusal.waits_on == undecided_in(decisions[..turn])
            } else {
              refusal.waits_on.is_empty()
            }
    }
  }
}

spec fn follows_a_provisional_grant(decisions: [Decision], turn: Int) -> Bool {
  any earlier, decision in decisions {
    earlier < turn
      and decision.verdict is :granted(_)
      and undecided_in(decisions[..earlier]).size > 0
  }
}

internal spec fn undecided_in(decisions: [Decision]) -> [Text] {
  decisions
    .filter(decision => decision.verdict is :refused(Refusal { reason: :undecided, .. }))
    .map(decision => decision.proposal.name)
}

internal spec fn GrantEntry.tells(self, forest: Forest, proposal: Proposal, grant: Grant) -> Bool {
  bookings = grant.study.bookings
  @study == proposal.name
    and (every booking in bookings {
      booking.years == @years and booking.protected_until == @protected_until
    })
    and @sets.size == proposal.sets
    and (every at, set in @sets { set.is_set(at, forest, proposal, bookings) })
    and @undisturbed_plots_treated == grant.undisturbed.treated
    and @is_least_disturbing == grant.is_best
}

internal spec fn PlotSet.is_set(
  self,
  at: Int,
  forest: Forest,
  proposal: Proposal,
  bookings: [Booking],
) -> Bool {
  size = proposal.treatments.size + proposal.controls_per_set
  0 <= at * size <= bookings.size - size
    and @treated.size == proposal.treatments.size
    and @lists(forest, bookings[at * size..at * size + size])
}

internal spec fn PlotSet.lists(self, forest: Forest, bookings: [Booking]) -> Bool {
  are_booked(forest, @treated, @controls, bookings) and every booking in bookings {
    booking.is_in(forest)
      and forest.plots[booking.plot].habitat.soil == @soil
      and forest.plots[booking.plot].habitat.trees == @trees
      and forest.plots[booking.plot].habitat.drainage == @drainage
  }
}

// The bookings match, and just the first `count` are treated.
spec fn is_one_set(forest: Forest, bookings: [Booking], count: Int) -> Bool {
  (every booking in bookings { booking.is_in(forest) }) and every at, booking in bookings {
    (booking.treatment is not none) == (at < count)
      and forest.plots[booking.plot].habitat == forest.plots[bookings[0].plot].habitat
  }
}

internal spec fn RefusalEntry.tells(
  self,
  forest: Forest,
  proposal: Proposal,
  refusal: Refusal,
) -> Bool {
  @study == proposal.name
    and @reason == refusal.reason
    and @lists_every_blocker == refusal.lists_every_blocker
    and @would_fit_without == refusal.would_fit_without
    and @each_must_give_way == refusal.each_must_give_way
    and @would_fit_dropping == refusal.would_fit_dropping
    and @lists_every_condition == refusal.lists_every_condition
    and @blocked_by.size == refusal.blocked_by.size
    and every at, blocker in refusal.blocked_by { @blocked_by[at].tells(forest, blocker) }
}

internal spec fn BlockerEntry.tells(self, forest: Forest, blocker: Blocker) -> Bool {
  @study == blocker.study and @plots.size == blocker.plots.size and every at, id in blocker.plots {
    id < forest.plots.size and forest.plots[id].name == @plots[at]
  }
}

proof fn sets_are_whole(forest: Forest, proposal: Proposal, bookings: [Booking], at: Int) {
  spec size = proposal.treatments.size + proposal.controls_per_set

  require proposal.has_full_sets(forest, bookings), 0 <= at < proposal.sets

  claim at * size + size <= bookings.size
  claim is_one_set(forest, bookings[at * size..at * size + size], proposal.treatments.size)
}
