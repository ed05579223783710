// The parts that the tests of the library and the command build their requests from.

import plots {
  ExperimentEntry, PlotEntry, ProposalEntry, Reason, Rectangle, RefusalEntry, Request, TreatedPlot,
  TreatmentEntry, Years,
}

pub const creek: [u8] = embed "../../examples/creek.json"

// A 20 m square.
pub fn small_plot(
  name: Str,
  west: Int,
  south: Int = 0,
  soil: Str = "loam",
  trees: Str = "oak",
  drains_to: Str? = none,
  disturbed: Bool = false,
) -> PlotEntry {
  PlotEntry {
    name,
    bounds: Rectangle { west, south, east: west + 20, north: south + 20 },
    soil,
    trees,
    drainage: "dry",
    drains_to: if drains_to is some(next) { [next] } else { [] },
    disturbed,
  }
}

// Small plots named P1, P2 and so on, that begin this many meters from each other.
pub fn small_row(count: Size, step: Int) -> List<PlotEntry> {
  List.filled_by(count, at => small_plot("P{at + 1}", at * step))
}

// A 100 m square, on a grid that leaves 10 m between neighbors.
fn grid_plot(name: Str, x: Int, y: Int, soil: Str) -> PlotEntry {
  bounds = Rectangle { west: x * 110, south: y * 110, east: x * 110 + 100, north: y * 110 + 100 }
  PlotEntry { name, bounds, soil, trees: "oak", drainage: "dry" }
}

// One row of the grid, named P1, P2 and so on.
pub fn row(soils: [Str]) -> List<PlotEntry> {
  List.filled_by(soils.size, at => grid_plot("P{at + 1}", at, 0, soils[at]))
}

// Each letter is a plot of the grid, and gives its soil. Plots are named by position, as in 3-0.
pub fn drawn_map(rows: [Str]) -> List<PlotEntry> {
  var map = List<PlotEntry>()
  for y, letters in rows {
    for x, letter in letters.char_list() {
      if letter != ' ' { map.push(grid_plot("{x}-{y}", x, y, "{letter}")) }
    }
  }

  map
}

// On the grid, a burn reaches the next plot on each side, and thinning reaches no other.
pub const burn_and_thin: List<TreatmentEntry> = [
  TreatmentEntry { name: "burn", buffer_m: 10, downhill_m: 0, recovery_years: 5 },
  TreatmentEntry { name: "thin", buffer_m: 0, downhill_m: 0, recovery_years: 2 },
]

// On the grid, each of these reaches the eight plots around it.
pub const wide_thin_and_burn: List<TreatmentEntry> = [
  TreatmentEntry { name: "thin", buffer_m: 20, downhill_m: 0, recovery_years: 3 },
  TreatmentEntry { name: "burn", buffer_m: 20, downhill_m: 0, recovery_years: 3 },
]

// For small plots. A burn only reaches across its buffer, and feeding only reaches downhill.
pub const thin_burn_and_feed: List<TreatmentEntry> = [
  TreatmentEntry { name: "thin", buffer_m: 0, downhill_m: 0, recovery_years: 2 },
  TreatmentEntry { name: "burn", buffer_m: 50, downhill_m: 0, recovery_years: 3 },
  TreatmentEntry { name: "feed", buffer_m: 0, downhill_m: 130, recovery_years: 1 },
]

pub fn years(first: Int, last: Int) -> Years { Years { first, last } }

pub fn treating(
  name: Str,
  during: Years,
  treatment: Str,
  plot: Str,
  controls: [Str] = [],
) -> ExperimentEntry {
  ExperimentEntry {
    name,
    years: during,
    treated: [TreatedPlot { plot, treatment }],
    controls: controls.map(control => control),
  }
}

// An experiment that treats nothing, and is under way in a proposal's usual years.
pub fn watching(name: Str, plots: [Str]) -> ExperimentEntry {
  ExperimentEntry { name, years: years(2020, 2035), controls: plots.map(plot => plot) }
}

// A proposal for three years, with the first priority.
pub fn asking(name: Str, treatment: Str, first: Int = 2027, sets: Int = 1) -> ProposalEntry {
  ProposalEntry { name, priority: 1, years: years(first, first + 2), sets, treatments: [treatment] }
}

pub fn asking_for_both(name: Str, sets: Int) -> ProposalEntry {
  ProposalEntry { ..asking(name, "thin", sets: sets), treatments: ["thin", "burn"] }
}

// Gives the proposals their priorities in the order listed.
pub fn ranked(proposals: [ProposalEntry]) -> List<ProposalEntry> {
  List.filled_by(proposals.size, at => ProposalEntry { ..proposals[at], priority: at + 1 })
}

pub fn request_on(
  map: [PlotEntry],
  treatments: [TreatmentEntry],
  proposals: [ProposalEntry] = [],
) -> Request {
  Request { plots: map, treatments, proposals: ranked(proposals) }
}

// Three burns and their comparison plots need seven plots of a row, since a burn reaches the next.
// Counting plots shows room for them here, so only a search that takes a step back finds that they
// don't fit, and limit 0 allows none.
pub fn row_too_short_for_three_burns(proposals: [ProposalEntry]) -> Request {
  request_on(row(["loam"; 6]), burn_and_thin, proposals)
}

pub fn three_burns(name: Str, first: Int = 2027) -> ProposalEntry { asking(name, "burn", first, 3) }

// A refusal that names nothing, and leaves nothing in doubt. A test overrides the fields that it's
// about.
pub fn bare_refusal(study: Str, reason: Reason) -> RefusalEntry {
  RefusalEntry {
    study,
    reason,
    blocked_by: [],
    lists_every_blocker: true,
    would_fit_without: [],
    each_must_give_way: true,
    would_fit_dropping: [],
    lists_every_condition: true,
    waits_on: [],
  }
}
