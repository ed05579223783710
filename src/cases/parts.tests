// The parts that the tests of the library and the command build their requests from.

import plots {
  ExperimentEntry, PlotEntry, ProposalEntry, Rectangle, Request, TreatedPlot, TreatmentEntry, Years,
}

pub const creek: [u8] = embed "../../examples/creek.json"

// A 20 m square.
pub fn small_plot(
  name: Str,
  west: Int,
  south: Int = 0,
  soil: Str = "loam",
  trees: Str = "oak",
  drains_to: Str? = none,
  disturbed: Bool = false,
) -> PlotEntry {
  PlotEntry {
    name,
    bounds: Rectangle { west, south, east: west + 20, north: south + 20 },
    soil,
    trees,
    drainage: "dry",
    drains_to: if drains_to is some(next) { [next] } else { [] },
    disturbed,
  }
}

// A 100 m square, on a grid that leaves 10 m between neighbors.
fn grid_plot(name: Str, x: Int, y: Int, soil: Str) -> PlotEntry {
  bounds = Rectangle { west: x * 110, south: y * 110, east: x * 110 + 100, north: y * 110 + 100 }
  PlotEntry { name, bounds, soil, trees: "oak", drainage: "dry" }
}

// One row of the grid, named P1, P2 and so on.
pub fn row(soils: [Str]) -> List<PlotEntry> {
  List.filled_by(soils.size, at => grid_plot("P{at + 1}", at, 0, soils[at]))
}

// On the grid, a burn reaches the next plot on each side, and thinning reaches no other.
pub const burn_and_thin: List<TreatmentEntry> = [
  TreatmentEntry { name: "burn", buffer_m: 10, downhill_m: 0, recovery_years: 5 },
  TreatmentEntry { name: "thin", buffer_m: 0, downhill_m: 0, recovery_years: 2 },
]

pub fn years(first: Int, last: Int) -> Years { Years { first, last } }

pub fn treating(
  name: Str,
  during: Years,
  treatment: Str,
  plot: Str,
  controls: [Str] = [],
) -> ExperimentEntry {
  ExperimentEntry {
    name,
    years: during,
    treated: [TreatedPlot { plot, treatment }],
    controls: controls.map(control => control),
  }
}

// A proposal for three years, with the first priority.
pub fn asking(name: Str, treatment: Str, first: Int = 2027, sets: Int = 1) -> ProposalEntry {
  ProposalEntry { name, priority: 1, years: years(first, first + 2), sets, treatments: [treatment] }
}

// Gives the proposals their priorities in the order listed.
pub fn ranked(proposals: [ProposalEntry]) -> List<ProposalEntry> {
  List.filled_by(proposals.size, at => ProposalEntry { ..proposals[at], priority: at + 1 })
}

pub fn request_on(
  map: [PlotEntry],
  treatments: [TreatmentEntry],
  proposals: [ProposalEntry] = [],
) -> Request {
  Request { plots: map, treatments, proposals: ranked(proposals) }
}
