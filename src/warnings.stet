// Finds what a manager should know about a request, though it changes no decision.

import ./forest { Forest, PlotId }
import ./proposals { Proposal }
import ./studies { Study, clash }

// Pairs of existing experiments that already clash. They stay where they are.
pub fn existing_clashes(forest: Forest, experiments: [Study]) -> List<(Text, Text)> {
  var pairs = List<(Text, Text)>()
  for at, later in experiments {
    for earlier in experiments[..at] {
      if earlier.bookings.any(a => later.bookings.any(b => clash(forest, a, b))) {
        pairs.push((earlier.name, later.name))
      }
    }
  }

  pairs
}

// An existing experiment, and the comparison plots that its own treatments reach, in the map's
// order.
pub data SpoiledControls { study: Text, plots: List<Text> }

pub fn spoiled_controls(forest: Forest, experiments: [Study]) -> List<SpoiledControls> {
  var spoiled = List<SpoiledControls>()
  for study in experiments {
    plots = reached_controls(forest, study).map(id => forest.plots[id].name)
    if not plots.is_empty() { spoiled.push(SpoiledControls { study: study.name, plots }) }
  }

  spoiled
}

// A study's plots all have the same years, so only reach matters. A treatment reaches its own plot.
fn reached_controls(forest: Forest, study: Study) -> List<PlotId> {
  controls =
    study.bookings.filter(booking => booking.treatment is none).map(booking => booking.plot)
  Set.of(controls)
    .keys()
    .sorted()
    .filter(
      plot => study.bookings.any(
        booking => booking.treatment is some(id) and forest.reaches(id, booking.plot, plot)
      )
    )
}

pub type HabitatField = soil | trees | drainage

// A value that a proposal accepts and no plot has, which may be a misspelling.
pub data UnknownGround { study: Text, field: HabitatField, value: Text }

// By proposal, then by field, and then as listed, each once.
pub fn unknown_ground(forest: Forest, proposals: [Proposal]) -> List<UnknownGround> {
  soils = Set.of(forest.plots.map(plot => plot.habitat.soil))
  trees = Set.of(forest.plots.map(plot => plot.habitat.trees))
  drainages = Set.of(forest.plots.map(plot => plot.habitat.drainage))
  proposals.flat_map(
    proposal => unknown_values(proposal.name, :soil, proposal.soils, soils)
      + unknown_values(proposal.name, :trees, proposal.trees, trees)
      + unknown_values(proposal.name, :drainage, proposal.drainages, drainages)
  )
}

fn unknown_values(
  study: Str,
  field: HabitatField,
  accepted: [Text],
  on_map: Set<Text>,
) -> List<UnknownGround> {
  Set.of(accepted).difference(on_map).map(value => UnknownGround { study, field, value })
}
