// Finds what a manager should know about a request, though it changes no decision.

import ./forest { Forest }
import ./proposals { Proposal }

pub type HabitatField = soil | trees | drainage

// A value that a proposal accepts and no plot has, which may be a misspelling.
pub data UnknownGround { study: Text, field: HabitatField, value: Text }

// By proposal, then by field, and then as listed, each once.
pub fn unknown_ground(forest: Forest, proposals: [Proposal]) -> List<UnknownGround> {
  soils = Set.of(forest.plots.map(plot => plot.habitat.soil))
  trees = Set.of(forest.plots.map(plot => plot.habitat.trees))
  drainages = Set.of(forest.plots.map(plot => plot.habitat.drainage))
  proposals.flat_map(
    proposal => unknown_values(proposal.name, :soil, proposal.soils, soils)
      + unknown_values(proposal.name, :trees, proposal.trees, trees)
      + unknown_values(proposal.name, :drainage, proposal.drainages, drainages)
  )
}

fn unknown_values(
  study: Str,
  field: HabitatField,
  accepted: [Text],
  on_map: Set<Text>,
) -> List<UnknownGround> {
  Set.of(accepted).difference(on_map).map(value => UnknownGround { study, field, value })
}
