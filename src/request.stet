// What the manager supplies, where things refer to each other by name, and how that's checked and
// turned into the numbered form that the rules use.

import json { Json }
import ./forest { Forest, Habitat, Plot, Treatment, YearCount }
import ./geometry { Meters, Rectangle }
import ./proposals { ControlCount, Positive, Proposal }
import ./studies { Booking, Study, Years, end_of_recovery }

pub type Name = Text where not it.is_blank(), "can't be blank"

pub data Request {
  plots: List<PlotEntry>,
  treatments: List<TreatmentEntry>,
  experiments: List<ExperimentEntry> = [],
  proposals: List<ProposalEntry> = [],
}

Request is Json

pub data PlotEntry {
  name: Name,
  bounds: Rectangle,
  soil: Name,
  trees: Name,
  drainage: Name,
  drains_to: List<Name> = [],
  disturbed: Bool = false,
}

// No distance has a default, since one that was forgotten would leave neighbors unprotected.
pub data TreatmentEntry {
  name: Name,
  buffer_m: Meters,
  downhill_m: Meters,
  recovery_years: YearCount,
}

pub data TreatedPlot { plot: Name, treatment: Name }

pub data ExperimentEntry {
  name: Name,
  years: Years,
  treated: List<TreatedPlot> = [],
  controls: List<Name> = [],
}

pub data ProposalEntry {
  name: Name,
  priority: Positive,
  years: Years,
  sets: Positive,
  treatments: List<Name>,
  controls_per_set: ControlCount = 1,
  soils: List<Name> = [],
  trees: List<Name> = [],
  drainages: List<Name> = [],
}

pub type Kind = plot | treatment | study

pub type Invalid =
  | repeated_name(kind: Kind, name: Text)
  | unknown_name(kind: Kind, name: Text, used_by: Text)
  | overlapping_plots(Text, Text)
  | no_treatments(proposal: Text)
  | repeated_treatment(proposal: Text, treatment: Text)

Invalid is Shown {
  fn text(self) -> Text {
    match self {
      :repeated_name(kind, name) => "more than one {kind.name} is named '{name}'"
      :unknown_name(kind, name, user) =>
        "'{user}' names the {kind.name} '{name}', which isn't listed"
      :overlapping_plots(a, b) => "the plots '{a}' and '{b}' overlap"
      :no_treatments(proposal) => "'{proposal}' has no treatments"
      :repeated_treatment(proposal, name) => "'{proposal}' lists the treatment '{name}' twice"
    }
  }
}

pub data Resolved { forest: Forest, experiments: List<Study>, proposals: List<Proposal> }

pub fn Request.resolve(self) -> Resolved {
  plot_ids = Index.new(:plot, @plots.map(plot => plot.name))
  treatment_ids = Index.new(:treatment, @treatments.map(treatment => treatment.name))
  _ = Index.new(:study, @experiments.map(study => study.name) + @proposals.map(study => study.name))
  check_no_overlap(@plots)

  forest = Forest.new(
    @plots.map(plot => plot.resolve(plot_ids)),
    @treatments.map(entry => entry.resolve()),
  )
  experiments = @experiments.map(entry => entry.resolve(forest, plot_ids, treatment_ids))
  Resolved { forest, experiments, proposals: @proposals.map(entry => entry.resolve(treatment_ids)) }
}

// Ground that lay in two plots could be granted twice.
fn check_no_overlap(plots: [PlotEntry]) {
  for at, plot in plots {
    if plots[..at].first_where(other => other.bounds.overlaps(plot.bounds)) is some(other) {
      fail Invalid.overlapping_plots(other.name, plot.name)
    }
  }
}

type Index { kind: Kind, positions: Map<Text, Size> }

fn Index.new(kind: Kind, names: [Name]) -> Index {
  var positions = Map<Text, Size>()
  for at, name in names {
    if positions.has(name) { fail Invalid.repeated_name(kind, name) }
    positions[name] = at
  }

  Index { kind, positions }
}

fn Index.find(self, name: Str, used_by: Str) -> Size {
  @positions.get(name) else fail Invalid.unknown_name(@kind, name, used_by)
}

fn PlotEntry.resolve(self, plot_ids: Index) -> Plot {
  Plot {
    name: @name,
    bounds: @bounds,
    habitat: Habitat { soil: @soil, trees: @trees, drainage: @drainage },
    drains_to: @drains_to.map(name => plot_ids.find(name, @name)),
    is_disturbed: @disturbed,
  }
}

fn TreatmentEntry.resolve(self) -> Treatment {
  Treatment {
    name: @name,
    buffer_m: @buffer_m,
    downhill_m: @downhill_m,
    recovery_years: @recovery_years,
  }
}

fn ExperimentEntry.resolve(self, forest: Forest, plot_ids: Index, treatment_ids: Index) -> Study {
  treatments = @treated.map(entry => treatment_ids.find(entry.treatment, @name))
  protected_until = end_of_recovery(forest, @years, treatments)
  var bookings = List<Booking>()
  for at, entry in @treated {
    plot = plot_ids.find(entry.plot, @name)
    bookings.push(Booking { plot, treatment: treatments[at], years: @years, protected_until })
  }

  for name in @controls {
    plot = plot_ids.find(name, @name)
    bookings.push(Booking { plot, treatment: none, years: @years, protected_until })
  }

  Study { name: @name, bookings }
}

fn ProposalEntry.resolve(self, treatment_ids: Index) -> Proposal {
  if @treatments.is_empty() { fail Invalid.no_treatments(@name) }
  for at, name in @treatments {
    if @treatments[..at].has(name) { fail Invalid.repeated_treatment(@name, name) }
  }

  Proposal {
    name: @name,
    priority: @priority,
    years: @years,
    sets: @sets,
    treatments: @treatments.map(name => treatment_ids.find(name, @name)),
    controls_per_set: @controls_per_set,
    soils: @soils,
    trees: @trees,
    drainages: @drainages,
  }
}
