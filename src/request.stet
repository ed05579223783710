// What the manager supplies, where things refer to each other by name, and how that's checked and
// turned into the numbered form that the rules use.

import json { Json }
import ./conditions { Conditions, NonNegative }
import ./forest { Forest, Habitat, Plot, Treatment, YearCount }
import ./geometry { Meters, Rectangle }
import ./proposals { ControlCount, Positive, Proposal }
import ./studies { Booking, Study, Year, Years, end_of_protection }

pub type Name = Text where not it.is_blank(), "can't be blank"

pub data Request {
  plots: List<PlotEntry>,
  treatments: List<TreatmentEntry>,
  experiments: List<ExperimentEntry> = [],
  proposals: List<ProposalEntry> = [],
}

Request is Json

pub data PlotEntry {
  name: Name,
  bounds: Rectangle,
  soil: Name,
  trees: Name,
  drainage: Name,
  drains_to: List<Name> = [],
  disturbed: Bool = false,
}

// No distance has a default, since one that was forgotten would leave neighbors unprotected.
pub data TreatmentEntry {
  name: Name,
  buffer_m: Meters,
  downhill_m: Meters,
  recovery_years: YearCount,
}

pub data TreatedPlot { plot: Name, treatment: Name }

pub data ExperimentEntry {
  name: Name,
  years: Years,
  treated: List<TreatedPlot> = [],
  controls: List<Name> = [],
  protected_until: Year? = none,
}

pub data ProposalEntry {
  name: Name,
  priority: Positive,
  years: Years,
  sets: Positive,
  treatments: List<Name>,
  controls_per_set: ControlCount = 1,
  soils: List<Name> = [],
  trees: List<Name> = [],
  drainages: List<Name> = [],
  independent: Bool = false,
  undisturbed: Bool = false,
  set_within_m: NonNegative? = none,
  min_area_m2: NonNegative? = none,
  protected_until: Year? = none,
}

pub type Kind = plot | treatment | study

pub type Invalid =
  | repeated_name(kind: Kind, name: Text)
  | unknown_name(kind: Kind, name: Text, used_by: Text)
  | overlapping_plots(Text, Text)
  | no_plots(experiment: Text)
  | no_treatments(proposal: Text)
  | repeated_treatment(proposal: Text, treatment: Text)
  | early_protected_until(study: Text, until: Year, last: Year)

Invalid is Shown {
  fn text(self) -> Text {
    match self {
      :repeated_name(kind, name) => "more than one {kind.name} is named '{name}'"
      :unknown_name(kind, name, user) =>
        "'{user}' names the {kind.name} '{name}', which isn't listed"
      :overlapping_plots(a, b) => "the plots '{a}' and '{b}' overlap"
      :no_plots(experiment) => "'{experiment}' has no plots"
      :no_treatments(proposal) => "'{proposal}' has no treatments"
      :repeated_treatment(proposal, name) => "'{proposal}' lists the treatment '{name}' twice"
      :early_protected_until(study, until, last) =>
        "'{study}' has a protected_until of {until}, before its last year, {last}"
    }
  }
}

pub data Resolved { forest: Forest, experiments: List<Study>, proposals: List<Proposal> }

internal fn Request.resolve(self) -> Resolved {
  claim if succeeds { @is_read_as(result) }

  plot_ids = Index.new(:plot, @plots.map(plot => plot.name))
  treatment_ids = Index.new(:treatment, @treatments.map(treatment => treatment.name))
  _ = Index.new(:study, @experiments.map(study => study.name) + @proposals.map(study => study.name))
  check_no_overlap(@plots)

  forest = Forest.new(
    @plots.map(plot => plot.resolve(plot_ids)),
    @treatments.map(entry => entry.resolve()),
  )
  experiments = @experiments.map(entry => entry.resolve(forest, plot_ids, treatment_ids))
  Resolved { forest, experiments, proposals: @proposals.map(entry => entry.resolve(treatment_ids)) }
}

// Ground that lay in two plots could be granted twice.
fn check_no_overlap(plots: [PlotEntry]) {
  claim succeeds == are_apart(plots)

  for at, plot in plots {
    if plots[..at].first_where(other => other.bounds.overlaps(plot.bounds)) is some(other) {
      fail Invalid.overlapping_plots(other.name, plot.name)
    }
  }
}

// Such a year would protect nothing, and is likely a slip, such as 204 for 2040.
fn check_protected_until(study: Str, years: Years, asked: Year?) {
  if asked is some(until) and until < years.last {
    fail Invalid.early_protected_until(study, until, years.last)
  }
}

type Index { kind: Kind, positions: Map<Text, Size> }

fn Index.new(kind: Kind, names: [Name]) -> Index {
  claim if succeeds { result.indexes(names) }

  var positions = Map<Text, Size>()
  for at, name in names {
    if positions.has(name) { fail Invalid.repeated_name(kind, name) }
    positions[name] = at
  }

  Index { kind, positions }
}

spec fn Index.indexes(self, names: [Name]) -> Bool {
  (every at, name in names { @positions.get(name) == at })
    and every name, at in @positions { at < names.size and names[at] == name }
}

spec fn Index.is_of_plots(self, forest: Forest) -> Bool {
  every name, at in @positions { at < forest.plots.size and forest.plots[at].name == name }
}

spec fn Index.is_of_treatments(self, forest: Forest) -> Bool {
  (every at, treatment in forest.treatments { @positions.get(treatment.name) == at })
    and every name, at in @positions {
      at < forest.treatments.size and forest.treatments[at].name == name
    }
}

fn Index.find(self, name: Str, used_by: Str) -> Size {
  @positions.get(name) else fail Invalid.unknown_name(@kind, name, used_by)
}

fn PlotEntry.resolve(self, plot_ids: Index) -> Plot {
  claim every entries: List<PlotEntry> {
    if succeeds and plot_ids.indexes(entries.map(entry => entry.name)) {
      @is_read_as(entries, result)
    }
  }

  Plot {
    name: @name,
    bounds: @bounds,
    habitat: Habitat { soil: @soil, trees: @trees, drainage: @drainage },
    drains_to: @drains_to.map(name => plot_ids.find(name, @name)),
    is_disturbed: @disturbed,
  }
}

fn TreatmentEntry.resolve(self) -> Treatment {
  Treatment {
    name: @name,
    buffer_m: @buffer_m,
    downhill_m: @downhill_m,
    recovery_years: @recovery_years,
  }
}

fn ExperimentEntry.resolve(self, forest: Forest, plot_ids: Index, treatment_ids: Index) -> Study {
  claim if succeeds and plot_ids.is_of_plots(forest) and treatment_ids.is_of_treatments(forest) {
    @is_read_as(forest, result)
  }

  if @treated.is_empty() and @controls.is_empty() { fail Invalid.no_plots(@name) }
  check_protected_until(@name, @years, @protected_until)
  treatments = @treated.map(entry => treatment_ids.find(entry.treatment, @name))
  protected_until = end_of_protection(forest, @years, treatments, @protected_until)
  var bookings = List<Booking>()
  for at, entry in @treated {
    plot = plot_ids.find(entry.plot, @name)
    bookings.push(Booking { plot, treatment: treatments[at], years: @years, protected_until })
  }

  for name in @controls {
    plot = plot_ids.find(name, @name)
    bookings.push(Booking { plot, treatment: none, years: @years, protected_until })
  }

  Study { name: @name, bookings }
}

fn ProposalEntry.resolve(self, treatment_ids: Index) -> Proposal {
  claim every forest: Forest {
    if succeeds and treatment_ids.is_of_treatments(forest) { @is_read_as(forest, result) }
  }

  check_protected_until(@name, @years, @protected_until)
  if @treatments.is_empty() { fail Invalid.no_treatments(@name) }
  for at, name in @treatments {
    if @treatments[..at].has(name) { fail Invalid.repeated_treatment(@name, name) }
  }

  Proposal {
    name: @name,
    priority: @priority,
    years: @years,
    sets: @sets,
    treatments: @treatments.map(name => treatment_ids.find(name, @name)),
    controls_per_set: @controls_per_set,
    soils: @soils,
    trees: @trees,
    drainages: @drainages,
    conditions: Conditions {
      independent: @independent,
      undisturbed: @undisturbed,
      set_within_m: @set_within_m,
      min_area_m2: @min_area_m2,
    },
    protected_until: @protected_until,
  }
}

// The rest says that the numbered form has all that the manager gave, and nothing else.

internal spec fn Request.is_read_as(self, resolved: Resolved) -> Bool {
  forest = resolved.forest
  @describes(forest)
    and are_distinct(@experiments.map(study => study.name) + @proposals.map(study => study.name))
    and resolved.experiments.size == @experiments.size
    and (every at, entry in @experiments { entry.is_read_as(forest, resolved.experiments[at]) })
    and resolved.proposals.size == @proposals.size
    and every at, entry in @proposals { entry.is_read_as(forest, resolved.proposals[at]) }
}

// The forest has the request's plots and treatments, and a name means only one of them.
internal spec fn Request.describes(self, forest: Forest) -> Bool {
  are_distinct(@plots.map(plot => plot.name))
    and are_distinct(@treatments.map(treatment => treatment.name))
    and are_apart(@plots)
    and forest.plots.size == @plots.size
    and (every at, entry in @plots { entry.is_read_as(@plots, forest.plots[at]) })
    and forest.treatments.size == @treatments.size
    and every at, entry in @treatments { entry.is_read_as(forest.treatments[at]) }
}

pub spec fn are_distinct(names: [Name]) -> Bool {
  every at in 0..names.size {
    every earlier in 0..at { names[earlier] != names[at] }
  }
}

pub spec fn are_apart(plots: [PlotEntry]) -> Bool {
  every at in 0..plots.size {
    every earlier in 0..at { not plots[earlier].bounds.overlaps(plots[at].bounds) }
  }
}

internal spec fn PlotEntry.is_read_as(self, entries: [PlotEntry], plot: Plot) -> Bool {
  plot.name == @name
    and plot.bounds == @bounds
    and plot.habitat.soil == @soil
    and plot.habitat.trees == @trees
    and plot.habitat.drainage == @drainage
    and plot.is_disturbed == @disturbed
    and plot.drains_to.size == @drains_to.size
    and every at, id in plot.drains_to { id < entries.size and entries[id].name == @drains_to[at] }
}

internal spec fn TreatmentEntry.is_read_as(self, treatment: Treatment) -> Bool {
  treatment.name == @name
    and treatment.buffer_m == @buffer_m
    and treatment.downhill_m == @downhill_m
    and treatment.recovery_years == @recovery_years
}

internal spec fn ExperimentEntry.is_read_as(self, forest: Forest, study: Study) -> Bool {
  study.name == @name
    and study.bookings.size > 0
    and (if @protected_until is some(until) { until >= @years.last })
    and are_booked(forest, @treated, @controls, study.bookings)
    and every booking in study.bookings {
      booking.years == @years
        and not booking.needs_undisturbed
        and @is_last_protected_in(forest, booking.protected_until)
    }
}

// The bookings are these treated plots and then these comparison plots.
pub spec fn are_booked(
  forest: Forest,
  treated: [TreatedPlot],
  controls: [Name],
  bookings: [Booking],
) -> Bool {
  bookings.size == treated.size + controls.size
    and (every at, entry in treated { is_treated(forest, entry, bookings[at]) })
    and every at, name in controls { is_control(forest, name, bookings[treated.size + at]) }
}

pub spec fn is_treated(forest: Forest, entry: TreatedPlot, booking: Booking) -> Bool {
  booking.is_in(forest)
    and forest.plots[booking.plot].name == entry.plot
    and booking.treatment is some(id)
    and forest.treatments[id].name == entry.treatment
}

pub spec fn is_control(forest: Forest, name: Text, booking: Booking) -> Bool {
  booking.is_in(forest) and forest.plots[booking.plot].name == name and booking.treatment is none
}

// By the end of `year`, every treatment that's named has recovered and any year that was asked for
// is over. It's the first such year.
internal spec fn ExperimentEntry.is_last_protected_in(self, forest: Forest, year: Int) -> Bool {
  (every treatment in forest.treatments {
    if is_named(@treated, treatment) { year >= @years.last + treatment.recovery_years }
  })
    and (if @protected_until is some(until) { year >= until })
    and (year == @years.last
      or (@protected_until is some(until) and year == until)
      or any treatment in forest.treatments {
        is_named(@treated, treatment) and year == @years.last + treatment.recovery_years
      })
}

internal spec fn ProposalEntry.is_read_as(self, forest: Forest, proposal: Proposal) -> Bool {
  proposal.name == @name
    and proposal.priority == @priority
    and proposal.years == @years
    and proposal.protected_until == @protected_until
    and (if @protected_until is some(until) { until >= @years.last })
    and proposal.sets == @sets
    and proposal.controls_per_set == @controls_per_set
    and proposal.soils == @soils
    and proposal.trees == @trees
    and proposal.drainages == @drainages
    and proposal.conditions.independent == @independent
    and proposal.conditions.undisturbed == @undisturbed
    and proposal.conditions.set_within_m == @set_within_m
    and proposal.conditions.min_area_m2 == @min_area_m2
    and proposal.treatments.size == @treatments.size
    and every at, id in proposal.treatments {
      id < forest.treatments.size and forest.treatments[id].name == @treatments[at]
    }
}

pub spec fn is_named(treated: [TreatedPlot], treatment: Treatment) -> Bool {
  any entry in treated { entry.treatment == treatment.name }
}
