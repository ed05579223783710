// Says that no study spoils another, and that conditions are never bent, as a manager would check
// it: from the names in the request and the report, a plot and a year at a time. This module is
// only for proofs.

import ./allocation { Decision, Grant, coexist, is_sound }
import ./forest { Forest, Plot, PlotId }
import ./proposals { Proposal }
import ./report { GrantEntry, PlotSet, Report }
import ./request {
  ExperimentEntry, Name, ProposalEntry, Request, Resolved, TreatedPlot, are_distinct, is_control,
  is_treated,
}
import ./studies { Booking, Study, Years, affects, is_protected }

part proofs/conditions, proofs/harm

// A study as the request or the report gives it.
pub spec data Footprint {
  years: Years,
  protected_until: Int,  // The year that's written there, or else its last.
  treated: List<TreatedPlot>,
  controls: List<Name>,
}

pub spec fn of_experiment(entry: ExperimentEntry) -> Footprint {
  Footprint {
    years: entry.years,
    protected_until: entry.protected_until else entry.years.last,
    treated: entry.treated,
    controls: entry.controls,
  }
}

pub spec fn of_grant(entry: GrantEntry) -> Footprint {
  Footprint {
    years: entry.years,
    protected_until: entry.protected_until,
    treated: entry.sets.flat_map(set => set.treated),
    controls: entry.sets.flat_map(set => set.controls),
  }
}

// The plot is one of the study's, which has begun, and is still running, recovering or within its
// `protected_until`.
pub spec fn Footprint.protects(self, forest: Forest, plot: PlotId, year: Int) -> Bool {
  plot < forest.plots.size
    and ((any name in @controls { name == forest.plots[plot].name })
      or any entry in @treated { entry.plot == forest.plots[plot].name })
    and @years.first <= year
    and (year <= @years.last or year <= @protected_until or any entry in @treated {
      any treatment in forest.treatments {
        treatment.name == entry.treatment and year <= @years.last + treatment.recovery_years
      }
    })
}

// One of the study's treatments reaches the plot, and hasn't yet recovered.
pub spec fn Footprint.touches(self, forest: Forest, plot: PlotId, year: Int) -> Bool {
  plot < forest.plots.size and any entry in @treated {
    any source in 0..forest.plots.size {
      any id in 0..forest.treatments.size {
        forest.plots[source].name == entry.plot
          and forest.treatments[id].name == entry.treatment
          and @years.first <= year <= @years.last + forest.treatments[id].recovery_years
          and forest.reaches(id, source, plot)
      }
    }
  }
}

// Neither study holds or touches a plot while the other has it protected.
pub spec fn are_harmless(forest: Forest, a: Footprint, b: Footprint) -> Bool {
  every plot in 0..forest.plots.size {
    every year: Int {
      not (a.protects(forest, plot, year) and b.protects(forest, plot, year))
        and not (a.touches(forest, plot, year) and b.protects(forest, plot, year))
        and not (b.touches(forest, plot, year) and a.protects(forest, plot, year))
    }
  }
}

pub spec fn does_no_harm(report: Report, request: Request, forest: Forest) -> Bool {
  every at, grant in report.grants {
    (every entry in request.experiments {
      are_harmless(forest, of_grant(grant), of_experiment(entry))
    })
      and every earlier in 0..at {
        are_harmless(forest, of_grant(grant), of_grant(report.grants[earlier]))
      }
  }
}

// Each grant meets its proposal's conditions, counting every experiment and every other grant.
pub spec fn bends_no_condition(report: Report, request: Request, forest: Forest) -> Bool {
  every grant in report.grants {
    any asked in request.proposals {
      asked.name == grant.study and has_its_conditions(report, request, forest, asked, grant)
    }
  }
}

pub spec fn has_its_conditions(
  report: Report,
  request: Request,
  forest: Forest,
  asked: ProposalEntry,
  grant: GrantEntry,
) -> Bool {
  footprint = of_grant(grant)
  (if asked.independent { footprint.is_independent(forest) })
    and (if asked.undisturbed { footprint.is_undisturbed(report, request, forest) })
    and (if asked.set_within_m is some(most) {
      every set in grant.sets { is_within(forest, set, most) }
    })
    and if asked.min_area_m2 is some(least) { footprint.has_areas_from(forest, least) }
}

pub spec fn Footprint.has(self, plot: Plot) -> Bool { is_among(plot, @treated, @controls) }

pub spec fn is_among(plot: Plot, treated: [TreatedPlot], controls: [Name]) -> Bool {
  (any name in controls { name == plot.name }) or any entry in treated { entry.plot == plot.name }
}

pub spec fn Footprint.is_independent(self, forest: Forest) -> Bool {
  every entry in @treated {
    every id, treatment in forest.treatments {
      every source, from in forest.plots {
        every target, to in forest.plots {
          if treatment.name == entry.treatment and from.name == entry.plot and @has(to) {
            source == target or not forest.reaches(id, source, target)
          }
        }
      }
    }
  }
}

pub spec fn Footprint.is_undisturbed(
  self,
  report: Report,
  request: Request,
  forest: Forest,
) -> Bool {
  (every plot in forest.plots { not (@has(plot) and plot.is_disturbed) })
    and (every entry in request.experiments { @is_spared_by(forest, of_experiment(entry)) })
    and every other in report.grants { @is_spared_by(forest, of_grant(other)) }
}

// If the other study began in an earlier year, it treated none of this one's plots.
pub spec fn Footprint.is_spared_by(self, forest: Forest, other: Footprint) -> Bool {
  other.years.first >= @years.first or every plot in forest.plots {
    every entry in other.treated { not (entry.plot == plot.name and @has(plot)) }
  }
}

pub spec fn is_within(forest: Forest, set: PlotSet, most: Int) -> Bool {
  every a in forest.plots {
    every b in forest.plots {
      if is_among(a, set.treated, set.controls) and is_among(b, set.treated, set.controls) {
        a.bounds.squared_distance(b.bounds) <= most * most
      }
    }
  }
}

pub spec fn Footprint.has_areas_from(self, forest: Forest, least: Int) -> Bool {
  every plot in forest.plots {
    bounds = plot.bounds
    if @has(plot) {
      (bounds.east - bounds.west) * (bounds.north - bounds.south) >= least
    }
  }
}
