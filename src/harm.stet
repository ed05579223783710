// Rules 1 and 2 as a manager would check them: from the names in the request and the report, a plot
// and a year at a time. This module is only for proofs.

import ./allocation { Decision, Grant, coexist, is_sound }
import ./forest { Forest, PlotId }
import ./proposals { Proposal }
import ./report { GrantEntry, Report }
import ./request {
  ExperimentEntry, Name, Request, Resolved, TreatedPlot, are_distinct, is_control, is_treated,
}
import ./studies { Study, Years, affects, is_protected }

part proofs/harm

// A study as the request or the report gives it.
pub spec data Footprint { years: Years, treated: List<TreatedPlot>, controls: List<Name> }

pub spec fn of_experiment(entry: ExperimentEntry) -> Footprint {
  Footprint { years: entry.years, treated: entry.treated, controls: entry.controls }
}

pub spec fn of_grant(entry: GrantEntry) -> Footprint {
  Footprint {
    years: entry.years,
    treated: entry.sets.flat_map(set => set.treated),
    controls: entry.sets.flat_map(set => set.controls),
  }
}

// The plot is one of the study's, which has begun, and is still running or recovering.
pub spec fn Footprint.protects(self, forest: Forest, plot: PlotId, year: Int) -> Bool {
  plot < forest.plots.size
    and ((any name in @controls { name == forest.plots[plot].name })
      or any entry in @treated { entry.plot == forest.plots[plot].name })
    and @years.first <= year
    and (year <= @years.last or any entry in @treated {
      any treatment in forest.treatments {
        treatment.name == entry.treatment and year <= @years.last + treatment.recovery_years
      }
    })
}

// One of the study's treatments reaches the plot, and hasn't yet recovered.
pub spec fn Footprint.touches(self, forest: Forest, plot: PlotId, year: Int) -> Bool {
  plot < forest.plots.size and any entry in @treated {
    any source in 0..forest.plots.size {
      any id in 0..forest.treatments.size {
        forest.plots[source].name == entry.plot
          and forest.treatments[id].name == entry.treatment
          and @years.first <= year <= @years.last + forest.treatments[id].recovery_years
          and forest.reaches(id, source, plot)
      }
    }
  }
}

// Neither study holds or touches a plot while the other has it protected.
pub spec fn are_harmless(forest: Forest, a: Footprint, b: Footprint) -> Bool {
  every plot in 0..forest.plots.size {
    every year: Int {
      not (a.protects(forest, plot, year) and b.protects(forest, plot, year))
        and not (a.touches(forest, plot, year) and b.protects(forest, plot, year))
        and not (b.touches(forest, plot, year) and a.protects(forest, plot, year))
    }
  }
}

pub spec fn does_no_harm(report: Report, request: Request, forest: Forest) -> Bool {
  every at, grant in report.grants {
    (every entry in request.experiments {
      are_harmless(forest, of_grant(grant), of_experiment(entry))
    })
      and every earlier in 0..at {
        are_harmless(forest, of_grant(grant), of_grant(report.grants[earlier]))
      }
  }
}
