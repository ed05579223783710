// Carries what's proved of bookings over to the names that stand for them.

part of harm

pub proof fn sound_decisions_do_no_harm(
  request: Request,
  resolved: Resolved,
  decisions: [Decision],
  report: Report,
) {
  spec forest = resolved.forest

  require request.is_read_as(resolved), report.tells(forest, decisions)
  require every at in 0..decisions.size { is_sound(forest, resolved.experiments, decisions, at) }

  claim does_no_harm(report, request, forest)

  spec granted = decisions.filter(decision => decision.verdict is :granted(_))
  prove has_distinct_names(forest)
  grants_stay_sound(forest, resolved.experiments, decisions)
  prove every at, entry in request.experiments {
    is_covered(forest, of_experiment(entry), resolved.experiments[at])
  } by {
    experiments_are_covered(forest, entry, resolved.experiments[at])
  }

  prove every at in 0..granted.size {
    every other, entry in request.experiments {
      are_harmless(forest, of_grant(report.grants[at]), of_experiment(entry))
    }
  } by {
    if granted[at].verdict is :granted(grant) {
      grants_are_covered(forest, report.grants[at], granted[at].proposal, grant)
      coexisting_is_harmless(
        forest,
        of_grant(report.grants[at]),
        grant.study,
        of_experiment(entry),
        resolved.experiments[other],
      )
    }
  }

  prove every at in 0..granted.size {
    every earlier in 0..at {
      are_harmless(forest, of_grant(report.grants[at]), of_grant(report.grants[earlier]))
    }
  } by {
    if granted[at].verdict is :granted(grant) and granted[earlier].verdict is :granted(other) {
      grants_are_covered(forest, report.grants[at], granted[at].proposal, grant)
      grants_are_covered(forest, report.grants[earlier], granted[earlier].proposal, other)
      coexisting_is_harmless(
        forest,
        of_grant(report.grants[at]),
        grant.study,
        of_grant(report.grants[earlier]),
        other.study,
      )
    }
  }
}

proof fn grants_stay_sound(forest: Forest, experiments: [Study], decisions: [Decision]) {
  spec granted = decisions.filter(decision => decision.verdict is :granted(_))

  require every at in 0..decisions.size { is_sound(forest, experiments, decisions, at) }

  claim every at in 0..granted.size { is_sound(forest, experiments, granted, at) }
}

spec fn has_distinct_names(forest: Forest) -> Bool {
  (every at, a in forest.plots {
    every other, b in forest.plots { at == other or a.name != b.name }
  })
    and every at, a in forest.treatments {
      every other, b in forest.treatments { at == other or a.name != b.name }
    }
}

// Each plot that's named has its booking, for the same years, through `protected_until`, and for
// long enough to recover.
spec fn is_covered(forest: Forest, footprint: Footprint, study: Study) -> Bool {
  (every entry in footprint.treated {
    any booking in study.bookings { is_treated(forest, entry, booking) }
  })
    and (every name in footprint.controls {
      any booking in study.bookings { is_control(forest, name, booking) }
    })
    and (every booking in study.bookings { booking.protected_until >= footprint.protected_until })
    and every booking in study.bookings {
      booking.years == footprint.years and every other in study.bookings {
        if other.treatment is some(id) and id < forest.treatments.size {
          booking.protected_until >= footprint.years.last + forest.treatments[id].recovery_years
        }
      }
    }
}

proof fn experiments_are_covered(forest: Forest, entry: ExperimentEntry, study: Study) {
  require entry.is_read_as(forest, study)
  claim is_covered(forest, of_experiment(entry), study)
}

proof fn grants_are_covered(forest: Forest, entry: GrantEntry, proposal: Proposal, grant: Grant) {
  require entry.tells(forest, proposal, grant), proposal.has_full_sets(forest, grant.study.bookings)
  claim is_covered(forest, of_grant(entry), grant.study)
}

proof fn bookings_stand_for_names(
  forest: Forest,
  footprint: Footprint,
  study: Study,
  plot: PlotId,
  year: Int,
) {
  require has_distinct_names(forest), is_covered(forest, footprint, study)
  claim if footprint.protects(forest, plot, year) {
    any booking in study.bookings { booking.plot == plot and is_protected(booking, year) }
  }

  claim if footprint.touches(forest, plot, year) {
    any booking in study.bookings { affects(forest, booking, plot, year) }
  }
}

proof fn coexisting_is_harmless(
  forest: Forest,
  a: Footprint,
  a_study: Study,
  b: Footprint,
  b_study: Study,
) {
  require has_distinct_names(forest), coexist(forest, a_study, b_study)
  require is_covered(forest, a, a_study), is_covered(forest, b, b_study)
  claim are_harmless(forest, a, b)

  prove every plot in 0..forest.plots.size {
    every year: Int {
      not (a.protects(forest, plot, year) and b.protects(forest, plot, year))
        and not (a.touches(forest, plot, year) and b.protects(forest, plot, year))
        and not (b.touches(forest, plot, year) and a.protects(forest, plot, year))
    }
  } by {
    // Any harm to a name would be a harm to a booking, on one side or the other.
    bookings_stand_for_names(forest, a, a_study, plot, year)
    bookings_stand_for_names(forest, b, b_study, plot, year)
  }
}
