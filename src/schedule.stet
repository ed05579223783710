// The studies that hold ground, indexed by plot so that a clash is found by looking only nearby.

import ./forest { Forest, PlotId }
import ./studies { Booking, Study, Year, are_compatible, clash }

// A position in a Schedule's list of studies.
pub type StudyId = Size

pub data Holding { study: StudyId, booking: Booking }

pub type Schedule {
  pub readonly forest: Forest,
  pub readonly studies: List<Study>,
  // These two have an entry for each plot.
  pub readonly linked: List<List<PlotId>>,
  pub readonly holdings: List<List<Holding>>,
}
  claim @linked.size == @forest.plots.size and @holdings.size == @forest.plots.size
  claim every plot in 0..@linked.size {
    every other in 0..@linked.size {
      if @forest.are_linked(plot, other) { @linked[plot].has(other) }
    }
  }
  claim every study, held in @studies {
    every booking in held.bookings {
      booking.is_in(@forest) and @holdings[booking.plot].has(Holding { study, booking })
    }
  }
  claim every on_plot in @holdings {
    every holding in on_plot {
      holding.study < @studies.size and @studies[holding.study].bookings.has(holding.booking)
    }
  }
  claim every plot in 0..@linked.size { @linked[plot] == @forest.links_of(plot) }
  claim every plot in 0..@holdings.size { @holdings[plot] == holdings_on(plot, @studies) }

spec fn holdings_on(plot: Int, studies: [Study]) -> [Holding] {
  last = studies.last() else return []
  study = StudyId.of(studies.size - 1) else return []
  holdings_on(plot, studies[..study]) + holdings_of(study, last.bookings, plot)
}

spec fn holdings_of(study: StudyId, bookings: [Booking], plot: Int) -> [Holding] {
  bookings.filter(booking => booking.plot == plot).map(booking => Holding { study, booking })
}

// A schedule remembers nothing but its forest and its studies.
pub proof fn studies_settle_the_rest(a: Schedule, b: Schedule) {
  claim if identical(a.forest, b.forest) and a.studies == b.studies { identical(a, b) }
}

pub fn Schedule.new(take forest: Forest) -> Schedule {
  claim identical(result.forest, forest) and result.studies.is_empty()

  linked = List.filled_by(forest.plots.size, plot => forest.linked_plots(plot))
  holdings = List.filled(forest.plots.size, List<Holding>())
  Schedule { forest, studies: [], linked, holdings }
}

// Adds a study as it is, even if it clashes, as existing experiments may.
pub fn Schedule.add(edit self, take study: Study) {
  require study.bookings.all(booking => booking.is_in(@forest))
  claim @studies == old @studies + [study] and identical(@forest, old @forest)

  for at, booking in study.bookings {
    invariant every done in 0..at {
      @holdings[study.bookings[done].plot].has(Holding {
        study: @studies.size,
        booking: study.bookings[done],
      })
    }

    invariant every plot in 0..@holdings.size {
      @holdings[plot]
        == holdings_on(plot, @studies) + holdings_of(@studies.size, study.bookings[..at], plot)
    }

    @holdings[booking.plot].push(Holding { study: @studies.size, booking })
  }

  @studies.push(study)
}

// Whether the map marks a plot as disturbed, or a study that began before `year` treated it.
pub fn Schedule.is_disturbed(self, plot: PlotId, year: Year) -> Bool {
  @forest.plots[plot].is_disturbed
    or @holdings[plot].any(
      held => held.booking.treatment is not none and held.booking.years.first < year
    )
}

// The studies that rule out a booking, each once.
pub fn Schedule.blockers(self, wanted: Booking) -> List<StudyId> {
  require wanted.is_in(@forest)
  claim every id, study in @studies { result.has(id) == not leaves_alone(@forest, wanted, study) }
  claim every id in result { id < @studies.size }

  var found = List<StudyId>()
  for at, plot in @linked[wanted.plot] {
    invariant every done in @linked[wanted.plot][..at] { @has_blockers_on(found, done, wanted) }

    @add_blockers_on(edit found, plot, wanted)
  }

  prove every id, study in @studies {
    every other in study.bookings { found.has(id) or are_compatible(@forest, wanted, other) }
  } by {
    only_linked_plots_clash(@forest, wanted, other)
  }

  found
}

fn Schedule.add_blockers_on(self, edit found: List<StudyId>, plot: PlotId, wanted: Booking) {
  proved require wanted.is_in(@forest)
  claim every id in old found { found.has(id) }
  claim every id in found { (old found).has(id) or @is_blocker(id, wanted) }
  claim @has_blockers_on(found, plot, wanted)

  for holding in @holdings[plot] {
    if clash(@forest, wanted, holding.booking) { found.push_unique(holding.study) }
  }
}

pub spec fn leaves_alone(forest: Forest, booking: Booking, study: Study) -> Bool {
  every other in study.bookings { are_compatible(forest, booking, other) }
}

spec fn Schedule.is_blocker(self, id: StudyId, wanted: Booking) -> Bool {
  id < @studies.size and not leaves_alone(@forest, wanted, @studies[id])
}

spec fn Schedule.has_blockers_on(self, found: [StudyId], plot: PlotId, wanted: Booking) -> Bool {
  plot < @holdings.size and every holding in @holdings[plot] {
    found.has(holding.study) or are_compatible(@forest, wanted, holding.booking)
  }
}

proof fn only_linked_plots_clash(forest: Forest, a: Booking, b: Booking) {
  require a.is_in(forest), b.is_in(forest)
  claim forest.are_linked(a.plot, b.plot) or are_compatible(forest, a, b)
}
