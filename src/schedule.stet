// The studies that hold ground, indexed by plot so that a clash is found by looking only nearby.

import ./forest { Forest, PlotId }
import ./studies { Booking, Study, Year, are_compatible, clash }

// A position in a Schedule's list of studies.
pub type StudyId = Size

pub data Holding { study: StudyId, booking: Booking }

pub type Schedule {
  pub readonly forest: Forest,
  pub readonly studies: List<Study>,
  // By treatment and then by plot, so that one that reaches far slows only those who use it.
  pub readonly linked: List<List<List<PlotId>>>,
  // For each plot, the holdings that are on it, and those whose treatment links them to it.
  pub readonly holdings: List<List<Holding>>,
  pub readonly exposures: List<List<Holding>>,
}
  claim @holdings.size == @forest.plots.size and @exposures.size == @forest.plots.size
  claim @linked.size == @forest.treatments.size
  claim every treatment in 0..@linked.size {
    @linked[treatment].size == @holdings.size and every plot in 0..@holdings.size {
      @linked[treatment][plot] == @forest.links_of(treatment, plot)
        and every other in 0..@holdings.size {
          if @forest.are_linked(treatment, plot, other) { @linked[treatment][plot].has(other) }
        }
    }
  }
  claim every study, held in @studies {
    every booking in held.bookings {
      booking.is_in(@forest) and @holdings[booking.plot].has(Holding { study, booking })
    }
  }
  claim every on_plot in @holdings {
    every holding in on_plot {
      holding.study < @studies.size and @studies[holding.study].bookings.has(holding.booking)
    }
  }
  claim every study, held in @studies {
    every booking in held.bookings {
      every plot in 0..@exposures.size {
        if exposes(@forest, booking, plot) { @exposures[plot].has(Holding { study, booking }) }
      }
    }
  }
  claim every on_plot in @exposures {
    every holding in on_plot {
      holding.study < @studies.size and @studies[holding.study].bookings.has(holding.booking)
    }
  }
  claim every plot in 0..@exposures.size {
    @exposures[plot] == exposures_on(plot, @studies, @forest)
  }
  claim every plot in 0..@holdings.size { @holdings[plot] == holdings_on(plot, @studies) }

spec fn holdings_on(plot: Int, studies: [Study]) -> [Holding] {
  last = studies.last() else return []
  study = StudyId.of(studies.size - 1) else return []
  holdings_on(plot, studies[..study]) + holdings_of(study, last.bookings, plot)
}

spec fn holdings_of(study: StudyId, bookings: [Booking], plot: Int) -> [Holding] {
  bookings.filter(booking => booking.plot == plot).map(booking => Holding { study, booking })
}

spec fn exposures_on(plot: Int, studies: [Study], forest: Forest) -> [Holding] {
  last = studies.last() else return []
  study = StudyId.of(studies.size - 1) else return []
  exposures_on(plot, studies[..study], forest) + exposures_of(study, last.bookings, plot, forest)
}

spec fn exposures_of(study: StudyId, bookings: [Booking], plot: Int, forest: Forest) -> [Holding] {
  bookings
    .filter(booking => exposes(forest, booking, plot))
    .map(booking => Holding { study, booking })
}

spec fn exposes(forest: Forest, booking: Booking, plot: Int) -> Bool {
  booking.is_in(forest)
    and 0 <= plot < forest.plots.size
    and booking.treatment is some(id)
    and forest.are_linked(id, booking.plot, plot)
}

fn holdings_linked_to(
  plot: PlotId,
  study: StudyId,
  bookings: [Booking],
  forest: Forest,
) -> List<Holding> {
  proved require plot < forest.plots.size, every booking in bookings { booking.is_in(forest) }
  claim result == exposures_of(study, bookings, plot, forest)

  var found = List<Holding>()
  for at, booking in bookings {
    invariant found == exposures_of(study, bookings[..at], plot, forest)

    if booking.treatment is some(id) and forest.are_linked(id, booking.plot, plot) {
      found.push(Holding { study, booking })
    }
  }

  found
}

// A schedule remembers nothing but its forest and its studies.
pub proof fn studies_settle_the_rest(a: Schedule, b: Schedule) {
  claim if identical(a.forest, b.forest) and a.studies == b.studies { identical(a, b) }
}

pub fn Schedule.new(take forest: Forest) -> Schedule {
  claim identical(result.forest, forest) and result.studies.is_empty()

  linked = List.filled_by(
    forest.treatments.size,
    treatment => List.filled_by(forest.plots.size, plot => forest.linked_plots(treatment, plot)),
  )
  empty = List.filled(forest.plots.size, List<Holding>())
  Schedule { forest, studies: [], linked, holdings: empty, exposures: empty }
}

// Adds a study as it is, even if it clashes, as existing experiments may.
pub fn Schedule.add(edit self, take study: Study) {
  require study.bookings.all(booking => booking.is_in(@forest))
  claim @studies == old @studies + [study] and identical(@forest, old @forest)

  for at, booking in study.bookings {
    invariant every done in 0..at {
      @holdings[study.bookings[done].plot].has(Holding {
        study: @studies.size,
        booking: study.bookings[done],
      })
    }

    invariant every plot in 0..@holdings.size {
      @holdings[plot]
        == holdings_on(plot, @studies) + holdings_of(@studies.size, study.bookings[..at], plot)
    }

    @holdings[booking.plot].push(Holding { study: @studies.size, booking })
  }

  for plot in 0..@exposures.size {
    @exposures[plot].append(holdings_linked_to(plot, @studies.size, study.bookings, @forest))
  }

  @studies.push(study)
}

// Whether the map marks a plot as disturbed, or a study that began before `year` treated it.
pub fn Schedule.is_disturbed(self, plot: PlotId, year: Year) -> Bool {
  @forest.plots[plot].is_disturbed
    or @holdings[plot].any(
      held => held.booking.treatment is not none and held.booking.years.first < year
    )
}

// The studies that rule out a booking, each once.
pub fn Schedule.blockers(self, wanted: Booking) -> List<StudyId> {
  require wanted.is_in(@forest)
  claim every id, study in @studies { result.has(id) == not leaves_alone(@forest, wanted, study) }
  claim every id in result { id < @studies.size }

  var found = List<StudyId>()
  @add_blockers(edit found, @holdings[wanted.plot], wanted)
  @add_blockers(edit found, @exposures[wanted.plot], wanted)
  if wanted.treatment is some(treatment) {
    near = @linked[treatment][wanted.plot]
    for at, plot in near {
      invariant every done in near[..at] {
        done < @holdings.size and @has_blockers(found, @holdings[done], wanted)
      }

      @add_blockers(edit found, @holdings[plot], wanted)
    }
  }

  // Two bookings can only clash if they share a plot, or one's treatment reaches the other's.
  prove every id, study in @studies {
    every other in study.bookings { found.has(id) or are_compatible(@forest, wanted, other) }
  }

  found
}

fn Schedule.add_blockers(self, edit found: List<StudyId>, holdings: [Holding], wanted: Booking) {
  proved require wanted.is_in(@forest)
  proved require every holding in holdings {
    holding.study < @studies.size and @studies[holding.study].bookings.has(holding.booking)
  }

  claim every id in old found { found.has(id) }
  claim every id in found { (old found).has(id) or @is_blocker(id, wanted) }
  claim @has_blockers(found, holdings, wanted)

  for holding in holdings {
    if clash(@forest, wanted, holding.booking) { found.push_unique(holding.study) }
  }
}

pub spec fn leaves_alone(forest: Forest, booking: Booking, study: Study) -> Bool {
  every other in study.bookings { are_compatible(forest, booking, other) }
}

spec fn Schedule.is_blocker(self, id: StudyId, wanted: Booking) -> Bool {
  id < @studies.size and not leaves_alone(@forest, wanted, @studies[id])
}

spec fn Schedule.has_blockers(
  self,
  found: [StudyId],
  holdings: [Holding],
  wanted: Booking,
) -> Bool {
  every holding in holdings {
    found.has(holding.study) or are_compatible(@forest, wanted, holding.booking)
  }
}
