// What a proposal asks for, and what it takes to fill it.

import ./conditions { Condition, Conditions }
import ./forest { Forest, Habitat, TreatmentId }
import ./schedule { Schedule }
import ./studies { Booking, Year, Years, end_of_protection, is_end_of_protection }

pub type Positive = Int where it >= 1

// Each set has one plot for each treatment, and `controls_per_set` comparison plots.
pub data Proposal {
  name: Text,
  priority: Positive,  // 1 goes first.
  years: Years,
  sets: Positive,
  treatments: List<TreatmentId>,
  controls_per_set: ControlCount = 1,
  // An empty list accepts anything.
  soils: List<Text> = [],
  trees: List<Text> = [],
  drainages: List<Text> = [],
  conditions: Conditions = Conditions {},
  protected_until: Year? = none,  // This isn't a condition, so it's never dropped.
} where not treatments.is_empty()

// No map could hold more.
pub type ControlCount = Int where 1 <= it <= 1 << 48

pub fn Proposal.set_size(self) -> Int { @treatments.size + @controls_per_set }

pub fn Proposal.without(self, dropped: Condition) -> Proposal {
  claim @conditions.ease_to(result.conditions, dropped)
  claim result == Proposal { ..self, conditions: result.conditions }
  claim never panics

  Proposal { ..self, conditions: @conditions.without(dropped) }
}

pub fn Proposal.accepts(self, habitat: Habitat) -> Bool {
  (@soils.is_empty() or @soils.has(habitat.soil))
    and (@trees.is_empty() or @trees.has(habitat.trees))
    and (@drainages.is_empty() or @drainages.has(habitat.drainage))
}

// Every booking that the proposal could use in an empty forest, in order of plot. A habitat with
// too few plots for one set is left out.
pub fn Proposal.candidates(self, forest: Forest) -> List<Booking> {
  var plot_counts = Map<Habitat, Int>()
  for plot in forest.plots {
    if @conditions.admit(plot) { plot_counts.increment(plot.habitat) }
  }

  protected_until = end_of_protection(forest, @years, @treatments, @protected_until)
  var bookings = List<Booking>()
  for plot, details in forest.plots {
    if not @conditions.admit(details) { continue }
    if not @accepts(details.habitat) or plot_counts[details.habitat] < @set_size() { continue }
    control = Booking {
      plot,
      treatment: none,
      years: @years,
      protected_until,
      needs_undisturbed: @conditions.undisturbed,
    }

    for treatment in @treatments { bookings.push(Booking { ..control, treatment }) }
    bookings.push(control)
  }

  bookings
}

// The candidates that no study rules out.
pub fn Proposal.free_candidates(self, schedule: Schedule) -> List<Booking> {
  @candidates(schedule.forest).filter(booking => schedule.blockers(booking).is_empty())
}

// Whether two bookings can't both be in the proposal's grant. Plots that get the same treatment may
// reach each other, unless they have to be independent.
pub fn Proposal.interfere(self, forest: Forest, a: Booking, b: Booking) -> Bool {
  must_be_apart = @conditions.independent or a.treatment != b.treatment
  a.plot == b.plot or (must_be_apart and (reaches(forest, a, b) or reaches(forest, b, a)))
}

fn reaches(forest: Forest, from: Booking, to: Booking) -> Bool {
  from.treatment is some(id) and forest.reaches(id, from.plot, to.plot)
}

// Whether these bookings are all that the proposal asks for. They go a set at a time, and each set
// lists its treated plots in the proposal's order and then its comparison plots.
pub fn Proposal.is_filled_by(self, forest: Forest, bookings: [Booking]) -> Bool {
  claim if result { @is_met_by(forest, bookings) }

  size = @set_size()
  if bookings.size % size != 0 or bookings.size / size != @sets { return false }
  protected_until = end_of_protection(forest, @years, @treatments, @protected_until)
  for at, booking in bookings {
    habitat = forest.plots[booking.plot].habitat
    is_right = booking.years == @years
      and booking.protected_until == protected_until
      and booking.needs_undisturbed == @conditions.undisturbed
      and booking.treatment == @treatments.get(at % size)
      and @accepts(habitat)
      and @conditions.admit(forest.plots[booking.plot])
      and habitat == forest.plots[bookings[at - at % size].plot].habitat
      and bookings[..at].all(earlier => not @interfere(forest, earlier, booking))
      and bookings[at - at % size..at].all(
        mate => @conditions.allow_together(
          forest.plots[mate.plot].bounds,
          forest.plots[booking.plot].bounds,
        )
      )
    if not is_right { return false }
  }

  true
}

// The rest says what a grant's owner is promised, without `accepts`, `interfere` or the methods
// of Conditions.

pub spec fn Proposal.is_met_by(self, forest: Forest, bookings: [Booking]) -> Bool {
  @has_full_sets(forest, bookings)
    and keep_apart(forest, bookings)
    and @has_its_conditions(forest, bookings)
}

// Every set is there, for the proposal's years, with one plot for each treatment and then its
// comparison plots. They're all on ground that the proposal accepts, and each matches its set's
// first.
pub spec fn Proposal.has_full_sets(self, forest: Forest, bookings: [Booking]) -> Bool {
  size = @treatments.size + @controls_per_set
  bookings.size == @sets * size
    and (every booking in bookings { booking.is_in(forest) })
    and every at, booking in bookings {
      habitat = forest.plots[booking.plot].habitat
      first = forest.plots[bookings[at - at % size].plot].habitat
      booking.years == @years
        and is_end_of_protection(
          forest, @years, @treatments, @protected_until, booking.protected_until,
        )
        and booking.treatment == @treatments.get(at % size)
        and allows(@soils, habitat.soil)
        and habitat.soil == first.soil
        and allows(@trees, habitat.trees)
        and habitat.trees == first.trees
        and allows(@drainages, habitat.drainage)
        and habitat.drainage == first.drainage
    }
}

// Whether another study disturbs a plot isn't said here. It's a clash with a booking that needs the
// plot undisturbed.
pub spec fn Proposal.has_its_conditions(self, forest: Forest, bookings: [Booking]) -> Bool {
  size = @treatments.size + @controls_per_set
  (every booking in bookings { booking.is_in(forest) })
    and (every booking in bookings {
      booking.needs_undisturbed == @conditions.undisturbed
        and @conditions.hold_of(forest.plots[booking.plot])
    })
    and (if @conditions.independent { are_independent(forest, bookings) })
    and every at, booking in bookings {
      every earlier in at - at % size..at {
        @conditions.hold_between(forest.plots[bookings[earlier].plot], forest.plots[booking.plot])
      }
    }
}

pub spec fn are_independent(forest: Forest, bookings: [Booking]) -> Bool {
  every at, a in bookings {
    every other_at, b in bookings {
      a.is_in(forest)
        and b.is_in(forest)
        and if at != other_at and a.treatment is some(id) { not forest.reaches(id, a.plot, b.plot) }
    }
  }
}

pub spec fn allows(accepted: [Text], word: Text) -> Bool {
  accepted.size == 0 or accepted.has(word)
}

// No plot is used twice, and no treatment reaches a comparison plot or another treatment's plot.
pub spec fn keep_apart(forest: Forest, bookings: [Booking]) -> Bool {
  every at, a in bookings {
    every other_at, b in bookings {
      a.is_in(forest)
        and b.is_in(forest)
        and (at == other_at or a.plot != b.plot)
        and if a.treatment is some(id) and b.treatment != id {
          not forest.reaches(id, a.plot, b.plot)
        }
    }
  }
}
