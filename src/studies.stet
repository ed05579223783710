// What a study holds and for how long, and the rule for when two holdings clash.

import json { Json }
import ./forest { Forest, PlotId, TreatmentId }

pub type Year = Int where 1 <= it <= 9999
type RecoveryYear = Int where 1 <= it <= 2 * 9999

// Whole calendar years, with both ends included.
pub data Years { first: Year, last: Year } where first <= last, "ends before it starts"
Years is Json

// One plot in one study. A comparison plot has no treatment.
pub data Booking {
  plot: PlotId,
  treatment: TreatmentId?,
  years: Years,
  protected_until: RecoveryYear,
  needs_undisturbed: Bool = false,  // No study that begins earlier may treat the plot.
} where years.last <= protected_until

pub data Study { name: Text, bookings: List<Booking> }

// The last year in which a study has its plots protected. It may ask for longer than its treatments
// take to recover, but never gets less.
pub fn end_of_protection(
  forest: Forest,
  years: Years,
  treatments: [TreatmentId],
  asked: Year?,
) -> RecoveryYear {
  claim is_end_of_protection(forest, years, treatments, asked, result)

  recovered = years.last + (treatments.map(id => forest.treatments[id].recovery_years).max() else 0)
  if asked is some(year) { max(recovered, year) } else { recovered }
}

// By the end of `year`, every treatment has recovered and any year that was asked for is over. It's
// the first such year.
pub spec fn is_end_of_protection(
  forest: Forest,
  years: Years,
  treatments: [TreatmentId],
  asked: Year?,
  year: Int,
) -> Bool {
  (every id in treatments {
    id < forest.treatments.size and year >= years.last + forest.treatments[id].recovery_years
  })
    and (if asked is some(until) { year >= until })
    and (year == years.last
      or (asked is some(until) and year == until)
      or any id in treatments { year == years.last + forest.treatments[id].recovery_years })
}

pub fn Booking.is_in(self, forest: Forest) -> Bool {
  @plot < forest.plots.size and (@treatment is not some(id) or id < forest.treatments.size)
}

// Whether this booking's treatment reaches the other's plot while that is protected.
fn Booking.spoils(self, other: Booking, forest: Forest) -> Bool {
  treatment = @treatment else return false
  recovered = @years.last + forest.treatments[treatment].recovery_years
  @years.first <= other.protected_until
    and other.years.first <= recovered
    and forest.reaches(treatment, @plot, other.plot)
}

fn Booking.shares_plot(self, other: Booking) -> Bool {
  @plot == other.plot
    and @years.first <= other.protected_until
    and other.years.first <= @protected_until
}

// Whether this booking treats the other's plot before that is needed undisturbed.
fn Booking.disturbs(self, other: Booking) -> Bool {
  other.needs_undisturbed
    and @plot == other.plot
    and @treatment is not none
    and @years.first < other.years.first
}

// Whether two bookings can't both be made, if they're for different studies.
pub fn clash(forest: Forest, a: Booking, b: Booking) -> Bool {
  claim if a.is_in(forest) and b.is_in(forest) { result == not are_compatible(forest, a, b) }

  harms = a.shares_plot(b) or a.spoils(b, forest) or b.spoils(a, forest)
  prove if a.is_in(forest) and b.is_in(forest) and harms {
    is_harmful(forest, a, b, max(a.years.first, b.years.first))
  }

  harms or a.disturbs(b) or b.disturbs(a)
}

// The rest restates that rule a year at a time, as the harm that must never happen.

pub spec fn are_compatible(forest: Forest, a: Booking, b: Booking) -> Bool {
  a.is_in(forest)
    and b.is_in(forest)
    and stays_undisturbed(a, b)
    and stays_undisturbed(b, a)
    and every year: Int { not is_harmful(forest, a, b, year) }
}

pub spec fn stays_undisturbed(booking: Booking, other: Booking) -> Bool {
  if booking.needs_undisturbed and other.plot == booking.plot {
    other.treatment is none or other.years.first >= booking.years.first
  }
}

pub spec fn is_harmful(forest: Forest, a: Booking, b: Booking, year: Int) -> Bool {
  (is_protected(a, year) and is_protected(b, year) and a.plot == b.plot)
    or (is_protected(b, year) and affects(forest, a, b.plot, year))
    or (is_protected(a, year) and affects(forest, b, a.plot, year))
}

pub spec fn is_protected(booking: Booking, year: Int) -> Bool {
  booking.years.first <= year <= booking.protected_until
}

pub spec fn affects(forest: Forest, booking: Booking, plot: PlotId, year: Int) -> Bool {
  booking.is_in(forest)
    and plot < forest.plots.size
    and booking.treatment is some(id)
    and booking.years.first <= year <= booking.years.last + forest.treatments[id].recovery_years
    and forest.reaches(id, booking.plot, plot)
}
