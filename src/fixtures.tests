// Small forests for the tests of several modules.

import ./forest { Forest, Habitat, Plot, PlotId, Treatment, TreatmentId }
import ./geometry { Rectangle }
import ./proposals { Positive, Proposal }
import ./puzzle { Puzzle }
import ./schedule { Schedule }
import ./studies { Booking, Year, Years }

// In a row, `thin` reaches no other plot, `burn` reaches the next plot on each side, and
// `fertilize` reaches the next two plots to the east.
pub const thin = 0
pub const burn = 1
pub const fertilize = 2

pub fn treatments() -> List<Treatment> {
  [
    Treatment { name: "thin", buffer_m: 0, downhill_m: 0, recovery_years: 2 },
    Treatment { name: "burn", buffer_m: 20, downhill_m: 0, recovery_years: 5 },
    Treatment { name: "fertilize", buffer_m: 0, downhill_m: 140, recovery_years: 10 },
  ]
}

// A row of 100 m plots, 20 m apart, that drains to the east. Each letter is a plot and names its
// soil. A capital marks disturbed ground.
pub fn row(letters: Str) -> Forest {
  plots = List.filled_by(letters.size, at => Plot {
    name: "p{at}",
    bounds: Rectangle { west: at * 120, south: 0, east: at * 120 + 100, north: 100 },
    habitat: Habitat { soil: letters[at..at + 1].lower_ascii(), trees: "oak", drainage: "good" },
    drains_to: if at + 1 < letters.size { [at + 1] } else { [] },
    is_disturbed: letters[at] is 'A'..='Z',
  })

  Forest.new(plots, treatments())
}

pub fn treated(plot: PlotId, treatment: TreatmentId, first: Year, last: Year) -> Booking {
  protected_until = last + treatments()[treatment].recovery_years
  Booking { plot, treatment, years: Years { first, last }, protected_until }
}

pub fn control(plot: PlotId, first: Year, last: Year) -> Booking {
  Booking { plot, treatment: none, years: Years { first, last }, protected_until: last }
}

// A proposal for the year 2030.
pub fn proposal(treatments: [TreatmentId], sets: Positive = 1) -> Proposal {
  Proposal { name: "new", priority: 1, years: Years { first: 2030, last: 2030 }, sets, treatments }
}

// The proposal's puzzle in a row that has no studies.
pub fn puzzle_for(wanted: Proposal, letters: Str) -> Puzzle {
  schedule = Schedule.new(row(letters))
  Puzzle.new(schedule, wanted, wanted.candidates(schedule.forest))
}
