// What a proposal may ask of its plots, beyond what every grant gets.

import ./forest { Plot }

pub type NonNegative = Int where it >= 0

pub data Conditions { min_area_m2: NonNegative? = none }

// Whether the plot will do, as far as the map can tell.
pub fn Conditions.admit(self, plot: Plot) -> Bool {
  @min_area_m2 is not some(least) or plot.bounds.area() >= least
}
