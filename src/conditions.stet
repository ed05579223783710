// What a proposal may ask of its plots, beyond what every grant gets.

import ./forest { Plot }

pub type NonNegative = Int where it >= 0

pub data Conditions {
  independent: Bool = false,
  undisturbed: Bool = false,
  min_area_m2: NonNegative? = none,
}

// Whether the plot will do, as far as the map can tell.
pub fn Conditions.admit(self, plot: Plot) -> Bool {
  not (@undisturbed and plot.is_disturbed)
    and (@min_area_m2 is not some(least) or plot.bounds.area() >= least)
}

// These have the names of the request's fields, and a refusal lists them in this order.
pub type Condition = independent | undisturbed | min_area_m2

pub fn Conditions.without(self, dropped: Condition) -> Conditions {
  match dropped {
    :independent => Conditions { ..self, independent: false }
    :undisturbed => Conditions { ..self, undisturbed: false }
    :min_area_m2 => Conditions { ..self, min_area_m2: none }
  }
}
