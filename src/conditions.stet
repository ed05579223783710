// What a proposal may ask of its plots, beyond what every grant gets.

import ./forest { Plot }
import ./geometry { Rectangle }

pub type NonNegative = Int where it >= 0

pub data Conditions {
  independent: Bool = false,
  undisturbed: Bool = false,
  set_within_m: NonNegative? = none,
  min_area_m2: NonNegative? = none,
}

// Whether the plot will do, as far as the map can tell.
pub fn Conditions.admit(self, plot: Plot) -> Bool {
  not (@undisturbed and plot.is_disturbed)
    and (@min_area_m2 is not some(least) or plot.bounds.area() >= least)
}

// Whether two plots are close enough to share a set.
pub fn Conditions.allow_together(self, a: Rectangle, b: Rectangle) -> Bool {
  @set_within_m is not some(most) or a.squared_distance(b) <= i128(most) * most
}

// These have the names of the request's fields, and a refusal lists them in this order.
pub type Condition = independent | undisturbed | set_within_m | min_area_m2

pub fn Conditions.without(self, dropped: Condition) -> Conditions {
  match dropped {
    :independent => Conditions { ..self, independent: false }
    :undisturbed => Conditions { ..self, undisturbed: false }
    :set_within_m => Conditions { ..self, set_within_m: none }
    :min_area_m2 => Conditions { ..self, min_area_m2: none }
  }
}

// The rest says what the conditions promise, in exact arithmetic.

// What holds of each of a grant's plots.
pub spec fn Conditions.hold_of(self, plot: Plot) -> Bool {
  bounds = plot.bounds
  (if @undisturbed { not plot.is_disturbed })
    and if @min_area_m2 is some(least) {
      (bounds.east - bounds.west) * (bounds.north - bounds.south) >= least
    }
}

// What holds of every two plots in a set.
pub spec fn Conditions.hold_between(self, a: Plot, b: Plot) -> Bool {
  if @set_within_m is some(most) { a.bounds.squared_distance(b.bounds) <= most * most }
}

// `eased` lacks the condition that's dropped, and has each of the others as it was.
pub spec fn Conditions.ease_to(self, eased: Conditions, dropped: Condition) -> Bool {
  eased.independent == (@independent and dropped is not :independent)
    and eased.undisturbed == (@undisturbed and dropped is not :undisturbed)
    and eased.set_within_m == (if dropped is :set_within_m { none } else { @set_within_m })
    and eased.min_area_m2 == (if dropped is :min_area_m2 { none } else { @min_area_m2 })
}
