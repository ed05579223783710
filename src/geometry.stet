// Outlines and distances on a flat map, in whole meters, so that no comparison is ever rounded.

import json { Json }

// These ranges cover any map of the Earth, and let a squared distance fit in an Int.
pub type Coordinate = Int where -100_000_000 <= it <= 100_000_000
pub type Meters = Int where 0 <= it <= 100_000_000

pub data Rectangle { west: Coordinate, south: Coordinate, east: Coordinate, north: Coordinate }
  where west < east and south < north, "needs west < east and south < north"

Rectangle is Json

pub spec fn Rectangle.has_point(self, x: Int, y: Int) -> Bool {
  @west <= x <= @east and @south <= y <= @north
}

// Whether the two share some ground. Sharing just an edge doesn't count.
pub fn Rectangle.overlaps(self, other: Rectangle) -> Bool {
  @west < other.east and other.west < @east and @south < other.north and other.south < @north
}

// The space between two ranges on one axis.
fn gap(low: Coordinate, high: Coordinate, other_low: Coordinate, other_high: Coordinate) -> Int {
  max(0, max(other_low - high, low - other_high))
}

// The square of the distance between the nearest edges of the two.
pub fn Rectangle.squared_distance(self, other: Rectangle) -> Int {
  across = gap(@west, @east, other.west, other.east)
  along = gap(@south, @north, other.south, other.north)
  across * across + along * along
}

pub fn Rectangle.is_within(self, distance: Meters, other: Rectangle) -> Bool {
  @squared_distance(other) <= distance * distance
}

// Two rectangles that aren't within a distance have no two points that are.
pub proof fn no_point_is_nearer(
  a: Rectangle,
  b: Rectangle,
  distance: Meters,
  in_a: (Coordinate, Coordinate),
  in_b: (Coordinate, Coordinate),
) {
  require a.has_point(in_a.0, in_a.1), b.has_point(in_b.0, in_b.1), not a.is_within(distance, b)
  claim (in_a.0 - in_b.0) * (in_a.0 - in_b.0) + (in_a.1 - in_b.1) * (in_a.1 - in_b.1)
    > distance * distance

  squares_rise(gap(a.west, a.east, b.west, b.east), in_a.0 - in_b.0)
  squares_rise(gap(a.south, a.north, b.south, b.north), in_a.1 - in_b.1)
}

proof fn squares_rise(small: Int, large: Int) {
  require 0 <= small <= large.abs()
  claim small * small <= large * large
}
