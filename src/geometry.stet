// Outlines and distances on a flat map, in whole meters, so that no comparison is ever rounded.

import json { Json }

// These ranges cover any map of the Earth, and let a squared distance fit in an Int.
pub type Coordinate = Int where -100_000_000 <= it <= 100_000_000
pub type Meters = Int where 0 <= it <= 100_000_000

pub data Rectangle { west: Coordinate, south: Coordinate, east: Coordinate, north: Coordinate }
  where west < east and south < north, "needs west < east and south < north"

Rectangle is Json

internal fn Rectangle.area(self) -> Int { (@east - @west) * (@north - @south) }

// Whether the two share some ground. Sharing just an edge doesn't count.
internal fn Rectangle.overlaps(self, other: Rectangle) -> Bool {
  claim every x: Int {
    every y: Int {
      if @has_square(x, y) and other.has_square(x, y) { result }
    }
  }

  @west < other.east and other.west < @east and @south < other.north and other.south < @north
}

// Whether it has the square meter that lies northeast of this point.
spec fn Rectangle.has_square(self, x: Int, y: Int) -> Bool {
  @west <= x < @east and @south <= y < @north
}

// The space between two ranges on one axis.
fn gap(low: Coordinate, high: Coordinate, other_low: Coordinate, other_high: Coordinate) -> Int {
  max(0, max(other_low - high, low - other_high))
}

// The square of the distance between the nearest edges of the two.
internal fn Rectangle.squared_distance(self, other: Rectangle) -> Int {
  across = gap(@west, @east, other.west, other.east)
  along = gap(@south, @north, other.south, other.north)
  across * across + along * along
}

internal fn Rectangle.is_within(self, distance: Meters, other: Rectangle) -> Bool {
  @squared_distance(other) <= distance * distance
}

pub data Point { x: Coordinate, y: Coordinate }

// Whether these are a point of each rectangle, no more than `distance` apart.
pub spec fn are_near(a: Rectangle, in_a: Point, b: Rectangle, in_b: Point, distance: Int) -> Bool {
  across = in_a.x - in_b.x
  along = in_a.y - in_b.y
  a.has(in_a) and b.has(in_b) and across * across + along * along <= distance * distance
}

internal spec fn Rectangle.has(self, point: Point) -> Bool {
  @west <= point.x <= @east and @south <= point.y <= @north
}

pub proof fn any_near_points_count(
  a: Rectangle,
  in_a: Point,
  b: Rectangle,
  in_b: Point,
  distance: Meters,
) {
  require are_near(a, in_a, b, in_b, distance)
  claim a.is_within(distance, b)

  squares_rise(gap(a.west, a.east, b.west, b.east), in_a.x - in_b.x)
  squares_rise(gap(a.south, a.north, b.south, b.north), in_a.y - in_b.y)
}

// The distance is never less than it is on the ground, or a set could be wider than it seems.
pub proof fn some_points_are_that_near(a: Rectangle, b: Rectangle, distance: Int) {
  require a.squared_distance(b) <= distance * distance
  claim any in_a: Point {
    any in_b: Point { are_near(a, in_a, b, in_b, distance) }
  }

  spec from = a.nearest_to(Point { x: b.west, y: b.south })
  spec to = b.nearest_to(from)
  squares_rise((from.x - to.x).abs(), gap(a.west, a.east, b.west, b.east))
  squares_rise((from.y - to.y).abs(), gap(a.south, a.north, b.south, b.north))
}

spec fn Rectangle.nearest_to(self, point: Point) -> Point {
  Point { x: point.x.clamp(@west, @east), y: point.y.clamp(@south, @north) }
}

proof fn squares_rise(small: Int, large: Int) {
  require 0 <= small <= large.abs()
  claim small * small <= large * large
}
