fn square(west: Coordinate, south: Coordinate, side: Meters = 10) -> Rectangle {
  Rectangle { west, south, east: west + side, north: south + side }
}

test "distance runs from edge to edge, and includes its end" {
  expect square(0, 0).is_within(20, square(30, 5))
  expect not square(0, 0).is_within(19, square(30, 5))
}

test "distance runs diagonally from corner to corner" {
  expect square(0, 0).is_within(50, square(-40, 50))
  expect not square(0, 0).is_within(49, square(-40, 50))
}

test "sharing an edge isn't overlapping" {
  expect not square(0, 0).overlaps(square(10, 0))
  expect square(0, 0).overlaps(square(9, 9))
  expect square(0, 0).overlaps(square(2, 2, side: 1))
}

test "distance is the same both ways" (a: Rectangle, b: Rectangle, distance: Meters) {
  expect a.is_within(distance, b) == b.is_within(distance, a)
}
