const origin = Point { x: 0, y: 0 }
const east = Point { x: 4, y: 0 }

test "down the page is on the right of someone who walks east" {
  expect rightness(origin, east, Point { x: 9, y: 2 }) == 8
  expect rightness(east, origin, Point { x: 9, y: 2 }) == -8
  expect rightness(origin, east, Point { x: 9, y: 0 }) == 0
}

test "the distance to a segment is to its nearest point, which may be an end" {
  expect Point { x: 2, y: 3 }.distance_to_segment(origin, east) == 3.0
  expect Point { x: 7, y: 4 }.distance_to_segment(origin, east) == 5.0
  expect Point { x: -3, y: 4 }.distance_to_segment(origin, east) == 5.0
  expect east.distance_to_segment(origin, origin) == 4.0
}

test "a segment that is exactly the distance away is clear" {
  (point, distance) =
    each((Point { x: 2, y: 3 }, 3), (Point { x: 7, y: 4 }, 5), (Point { x: -3, y: 4 }, 5))
  expect point.is_clear_of(origin, east, distance)
  expect not point.is_clear_of(origin, east, distance + 1)
}
