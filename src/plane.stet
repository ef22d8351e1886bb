// Points on the page. They are whole numbers, so that which side of a line a point is on has an
// exact answer, and the picture shows the very points that were solved.

// Lengths are in hundredths of a printed millimetre.
pub const mm = 100

// As in SVG, x grows to the east and y grows down the page.
pub data Point { x: Int, y: Int }

// Positive if `point` is on the right hand of someone who walks from `from` to `to`, negative if
// it's on their left, and 0 if it's in line. Its size grows with the distance from that line.
pub fn rightness(from: Point, to: Point, point: Point) -> Int {
  (to.x - from.x) * (point.y - from.y) - (to.y - from.y) * (point.x - from.x)
}

expect rightness(Point { x: 0, y: 0 }, Point { x: 4, y: 0 }, Point { x: 9, y: 2 }) == 8
expect rightness(Point { x: 4, y: 0 }, Point { x: 0, y: 0 }, Point { x: 9, y: 2 }) == -8
expect rightness(Point { x: 0, y: 0 }, Point { x: 1, y: 1 }, Point { x: 5, y: 5 }) == 0
