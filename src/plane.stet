// Points on the page. They are whole numbers, so that which side of a line a point is on has an
// exact answer, and the picture shows the very points that were solved.
import vectors { Vec2, vec2 }

// Lengths are in hundredths of a printed millimetre.
pub const mm = 100

// As in SVG, x grows to the east and y grows down the page.
pub data Point { x: Int, y: Int }

// Positive if `point` is on the right hand of someone who walks from `from` to `to`, negative if
// it's on their left, and 0 if it's in line. Its size grows with the distance from that line.
pub fn rightness(from: Point, to: Point, point: Point) -> Int {
  claim result == twice_area(from, to, point)

  (to.x - from.x) * (point.y - from.y) - (to.y - from.y) * (point.x - from.x)
}

// The shoelace formula for a triangle. It's positive if the corners go clockwise on the page.
pub spec fn twice_area(a: Point, b: Point, c: Point) -> Int {
  (a.x * b.y - b.x * a.y) + (b.x * c.y - c.x * b.y) + (c.x * a.y - a.x * c.y)
}

pub fn Point.vector(self) -> Vec2<F64> { vec2(F64(@x), F64(@y)) }

pub fn Point.nearest(to: Vec2<F64>) -> Point { Point { x: rounded(to.x), y: rounded(to.y) } }

pub fn rounded(length: F64) -> Int { length.round().to_int() else panic("a length is finite") }

// An angle of 0 is east, and angles grow clockwise on the page, which is a turn to the right.
pub fn direction(angle: F64) -> Vec2<F64> { vec2(angle.cos(), angle.sin()) }

pub fn Point.distance_to(self, other: Point) -> F64 { (other.vector() - @vector()).length() }

pub fn Point.distance_to_segment(self, from: Point, to: Point) -> F64 {
  if from == to { return @distance_to(from) }
  along = to.vector() - from.vector()
  offset = @vector() - from.vector()
  share = (offset.dot(along) / along.length_squared()).clamp(0.0, 1.0)
  (offset - along * share).length()
}
