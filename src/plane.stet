// Points on the page. They are whole numbers, so that which side of a line a point is on has an
// exact answer, and the picture shows the very points that were solved.
part proofs/nearness

import vectors { Vec2, vec2 }

// Lengths are in hundredths of a printed millimetre.
pub const mm = 100

// As in SVG, x grows to the east and y grows down the page.
pub data Point { x: Int, y: Int }

// Positive if `point` is on the right hand of someone who walks from `from` to `to`, negative if
// it's on their left, and 0 if it's in line. Its size grows with the distance from that line.
pub fn rightness(from: Point, to: Point, point: Point) -> Int {
  claim result == twice_area(from, to, point)

  (to.x - from.x) * (point.y - from.y) - (to.y - from.y) * (point.x - from.x)
}

// The shoelace formula for a triangle. It's positive if the corners go clockwise on the page.
pub spec fn twice_area(a: Point, b: Point, c: Point) -> Int {
  (a.x * b.y - b.x * a.y) + (b.x * c.y - c.x * b.y) + (c.x * a.y - a.x * c.y)
}

pub fn Point.vector(self) -> Vec2<F64> { vec2(F64(@x), F64(@y)) }

pub fn Point.nearest(to: Vec2<F64>) -> Point { Point { x: rounded(to.x), y: rounded(to.y) } }

pub fn rounded(length: F64) -> Int { length.round().to_int() else panic("a length is finite") }

// An angle of 0 is east, and angles grow clockwise on the page, which is a turn to the right.
pub fn direction(angle: F64) -> Vec2<F64> { vec2(angle.cos(), angle.sin()) }

pub fn Point.distance_to(self, other: Point) -> F64 { (other.vector() - @vector()).length() }

pub fn Point.distance_to_segment(self, from: Point, to: Point) -> F64 {
  if from == to { return @distance_to(from) }
  along = to.vector() - from.vector()
  offset = @vector() - from.vector()
  share = (offset.dot(along) / along.length_squared()).clamp(0.0, 1.0)
  (offset - along * share).length()
}

// The dot product of the ways from this point to `a` and to `b`.
pub fn Point.dot(self, a: Point, b: Point) -> Int {
  (a.x - @x) * (b.x - @x) + (a.y - @y) * (b.y - @y)
}

// Whether the whole segment is at least `distance` away. Unlike `distance_to_segment`, it's exact.
pub fn Point.is_clear_of(self, from: Point, to: Point, distance: Size) -> Bool {
  claim result == @keeps_clear_of(from, to, distance)

  proof the_nearest_point_decides(self, from, to, distance)
  least = distance * distance
  if from.dot(self, to) <= 0 { return @dot(from, from) >= least }
  if to.dot(self, from) <= 0 { return @dot(to, to) >= least }
  area = rightness(from, to, self)
  area * area >= least * from.dot(to, to)
}

// A fraction of the way along a segment.
spec data Share { part: Int, whole: Int }

pub spec fn Point.keeps_clear_of(self, from: Point, to: Point, distance: Int) -> Bool {
  every share: Share { not @is_near(from, to, share, distance) }
}

// Lengths are multiplied by `share.whole`, to keep them whole numbers.
spec fn Point.is_near(self, from: Point, to: Point, share: Share, distance: Int) -> Bool {
  east = (from.x - @x) * share.whole + (to.x - from.x) * share.part
  down = (from.y - @y) * share.whole + (to.y - from.y) * share.part
  reach = distance * share.whole
  0 <= share.part <= share.whole and east * east + down * down < reach * reach
}
