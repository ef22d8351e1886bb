// The tight hose as it's drawn: straight runs, joined by arcs around posts that have a thickness.
part grazing

import math { pi }
import vectors { Vec2 }
import ./layout { Layout, touching_distance }
import ./passes
import ./plane { Point, direction, mm, rightness, twice_area }
import ./pull { Visit }

// An arc is drawn as straight pieces that each turn by about this angle.
const arc_step = pi / 24.0

// Where the hose goes around a post.
pub data Bend { visit: Visit, arc: List<Point> } where arc.size >= 2

pub type Tight { pub readonly bends: List<Bend>, pub readonly path: List<Point> }

// The posts where the hose bends, in order from the tap.
pub fn Tight.answer(self) -> List<Size> { @bends.map(bend => bend.visit.post) }

// A straight piece of the tight hose. It has no post to leave if it starts at the tap, and none to
// reach if it ends at the nozzle.
pub data Run { from: Point, to: Point, leaving: Size?, reaching: Size? }

pub fn Run.length(self) -> F64 { @from.distance_to(@to) }
pub fn Run.heading(self) -> Vec2<F64> { (@to.vector() - @from.vector()) / @length() }

// In order from the tap.
pub fn Tight.runs(self) -> List<Run> {
  (tap, nozzle) = (@path[0], @path[@path.size - 1])
  List.filled_by(@bends.size + 1, i => run_at(tap, @bends, nozzle, i))
}

// Run i leads up to bend i, and the last run leads to the nozzle.
fn run_at(tap: Point, bends: [Bend], nozzle: Point, i: Size) -> Run {
  before: read Bend? = bends.get(i - 1)
  after: read Bend? = bends.get(i)
  Run {
    from: if before is some(bend) { bend.arc[bend.arc.size - 1] } else { tap },
    to: if after is some(bend) { bend.arc[0] } else { nozzle },
    leaving: before?.visit.post,
    reaching: after?.visit.post,
  }
}

// The rules for a tight hose. They're written apart from the code that keeps them, with the limits
// that NOTES.md gives.
pub spec fn Tight.fits(self, layout: Layout) -> Bool {
  @path == [layout.tap()] + @bends.flat_map(bend => bend.arc) + [layout.nozzle()]
    and passes.cancelled(passes.recorded(layout.posts, @path))
      == passes.cancelled(passes.recorded(layout.posts, layout.hose))
    and pull.are_the_bends(@bends.map(bend => bend.visit), layout)
    and (every i in 0..@bends.size { turns_plainly(layout, @bends, i) })
    and every run in 0..=@bends.size { misses_plainly(layout, @bends, run) }
}

// Pulls the hose tight, or returns none if it would barely graze a post. The posts must be far
// enough from each other, and from the ends, for the hose to fit in between.
pub fn tighten(layout: Layout) -> Tight? {
  claim if result is some(tight) { tight.fits(layout) }

  bends = wrap(layout, pull.bends(layout))
  if grazes(layout, bends) { return none }

  var path: List<Point> = [layout.tap()]
  path.append(bends.flat_map(bend => bend.arc))
  path.push(layout.nozzle())
  if not is_same_winding(layout, path) { panic("the tight hose jumped over a post") }
  Tight { bends, path }
}

fn is_same_winding(layout: Layout, path: [Point]) -> Bool {
  passes.cancel(passes.record(layout.posts, path)) == layout.windings()
}

// A circle that the middle of the hose follows. The radius is negative if the circle is on the
// hose's left, and 0 at an end.
type Pulley { center: Point, radius: F64 }

const rounding_error = 1e-9

fn wrap(layout: Layout, visits: [Visit]) -> List<Bend> {
  claim result.map(bend => bend.visit) == visits

  var pulleys: List<Pulley> = [Pulley { center: layout.tap(), radius: 0.0 }]
  for visit in visits {
    pulleys.push(Pulley { center: visit.at, radius: F64(visit.hand.sign * touching_distance) })
  }

  pulleys.push(Pulley { center: layout.nozzle(), radius: 0.0 })

  var bends = List<Bend>()
  var heading = slant(pulleys[0].center, pulleys[1].center)  // From one center to the next.
  for i, visit in visits {
    (before, here, after) = (pulleys[i], pulleys[i + 1], pulleys[i + 2])
    turn = heading_change(before.center, visit, after.center)
    if turn < -rounding_error { panic("the hose bends away from a post") }

    arriving = heading + lean(before, here)
    heading += F64(visit.hand.sign) * turn
    bends.push(Bend { visit, arc: here.arc(arriving, heading + lean(here, after)) })
  }

  bends
}

// How far the heading from center to center swings toward the post. It only places the arc, since
// `barely_turns` measures the least turn in whole numbers.
fn heading_change(before: Point, visit: Visit, after: Point) -> F64 {
  swing = slant(visit.at, after) - slant(before, visit.at)

  // Each pass after the first is another half turn.
  F64(visit.pass_count - 1) * pi + F64(visit.hand.sign) * swing
}

// The angle of the line through two points, within a quarter turn of level.
fn slant(a: Point, b: Point) -> F64 { (F64(b.y - a.y) / F64(b.x - a.x)).atan() }

// The angle from the line through two centers to the hose that runs between their rims.
fn lean(from: Pulley, to: Pulley) -> F64 {
  ((from.radius - to.radius) / from.center.distance_to(to.center)).asin()
}

// Follows the rim while the hose turns from one heading to another.
fn Pulley.arc(self, from: F64, to: F64) -> List<Point> {
  piece_count = plane.rounded((to - from).abs() / arc_step) + 1
  List.filled_by(piece_count + 1, i => {
    heading = from + (to - from) * F64(i) / F64(piece_count)
    Point.nearest(@center.vector() + direction(heading - pi / 2.0) * @radius)
  })
}
