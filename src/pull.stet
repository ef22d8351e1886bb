// Finds the posts that catch a hose when it's pulled. Posts and hose have no thickness here.
import ./layout { Layout }
import ./passes { Pass }
import ./plane { Point, rightness }

// The side of the hose that a post is on, for someone who walks from the tap. A hose that is caught
// by a post turns to that side.
pub table Hand | sign: Int {
  left         | -1
  right        | 1
}

// One or more passes of the same post in a row. With several, the hose doubles back around it.
pub data Visit { post: Size, at: Point, hand: Hand, pass_count: Size }

// Returns the visits at which the tight hose bends, in order from the tap.
pub fn bends(layout: Layout) -> List<Visit> {
  route = Route { tap: layout.tap(), visits: visits_of(layout), nozzle: layout.nozzle() }
  stops = route.corners(-1, route.visits.size)
  stops[1..stops.size - 1].map(stop => route.visits[stop])
}

fn visits_of(layout: Layout) -> List<Visit> {
  var visits = List<Visit>()
  for run in layout.windings().chunks_by(pass => pass.post) {
    post = run[0].post
    visits.push(Visit { post, at: layout.posts[post], hand: hand_of(run[0]), pass_count: run.size })
  }

  visits
}

fn hand_of(pass: Pass) -> Hand {
  if (pass.side is :above) == (pass.heading is :east) { :right } else { :left }
}

// A stop on a route is a position in `visits`, or -1 for the tap, or `visits.size` for the nozzle.
type Route { tap: Point, visits: List<Visit>, nozzle: Point }

fn Route.place(self, stop: Int) -> Point {
  if stop < 0 { @tap } else if stop < @visits.size { @visits[stop].at } else { @nozzle }
}

// Returns the stops that the tight hose runs straight between, given that it touches `from` and
// `to`. Those two are included.
fn Route.corners(self, from: Int, to: Int) -> List<Int> {
  require -1 <= from < to <= @visits.size
  claim result.size >= 2 and result[0] == from and result[result.size - 1] == to
  claim every i in 1..result.size { @can_run_straight(result[i - 1], result[i]) }

  snag = @snag(from, to) else return [from, to]
  @corners(from, snag) + @corners(snag, to)[1..]
}

// A straight run goes forward along the route, and leaves no post in between on the wrong hand.
spec fn Route.can_run_straight(self, from: Int, to: Int) -> Bool {
  -1 <= from < to <= @visits.size and every stop in from + 1..to { @lets_by(stop, from, to) }
}

spec fn Route.lets_by(self, stop: Int, from: Int, to: Int) -> Bool {
  visit = @visits.get(stop) else return false
  visit.pass_count <= 1 and match visit.hand {
    :left => rightness(@place(from), @place(to), visit.at) <= 0
    :right => rightness(@place(from), @place(to), visit.at) >= 0
  }
}

// Finds a stop between two others that is sure to catch the hose, or none if it can run straight.
fn Route.snag(self, from: Int, to: Int) -> Int? {
  require -1 <= from < to <= @visits.size
  claim if result is some(stop) { from < stop < to } else { @can_run_straight(from, to) }

  var deepest: Int? = none, greatest_depth = 0
  for stop in from + 1..to {
    invariant if deepest is some(found) {
      from < found < to
    } else {
      greatest_depth == 0 and every earlier in from + 1..stop { @lets_by(earlier, from, to) }
    }

    visit = @visits[stop]

    // Only a post can turn a tight hose back.
    if visit.pass_count > 1 { return stop }

    // Otherwise the post that is farthest on the wrong side of the straight line holds the hose
    // out. In a tie it has to be the first, since the hose may run straight past a middle one.
    depth = -visit.hand.sign * rightness(@place(from), @place(to), visit.at)
    if depth > greatest_depth {
      deepest = stop
      greatest_depth = depth
    }
  }

  deepest
}
