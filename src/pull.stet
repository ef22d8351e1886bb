// Finds the posts that catch a hose when it's pulled. Posts and hose have no thickness here.
part proofs/bending

import ./layout { Layout }
import ./passes { Pass }
import ./plane { Point, rightness, twice_area }

// The side of the hose that a post is on, for someone who walks from the tap. A hose that is caught
// by a post turns to that side.
pub table Hand | sign: Int {
  left         | -1
  right        | 1
}

// One or more passes of the same post in a row. With several, the hose doubles back around it.
pub data Visit { post: Size, at: Point, hand: Hand, pass_count: Size }

// Returns the visits at which the tight hose bends, in order from the tap.
pub fn bends(layout: Layout) -> List<Visit> {
  claim are_the_bends(result, layout)

  route = route_of(layout)
  stops = route.corners(-1, route.visits.size)
  stops[1..stops.size - 1].map(stop => route.visits[stop])
}

// A hose that runs straight from the tap to each of these in turn, and then to the nozzle, winds as
// the slack one does and is tight. So no bend is missing, and none is extra.
pub spec fn are_the_bends(found: [Visit], layout: Layout) -> Bool {
  any route: Route, stops: List<Int> { route.follows(layout) and route.is_pulled_to(stops, found) }
}

// The answer names the post at each of those bends, in the same order.
pub spec fn is_the_answer(answer: [Size], layout: Layout) -> Bool {
  any found: List<Visit> {
    are_the_bends(found, layout) and answer == found.map(visit => visit.post)
  }
}

fn route_of(layout: Layout) -> Route {
  claim result.follows(layout)
  claim result.turns_back_only_around_posts()

  windings = layout.windings()
  var route = Route { tap: layout.tap(), visits: [], nozzle: layout.nozzle() }
  for i, pass in windings {
    invariant route.visits.size <= i
    invariant gathers(route.visits, windings[..i], layout.posts)
    invariant every stop in 0..route.visits.size - 1 { route.carries_on_past(stop) }
    invariant if i > 0 { route.has_just_made(windings[i - 1]) } else { route.visits.size == 0 }

    spec earlier = route.visits
    if route.visits.last()?.post == pass.post {
      route.visits[route.visits.size - 1].pass_count += 1
      prove hand_passed(pass) == hand_passed(windings[i - 1])
      prove spelled_out(route.visits) == spelled_out(earlier) + [(pass.post, hand_passed(pass))]
    } else {
      at = layout.posts[pass.post]
      route.visits.push(Visit { post: pass.post, at, hand: hand_of(pass), pass_count: 1 })
      prove route.visits[..route.visits.size - 1] == earlier
      prove spelled_out(route.visits) == spelled_out(earlier) + [(pass.post, hand_passed(pass))]
    }
  }

  route
}

fn hand_of(pass: Pass) -> Hand {
  claim result == hand_passed(pass)

  if (pass.side is :above) == (pass.heading is :east) { :right } else { :left }
}

// Someone who walks east above a post, or west below it, has it on their right.
spec fn hand_passed(pass: Pass) -> Hand {
  match (pass.heading, pass.side) {
    (:east, :above) | (:west, :below) => :right
    (:east, :below) | (:west, :above) => :left
  }
}

// The visits are just those passes, with each post's passes in a row gathered into one.
spec fn gathers(visits: [Visit], windings: [Pass], posts: [Point]) -> Bool {
  spelled_out(visits) == windings.map(pass => (pass.post, hand_passed(pass)))
    and (every visit in visits { visit.pass_count >= 1 and posts.get(visit.post) == visit.at })
    and every i in 1..visits.size { visits[i - 1].post != visits[i].post }
}

spec fn spelled_out(visits: [Visit]) -> [(Size, Hand)] {
  visit = visits.last() else return []
  spelled_out(visits[..visits.size - 1])
    + range_list(0, visit.pass_count).map(_ => (visit.post, visit.hand))
}

// A stop on a route is a position in `visits`, or -1 for the tap, or `visits.size` for the nozzle.
type Route { tap: Point, visits: List<Visit>, nozzle: Point }

fn Route.place(self, stop: Int) -> Point {
  claim if -1 <= stop <= @visits.size {
    result == ([@tap] + @visits.map(visit => visit.at) + [@nozzle])[stop + 1]
  }

  if stop < 0 { @tap } else if stop < @visits.size { @visits[stop].at } else { @nozzle }
}

spec fn Route.follows(self, layout: Layout) -> Bool {
  @tap == layout.tap()
    and @nozzle == layout.nozzle()
    and gathers(@visits, passes.cancelled(passes.recorded(layout.posts, layout.hose)), layout.posts)
}

spec fn Route.is_pulled_to(self, stops: [Int], found: [Visit]) -> Bool {
  @is_tight(stops, -1, @visits.size)
    and stops.size == found.size + 2
    and every i, visit in found { @visits.get(stops[i + 1]) == visit }
}

// Returns the stops that the tight hose runs straight between, given that it touches `from` and
// `to`. Those two are included.
fn Route.corners(self, from: Int, to: Int) -> List<Int> {
  require -1 <= from < to <= @visits.size
  proved require @turns_back_only_around_posts()
  claim @is_tight(result, from, to)

  snag = @snag(from, to) else return [from, to]
  (before, after) = (@corners(from, snag), @corners(snag, to))
  proof a_snag_stays_bent(self, from, snag, to, before, after)
  before + after[1..]
}

// The hose can run straight from each stop to the next, and really bends at each one on the way.
spec fn Route.is_tight(self, stops: [Int], from: Int, to: Int) -> Bool {
  stops.size >= 2
    and stops[0] == from
    and stops[stops.size - 1] == to
    and (every stop in stops { -1 <= from <= stop <= to <= @visits.size })
    and (every i in 1..stops.size { @can_run_straight(stops[i - 1], stops[i]) })
    and every i in 1..stops.size - 1 { @bends_at(stops[i], stops[i - 1], stops[i + 1]) }
}

// The hose doubles back around the post, or else turns toward it, and so presses against it.
spec fn Route.bends_at(self, stop: Int, from: Int, to: Int) -> Bool {
  if not (-1 <= from < stop < to <= @visits.size) { return false }
  visit = @visits[stop]
  visit.pass_count > 1 or match visit.hand {
    :left => twice_area(@place(from), visit.at, @place(to)) < 0
    :right => twice_area(@place(from), visit.at, @place(to)) > 0
  }
}

// A straight run goes forward along the route, and leaves no post in between on the wrong hand.
spec fn Route.can_run_straight(self, from: Int, to: Int) -> Bool {
  -1 <= from < to <= @visits.size and every stop in from + 1..to { @lets_by(stop, from, to) }
}

spec fn Route.lets_by(self, stop: Int, from: Int, to: Int) -> Bool {
  if not (-1 <= from < stop < to <= @visits.size) { return false }
  visit = @visits[stop]
  visit.pass_count <= 1 and match visit.hand {
    :left => twice_area(@place(from), @place(to), visit.at) <= 0
    :right => twice_area(@place(from), @place(to), visit.at) >= 0
  }
}

// Finds a stop between two others that is sure to catch the hose, or none if it can run straight.
fn Route.snag(self, from: Int, to: Int) -> Int? {
  require -1 <= from < to <= @visits.size
  claim if result is some(stop) { @is_snag(stop, from, to) } else { @can_run_straight(from, to) }

  var deepest: Int? = none, greatest_depth = 0
  for stop in from + 1..to {
    invariant every earlier in from + 1..stop { @depth(earlier, from, to) <= greatest_depth }
    invariant if deepest is some(found) {
      from < found < min(stop, to)
        and 0 < greatest_depth == @depth(found, from, to)
        and every earlier in from + 1..found { @depth(earlier, from, to) < greatest_depth }
    } else {
      greatest_depth == 0
    }

    visit = @visits[stop]

    // Only a post can turn a tight hose back.
    if visit.pass_count > 1 { return stop }

    // Otherwise the post that is farthest on the wrong side of the straight line holds the hose
    // out. In a tie it has to be the first, since the hose may run straight past a middle one.
    depth = -visit.hand.sign * rightness(@place(from), @place(to), visit.at)
    if depth > greatest_depth {
      deepest = stop
      greatest_depth = depth
    }
  }

  deepest
}
