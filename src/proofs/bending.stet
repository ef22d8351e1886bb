// Why the hose really bends at each snag, even after the pieces on both sides have been pulled too.
//
// Until it doubles back around a post, a route goes one way across the page. Measure heights from
// the line between two of its stops, so that the snag is a peak. A corner on the snag's hand is no
// higher, or it would have been chosen. A corner on the other hand is a valley, so it's lower than
// one of its neighbors. So no corner is higher than the snag, and the hose bends over it.
part of pull

spec fn Route.turns_back_only_around_posts(self) -> Bool {
  every stop in 0..@visits.size { @carries_on_past(stop) }
}

spec fn Route.carries_on_past(self, stop: Int) -> Bool {
  visit = @visits.get(stop) else return false
  visit.pass_count > 1 or go_one_way(@place(stop - 1), visit.at, @place(stop + 1))
}

// What `route_of` knows of the last visit, partway through.
spec fn Route.has_just_made(self, pass: Pass) -> Bool {
  visit = @visits.last() else return false
  came_from = @place(@visits.size - 2)
  visit.post == pass.post
    and visit.hand == hand_passed(pass)
    and (visit.pass_count > 1
      or if pass.heading is :east { came_from.x < visit.at.x } else { came_from.x > visit.at.x })
}

spec fn go_one_way(a: Point, b: Point, c: Point) -> Bool { a.x < b.x < c.x or a.x > b.x > c.x }

// How far a point is from the line through `from` and `to`, on the side away from that hand.
spec fn height(point: Point, hand: Hand, from: Point, to: Point) -> Int {
  if hand is :left { twice_area(from, to, point) } else { -twice_area(from, to, point) }
}

spec fn Route.depth(self, stop: Int, from: Int, to: Int) -> Int {
  if not (-1 <= from < stop < to <= @visits.size) { return 0 }
  height(@visits[stop].at, @visits[stop].hand, @place(from), @place(to))
}

// The hose doubles back at the stop. Or it doubles back nowhere, and the stop is the first of the
// deepest.
spec fn Route.is_snag(self, stop: Int, from: Int, to: Int) -> Bool {
  if not (-1 <= from < stop < to <= @visits.size) { return false }
  greatest = @depth(stop, from, to)
  @visits[stop].pass_count > 1
    or (greatest > 0
      and (every other in from + 1..to { @visits[other].pass_count <= 1 })
      and (every other in from + 1..to { @depth(other, from, to) <= greatest })
      and every other in from + 1..stop { @depth(other, from, to) < greatest })
}

proof fn a_snag_stays_bent(
  route: Route,
  from: Int,
  snag: Int,
  to: Int,
  before: [Int],
  after: [Int],
) {
  require route.turns_back_only_around_posts(), route.is_snag(snag, from, to)
  require route.is_tight(before, from, snag), route.is_tight(after, snag, to)
  claim route.bends_at(snag, before[before.size - 2], after[1])

  if route.visits[snag].pass_count <= 1 {
    hand = route.visits[snag].hand
    (start, end) = (route.place(from), route.place(to))
    (previous, next) = (before[before.size - 2], after[1])
    peak = route.depth(snag, from, to)

    rising = route.heights(before, hand, from, to)
    prove every i in 1..before.size - 1 {
      rising[i] < peak or rising[i] < max(rising[i - 1], rising[i + 1])
    } by {
      a_corner_is_low(route, from, snag, to, before[i - 1], before[i], before[i + 1])
    }

    falling = route.heights(after, hand, from, to)
    prove every i in 1..after.size - 1 {
      falling[i] <= peak or falling[i] < max(falling[i - 1], falling[i + 1])
    } by {
      a_corner_is_low(route, from, snag, to, after[i - 1], after[i], after[i + 1])
    }

    valleys_stay_below(rising, peak, before.size - 2)
    valleys_stay_below_backward(falling, peak + 1, 1)
    goes_one_way(route, from, to, previous, snag)
    goes_one_way(route, from, to, snag, next)
    a_peak_bends(route.place(previous), route.place(snag), route.place(next), hand, start, end)
  }
}

spec fn Route.heights(self, stops: [Int], hand: Hand, from: Int, to: Int) -> [Int] {
  stops.map(stop => if -1 <= from <= stop <= to <= @visits.size {
    height(@place(stop), hand, @place(from), @place(to))
  } else {
    0
  })
}

// A corner on the other hand from the snag is a valley.
proof fn a_corner_is_low(
  route: Route,
  from: Int,
  snag: Int,
  to: Int,
  previous: Int,
  stop: Int,
  next: Int,
) {
  require route.turns_back_only_around_posts(), route.is_snag(snag, from, to)
  require route.visits[snag].pass_count <= 1
  require from <= previous, next <= to, route.bends_at(stop, previous, next)

  spec hand = route.visits[snag].hand
  spec start = route.place(from)
  spec end = route.place(to)
  claim route.visits[stop].hand == hand
    or height(route.place(stop), hand, start, end) < max(
      height(route.place(previous), hand, start, end),
      height(route.place(next), hand, start, end),
    )

  goes_one_way(route, from, to, previous, stop)
  goes_one_way(route, from, to, stop, next)
  a_peak_bends(route.place(previous), route.place(stop), route.place(next), hand, start, end)
}

proof fn goes_one_way(route: Route, from: Int, to: Int, first: Int, second: Int) {
  require route.turns_back_only_around_posts(),
    -1 <= from <= first < second <= to <= route.visits.size
  require from + 1 < to, every stop in from + 1..to { route.visits[stop].pass_count <= 1 }
  claim if route.place(from).x < route.place(to).x {
    route.place(first).x < route.place(second).x
  } else {
    route.place(from).x > route.place(to).x and route.place(first).x > route.place(second).x
  }

  keeps_its_first_heading(route, from, to, first, second)
  keeps_its_first_heading(route, from, to, from, to)
}

proof fn keeps_its_first_heading(route: Route, from: Int, to: Int, first: Int, second: Int) {
  require route.turns_back_only_around_posts(),
    -1 <= from <= first < second <= to <= route.visits.size
  require from + 1 < to, every stop in from + 1..to { route.visits[stop].pass_count <= 1 }
  decreases (second - from, second - first)
  claim if route.place(from).x < route.place(from + 1).x {
    route.place(first).x < route.place(second).x
  } else {
    route.place(first).x > route.place(second).x
  }

  if first + 1 < second {
    keeps_its_first_heading(route, from, to, first, second - 1)
    keeps_its_first_heading(route, from, to, second - 1, second)
  } else if first > from {
    keeps_its_first_heading(route, from, to, first - 1, first)
  }
}

// A path that is no lower at `b` than on either side bends toward that hand, if at all.
proof fn a_peak_bends(a: Point, b: Point, c: Point, hand: Hand, from: Point, to: Point) {
  require (from.x < to.x and a.x < b.x < c.x) or (from.x > to.x and a.x > b.x > c.x)

  spec rise = height(b, hand, from, to) - height(a, hand, from, to)
  spec fall = height(b, hand, from, to) - height(c, hand, from, to)
  spec turn = if hand is :right { twice_area(a, b, c) } else { -twice_area(a, b, c) }
  claim if rise >= 0 and fall >= 0 { turn >= 0 }
  claim if rise > 0 and fall >= 0 { turn > 0 }

  prove rise * (c.x - b.x) + fall * (b.x - a.x) == turn * (to.x - from.x)
}

proof fn valleys_stay_below(heights: [Int], limit: Int, at: Int) {
  require 0 <= at < heights.size - 1, heights[0] < limit
  require every i in 1..heights.size - 1 {
    heights[i] < limit or heights[i] < max(heights[i - 1], heights[i + 1])
  }

  claim heights[at] < max(limit, heights[at + 1])

  if at > 0 { valleys_stay_below(heights, limit, at - 1) }
}

proof fn valleys_stay_below_backward(heights: [Int], limit: Int, at: Int) {
  require 0 < at < heights.size, heights[heights.size - 1] < limit
  require every i in 1..heights.size - 1 {
    heights[i] < limit or heights[i] < max(heights[i - 1], heights[i + 1])
  }

  decreases heights.size - at
  claim heights[at] < max(limit, heights[at - 1])

  if at < heights.size - 1 { valleys_stay_below_backward(heights, limit, at + 1) }
}
