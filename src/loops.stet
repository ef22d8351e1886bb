// Finds where a hose crosses itself, and the posts that its loops go around.
import ./passes
import ./plane { Point, rightness, twice_area }

// Two segments that cross, each named by the position of the point that it starts from.
pub data Crossing { earlier: Size, later: Size } where earlier < later

pub fn Crossing.place(self, hose: [Point]) -> Point {
  (a, b, c, d) = (hose[@earlier], hose[@earlier + 1], hose[@later], hose[@later + 1])
  share = F64(rightness(a, b, c)) / F64(rightness(a, b, c) - rightness(a, b, d))
  Point.nearest(c.vector().mix(d.vector(), share))
}

// Lists the crossings in the order that they were made.
pub fn crossings(hose: [Point]) -> List<Crossing> {
  claim every crossing in result { crossing.is_on(hose) }
  claim every crossing: Crossing {
    if crossing.cuts_through(hose) { result.has(crossing) }
  }

  var found = List<Crossing>()
  for later in 2..hose.size - 1 {
    for earlier in 0..later - 1 {
      invariant every crossing: Crossing {
        if crossing.cuts_through(hose) and (crossing.later, crossing.earlier) < (later, earlier) {
          found.has(crossing)
        }
      }

      if do_cross(hose[earlier], hose[earlier + 1], hose[later], hose[later + 1]) {
        found.push(Crossing { earlier, later })
      }
    }
  }

  found
}

fn do_cross(a: Point, b: Point, c: Point, d: Point) -> Bool {
  claim if result { reaches_line(a, b, c, d) and reaches_line(c, d, a, b) }
  claim if straddles_line(a, b, c, d) and straddles_line(c, d, a, b) { result }

  proof crossing_segments_overlap(a, b, c, d)
  proof crossing_segments_overlap(c, d, a, b)
  if max(a.x, b.x) < min(c.x, d.x) or max(c.x, d.x) < min(a.x, b.x) { return false }
  is_right(a, b, c, 1) != is_right(a, b, d, 1) and is_right(c, d, a, -1) != is_right(c, d, b, -1)
}

// Each segment reaches the other's line, so they have a point in common.
spec fn Crossing.is_on(self, hose: [Point]) -> Bool {
  if not (@earlier + 1 < @later < hose.size - 1) { return false }
  (a, b, c, d) = (hose[@earlier], hose[@earlier + 1], hose[@later], hose[@later + 1])
  reaches_line(a, b, c, d) and reaches_line(c, d, a, b)
}

// The segment from `from` to `to` meets the line through `a` and `b`, and doesn't lie along it.
spec fn reaches_line(from: Point, to: Point, a: Point, b: Point) -> Bool {
  twice_area(a, b, from).sign() != twice_area(a, b, to).sign()
}

// Each segment has its ends on opposite sides of the other, so it's no tie.
spec fn Crossing.cuts_through(self, hose: [Point]) -> Bool {
  if not (@earlier + 1 < @later < hose.size - 1) { return false }
  (a, b, c, d) = (hose[@earlier], hose[@earlier + 1], hose[@later], hose[@later + 1])
  straddles_line(a, b, c, d) and straddles_line(c, d, a, b)
}

spec fn straddles_line(from: Point, to: Point, a: Point, b: Point) -> Bool {
  (start, end) = (twice_area(a, b, from), twice_area(a, b, to))
  min(start, end) < 0 < max(start, end)
}

// A tie is settled as if the later segment were a hair to the east, and far less than a hair down,
// so that a crossing at the very end of a segment is found once. `nudge` is 1 if `point` is on the
// later segment, and -1 if it's on the earlier one.
fn is_right(from: Point, to: Point, point: Point, nudge: Int) -> Bool {
  (rightness(from, to, point), (from.y - to.y) * nudge, (to.x - from.x) * nudge) > (0, 0, 0)
}

// A piece of hose that comes back over its own start, and doesn't cross itself before that.
pub data Loop { ring: List<Point> }

// The ring is closed, and is all of the hose between two of its segments that cross.
pub spec fn Loop.is_part_of(self, hose: [Point]) -> Bool {
  any crossing: Crossing {
    crossing.is_on(hose)
      and @ring
        == [crossing.place(hose)]
          + hose[crossing.earlier + 1..crossing.later + 1]
          + [crossing.place(hose)]
  }
}

pub fn loops(hose: [Point]) -> List<Loop> {
  claim every found in result { found.is_part_of(hose) }

  every_crossing = crossings(hose)
  innermost = every_crossing.filter(outer => {
    not every_crossing.any(inner => {
      inner != outer and outer.earlier <= inner.earlier and inner.later <= outer.later
    })
  })

  innermost.map(crossing => {
    var ring: List<Point> = [crossing.place(hose)]
    ring.extend(hose[crossing.earlier + 1..crossing.later + 1])
    ring.push(ring[0])
    Loop { ring }
  })
}

// A ring passes above a post an odd number of times just when the post is inside it.
pub fn Loop.surrounds(self, post: Point) -> Bool {
  claim result == @holds(post)

  proof passes_above_are_counted(@ring, post)
  passes.record([post], @ring).count(pass => pass.side is :above) % 2 == 1
}

// Whether the loop seems to hold some posts, though the tight hose touches none of them.
pub fn Loop.catches_nothing(self, posts: [Point], answer: [Size]) -> Bool {
  claim result == @is_decoy(posts, answer)

  posts.any(post => @surrounds(post)) and not answer.any(touched => @surrounds(posts[touched]))
}

pub spec fn Loop.is_decoy(self, posts: [Point], answer: [Size]) -> Bool {
  not @holds_none(posts) and every post, at in posts { not (@holds(at) and answer.has(post)) }
}

pub spec fn Loop.holds_none(self, posts: [Point]) -> Bool {
  every post in posts { not @holds(post) }
}

pub spec fn Loop.holds(self, post: Point) -> Bool { times_over(@ring, post) % 2 == 1 }

// How often the path crosses the line that goes straight up the page from the post.
spec fn times_over(path: [Point], post: Point) -> Int {
  if path.size < 2 { return 0 }
  (from, to) = (path[path.size - 2], path[path.size - 1])
  (west, east) = if from.x < to.x { (from, to) } else { (to, from) }
  is_over = west.x < post.x <= east.x and twice_area(west, east, post) > 0
  times_over(path[..path.size - 1], post) + Int(is_over)
}

proof fn passes_above_are_counted(path: [Point], post: Point) {
  claim passes.recorded([post], path).count(pass => pass.side is :above) == times_over(path, post)

  if path.size >= 2 { passes_above_are_counted(path[..path.size - 1], post) }
}

// The x of the crossing is a weighted average of a's and b's, and also of c's and d's.
proof fn crossing_segments_overlap(a: Point, b: Point, c: Point, d: Point) {
  claim if straddles_line(a, b, c, d) and straddles_line(c, d, a, b) {
    min(c.x, d.x) <= max(a.x, b.x)
  }

  east = max(a.x, b.x)
  (at_a, at_b) = (twice_area(c, d, a), twice_area(c, d, b))
  (at_c, at_d) = (twice_area(a, b, c), twice_area(a, b, d))
  prove at_a - at_b == at_d - at_c  // Both averages have the same total weight.
  prove at_a * (b.x - east) - at_b * (a.x - east) == at_d * (c.x - east) - at_c * (d.x - east)
}
