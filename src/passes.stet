// Records how a hose passes the posts, and cancels the passes that undo each other.
//
// Picture a line drawn up and down the page through each post. The hose passes the post whenever
// it crosses that line, either above the post or below it. Two hoses with the same ends can be
// slid onto each other, with no jump over a post, just when they have the same passes left after
// cancelling.
part proofs/sliding, proofs/walks

import ./plane { Point, rightness, twice_area }

pub type Side = above | below
pub type Heading = east | west

// `post` is a position in the list of posts.
pub data Pass { post: Size, side: Side, heading: Heading }

// Whether the posts are listed from west to east, with no two on one line.
pub fn run_eastward(posts: [Point]) -> Bool {
  every i in 1..posts.size { posts[i - 1].x < posts[i].x }
}

// Lists the passes in the order that the hose makes them. A point on a post's line counts as east
// of it, so a hose that stops on the line still crosses it only once.
pub fn record(posts: [Point], hose: [Point]) -> List<Pass> {
  require run_eastward(posts)
  claim result == recorded(posts, hose)

  var passes = List<Pass>()
  for i in 1..hose.size { record_run(edit passes, posts, hose[i - 1], hose[i]) }

  passes
}

fn record_run(edit passes: List<Pass>, posts: [Point], from: Point, to: Point) {
  proved require are_in_order(posts)
  claim passes == old passes + passes_of_run(posts, from, to)

  spec start = strip_of(posts, from)
  spec end = strip_of(posts, to)
  proof strips_lie_between_posts(posts, from)
  proof strips_lie_between_posts(posts, to)
  for post, at in posts {
    invariant passes == old passes + crossed(posts, from, to, start, max(start, min(post, end)))

    if from.x < at.x <= to.x {
      passes.push(Pass { post, side: side_of(at, from, to), heading: :east })
    }
  }

  for post, at in reverse posts {
    invariant passes == old passes + crossed(posts, from, to, start, max(end, min(post, start)))

    if to.x < at.x <= from.x {
      passes.push(Pass { post, side: side_of(at, to, from), heading: :west })
    }
  }
}

fn side_of(post: Point, west: Point, east: Point) -> Side {
  claim result == side_passed(post, west, east)

  if rightness(west, east, post) > 0 { :above } else { :below }
}

// The passes of each straight run of the hose, one run after another.
pub spec fn recorded(posts: [Point], hose: [Point]) -> [Pass] {
  if hose.size < 2 { return [] }
  earlier = hose[..hose.size - 1]
  recorded(posts, earlier) + passes_of_run(posts, hose[hose.size - 2], hose[hose.size - 1])
}

pub spec fn passes_of_run(posts: [Point], from: Point, to: Point) -> [Pass] {
  crossed(posts, from, to, strip_of(posts, from), strip_of(posts, to))
}

// The posts' lines cut the page into strips, which are numbered from 0 in the west.
pub spec fn strip_of(posts: [Point], point: Point) -> Int { posts.count(post => post.x <= point.x) }

// To get from strip `start` to strip `end`, a run passes each post in between, the nearest first.
spec fn crossed(posts: [Point], from: Point, to: Point, start: Int, end: Int) -> [Pass] {
  decreases (end - start).abs()

  if start == end { return [] }
  post = Size.of(if start < end { end - 1 } else { end }) else return []
  at = posts.get(post) else return []
  if start < end {
    crossed(posts, from, to, start, end - 1)
      + [Pass { post, side: side_passed(at, from, to), heading: :east }]
  } else {
    crossed(posts, from, to, start, end + 1)
      + [Pass { post, side: side_passed(at, to, from), heading: :west }]
  }
}

// Where a run meets the post's line, its y is the average of its ends', weighted by nearness.
spec fn side_passed(post: Point, west: Point, east: Point) -> Side {
  (west_weight, east_weight) = (east.x - post.x, post.x - west.x)
  weighted_y = west_weight * west.y + east_weight * east.y
  if weighted_y < (west_weight + east_weight) * post.y { :above } else { :below }
}

pub spec fn are_in_order(posts: [Point]) -> Bool {
  posts.size <= 1 << 56 and every i in 1..posts.size { posts[i - 1].x < posts[i].x }
}

pub proof fn strips_lie_between_posts(posts: [Point], point: Point) {
  require are_in_order(posts)
  claim every i, post in posts { (post.x <= point.x) == (i < strip_of(posts, point)) }

  if posts.size > 0 { strips_lie_between_posts(posts[..posts.size - 1], point) }
}

// Whether this pass goes back the way that `earlier` came.
fn Pass.undoes(self, earlier: Pass) -> Bool {
  @post == earlier.post and @side == earlier.side and @heading != earlier.heading
}

// Removes each pass that is undone by the next, until there are no more.
pub fn cancel(passes: [Pass]) -> List<Pass> {
  claim result == cancelled(passes)

  var kept = List<Pass>()
  for pass in passes {
    if kept.last() is some(last) and pass.undoes(last) { _ = kept.pop() } else { kept.push(pass) }
  }

  kept
}

// The two lemmas below leave only one function that this could be.
pub spec fn cancelled(passes: [Pass]) -> [Pass] {
  claim has_no_detour(result)

  pass = passes.last() else return []
  kept = cancelled(passes[..passes.size - 1])
  if kept.last() is some(last) and is_detour(last, pass) {
    kept[..kept.size - 1]
  } else {
    kept + [pass]
  }
}

// Going out past a post, and straight back on the same side of it.
pub spec fn is_detour(out: Pass, back: Pass) -> Bool {
  out.post == back.post and out.side == back.side and out.heading != back.heading
}

pub spec fn has_no_detour(passes: [Pass]) -> Bool {
  every i in 1..passes.size { not is_detour(passes[i - 1], passes[i]) }
}

// Nothing but a detour is ever cancelled.
pub proof fn real_windings_are_kept(passes: [Pass]) {
  require has_no_detour(passes)
  claim cancelled(passes) == passes

  if passes.size > 0 { real_windings_are_kept(passes[..passes.size - 1]) }
}

// A detour makes no difference, wherever it is, and so neither do detours inside detours.
pub proof fn detours_are_ignored(before: [Pass], out: Pass, back: Pass, after: [Pass]) {
  require is_detour(out, back)
  claim cancelled(before + [out, back] + after) == cancelled(before + after)

  if after.size > 0 {
    detours_are_ignored(before, out, back, after[..after.size - 1])
  }
}

// The strip that the hose is in just before this pass, and just after it.
pub spec fn Pass.leaves(self) -> Int {
  if @heading is :east { @post } else { @post + 1 }
}

pub spec fn Pass.enters(self) -> Int {
  if @heading is :east { @post + 1 } else { @post }
}

// The passes lead from strip `start` to strip `end`, and skip no strip on the way.
pub spec fn is_walk(passes: [Pass], start: Int, end: Int) -> Bool {
  if passes.size == 0 { return start == end }
  passes[0].leaves() == start
    and passes[passes.size - 1].enters() == end
    and every i in 1..passes.size { passes[i - 1].enters() == passes[i].leaves() }
}
