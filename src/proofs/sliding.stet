// Why the cancelled passes can tell a hose that has slid from one that has jumped over a post.
//
// A hose is moved by cutting off one corner at a time, or by adding one. Going from `a` straight to
// `c`, in place of by way of `b`, sweeps over the triangle between them.
part of passes

// If a post is inside that triangle, the windings change, whatever the rest of the hose does.
pub proof fn a_jump_changes_the_windings(
  posts: [Point],
  before: [Point],
  a: Point,
  b: Point,
  c: Point,
  after: [Point],
  post: Int,
) {
  require are_in_order(posts), 0 <= post < posts.size
  require is_inside(posts[post], a, b, c)
  claim cancelled(recorded(posts, before + [a, b, c] + after))
    != cancelled(recorded(posts, before + [a, c] + after))

  spec earlier = recorded(posts, before + [a])
  spec later = recorded(posts, [c] + after)
  records_around_a_corner(posts, before, a, b, c, after)
  cancelling_keeps_net_passes(recorded(posts, before + [a, b, c] + after), post)
  cancelling_keeps_net_passes(recorded(posts, before + [a, c] + after), post)
  net_passes_of_run(posts, a, b, post)
  net_passes_of_run(posts, b, c, post)
  net_passes_of_run(posts, a, c, post)
  a_triangle_goes_around(posts[post], a, b, c)
}

// If no post is inside it or on its edge, they stay the same.
pub proof fn a_slide_keeps_the_windings(
  posts: [Point],
  before: [Point],
  a: Point,
  b: Point,
  c: Point,
  after: [Point],
) {
  require are_in_order(posts)
  require every post in posts { is_outside(post, a, b, c) }
  claim cancelled(recorded(posts, before + [a, b, c] + after))
    == cancelled(recorded(posts, before + [a, c] + after))

  spec earlier = recorded(posts, before + [a])
  spec later = recorded(posts, [c] + after)
  records_around_a_corner(posts, before, a, b, c, after)
  prove every post in posts { runs_agree(post, a, b, c) } by { runs_agree_outside(post, a, b, c) }
  a_corner_retracts(posts, earlier, a, b, c, later, strip_of(posts, b))
}

spec fn is_inside(point: Point, a: Point, b: Point, c: Point) -> Bool {
  (ab, bc, ca) = (twice_area(a, b, point), twice_area(b, c, point), twice_area(c, a, point))
  min(ab, min(bc, ca)) > 0 or max(ab, max(bc, ca)) < 0
}

// The first two tests are for a flat triangle, whose sides all have the point in line.
spec fn is_outside(point: Point, a: Point, b: Point, c: Point) -> Bool {
  (ab, bc, ca) = (twice_area(a, b, point), twice_area(b, c, point), twice_area(c, a, point))
  not (min(a.x, min(b.x, c.x)) <= point.x <= max(a.x, max(b.x, c.x)))
    or not (min(a.y, min(b.y, c.y)) <= point.y <= max(a.y, max(b.y, c.y)))
    or min(ab, min(bc, ca)) < 0 < max(ab, max(bc, ca))
}

proof fn records_join(posts: [Point], before: [Point], joint: Point, after: [Point]) {
  claim recorded(posts, before + [joint] + after)
    == recorded(posts, before + [joint]) + recorded(posts, [joint] + after)

  if after.size > 0 { records_join(posts, before, joint, after[..after.size - 1]) }
}

proof fn records_around_a_corner(
  posts: [Point],
  before: [Point],
  a: Point,
  b: Point,
  c: Point,
  after: [Point],
) {
  spec earlier = recorded(posts, before + [a])
  spec later = recorded(posts, [c] + after)
  claim recorded(posts, before + [a, b, c] + after)
    == earlier + passes_of_run(posts, a, b) + passes_of_run(posts, b, c) + later
  claim recorded(posts, before + [a, c] + after) == earlier + passes_of_run(posts, a, c) + later

  records_join(posts, before + [a, b], c, after)
  records_join(posts, before + [a], c, after)
}

// How many more times the hose goes east over the top of a post than it comes back west.
spec fn net_passes(passes: [Pass], post: Int) -> Int {
  passes.sum(pass => {
    if pass.post != post or pass.side is :below {
      0
    } else if pass.heading is :east {
      1
    } else {
      -1
    }
  })
}

spec fn net_pass(post: Point, from: Point, to: Point) -> Int {
  if from.x < post.x <= to.x and side_passed(post, from, to) is :above { return 1 }
  if to.x < post.x <= from.x and side_passed(post, to, from) is :above { return -1 }
  0
}

proof fn cancelling_keeps_net_passes(passes: [Pass], post: Int) {
  claim net_passes(cancelled(passes), post) == net_passes(passes, post)

  if passes.size > 0 { cancelling_keeps_net_passes(passes[..passes.size - 1], post) }
}

proof fn net_passes_of_run(posts: [Point], from: Point, to: Point, post: Int) {
  require are_in_order(posts), 0 <= post < posts.size
  claim net_passes(passes_of_run(posts, from, to), post) == net_pass(posts[post], from, to)

  strips_lie_between_posts(posts, from)
  strips_lie_between_posts(posts, to)
  net_passes_between(posts, from, to, strip_of(posts, from), strip_of(posts, to), post)
}

proof fn net_passes_between(
  posts: [Point],
  from: Point,
  to: Point,
  start: Int,
  end: Int,
  post: Int,
) {
  require are_in_order(posts), 0 <= post < posts.size
  require 0 <= start <= posts.size, 0 <= end <= posts.size
  decreases (end - start).abs()
  claim net_passes(crossed(posts, from, to, start, end), post)
    == Int(start <= post < end and side_passed(posts[post], from, to) is :above)
      - Int(end <= post < start and side_passed(posts[post], to, from) is :above)

  if start != end {
    net_passes_between(posts, from, to, start, end - (end - start).sign(), post)
  }
}

// A point is the average of a triangle's corners, each weighted by the area across from it.
proof fn areas_balance(point: Point, a: Point, b: Point, c: Point) {
  claim twice_area(b, c, point) * (a.x - point.x)
      + twice_area(c, a, point) * (b.x - point.x)
      + twice_area(a, b, point) * (c.x - point.x)
    == 0
}

proof fn side_is_by_area(post: Point, from: Point, to: Point) {
  claim (side_passed(post, from, to) is :above) == (twice_area(from, to, post) > 0)
  claim (side_passed(post, to, from) is :above) == (twice_area(from, to, post) < 0)
}

proof fn a_triangle_goes_around(post: Point, a: Point, b: Point, c: Point) {
  require is_inside(post, a, b, c)
  claim net_pass(post, a, b) + net_pass(post, b, c) != net_pass(post, a, c)

  areas_balance(post, a, b, c)  // So there's a corner on each side of the post's line.
}

// If `b` is alone on its side of the post's line, both its runs pass the post on the same side.
spec fn corner_agrees(post: Point, a: Point, b: Point, c: Point) -> Bool {
  if max(a.x, c.x) < post.x <= b.x { return side_passed(post, a, b) == side_passed(post, c, b) }
  if b.x < post.x <= min(a.x, c.x) { return side_passed(post, b, a) == side_passed(post, b, c) }
  true
}

spec fn runs_agree(post: Point, a: Point, b: Point, c: Point) -> Bool {
  corner_agrees(post, a, b, c) and corner_agrees(post, b, c, a) and corner_agrees(post, c, a, b)
}

proof fn corner_agrees_outside(post: Point, a: Point, b: Point, c: Point) {
  require is_outside(post, a, b, c)
  claim corner_agrees(post, a, b, c)

  areas_balance(post, a, b, c)
  side_is_by_area(post, a, b)
  side_is_by_area(post, b, c)
}

proof fn runs_agree_outside(post: Point, a: Point, b: Point, c: Point) {
  require is_outside(post, a, b, c)
  claim runs_agree(post, a, b, c)

  // It's the same argument at each of the three corners.
  corner_agrees_outside(post, a, b, c)
  corner_agrees_outside(post, b, c, a)
  corner_agrees_outside(post, c, a, b)
}

// Draws the corner back from strip `turn`, one detour at a time, until it's between `a` and `c`.
proof fn a_corner_retracts(
  posts: [Point],
  earlier: [Pass],
  a: Point,
  b: Point,
  c: Point,
  later: [Pass],
  turn: Int,
) {
  spec start = strip_of(posts, a)
  spec middle = strip_of(posts, b)
  spec end = strip_of(posts, c)

  require are_in_order(posts), every post in posts { runs_agree(post, a, b, c) }
  require turn == middle or max(start, end) <= turn <= middle or middle <= turn <= min(start, end)
  decreases (turn - start).abs()

  claim cancelled(
    earlier + crossed(posts, a, b, start, turn) + crossed(posts, b, c, turn, end) + later
  ) == cancelled(earlier + crossed(posts, a, c, start, end) + later)

  strips_lie_between_posts(posts, a)
  strips_lie_between_posts(posts, b)
  strips_lie_between_posts(posts, c)
  spec out = crossed(posts, a, b, start, turn)
  spec back = crossed(posts, b, c, turn, end)
  lists_each_post(posts, a, b, start, turn)
  lists_each_post(posts, b, c, turn, end)
  if min(start, end) <= turn <= max(start, end) {
    lists_each_post(posts, a, c, start, end)
    prove out + back == crossed(posts, a, c, start, end)
  } else {
    spec nearer = if turn > start { turn - 1 } else { turn + 1 }
    spec shorter_out = crossed(posts, a, b, start, nearer)
    spec shorter_back = crossed(posts, b, c, nearer, end)
    lists_each_post(posts, b, c, nearer, end)
    prove back == [back[0]] + shorter_back
    prove runs_agree(posts[min(turn, nearer)], a, b, c)
    detours_are_ignored(earlier + shorter_out, out[out.size - 1], back[0], shorter_back + later)
    a_corner_retracts(posts, earlier, a, b, c, later, nearer)
  }
}

proof fn lists_each_post(posts: [Point], from: Point, to: Point, start: Int, end: Int) {
  require are_in_order(posts), 0 <= start <= posts.size, 0 <= end <= posts.size
  decreases (end - start).abs()
  claim crossed(posts, from, to, start, end).size == (end - start).abs()
  claim every i, pass in crossed(posts, from, to, start, end) {
    if start < end {
      pass.post == start + i
        and pass.heading is :east
        and pass.side == side_passed(posts[start + i], from, to)
    } else {
      pass.post == start - 1 - i
        and pass.heading is :west
        and pass.side == side_passed(posts[start - 1 - i], to, from)
    }
  }

  if start != end {
    lists_each_post(posts, from, to, start, end - (end - start).sign())
  }
}
