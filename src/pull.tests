import math { pi, tau }
import random
import ./helpers { layout_of }

fn touched(layout: Layout) -> List<Size> { bends(layout).map(bend => bend.post) }

test "a hose with no posts in its way pulls straight" {
  expect touched(layout_of([], [(0, 0), (5, 9), (30, 0)])) == []
  expect touched(layout_of([(10, 5)], [(0, 10), (5, 0), (5, 20), (30, 10)])) == []
}

test "a slalom touches every post, on alternate hands" {
  found = bends(layout_of([(10, -5), (20, 5)], [(0, 0), (10, -9), (20, 9), (30, 0)]))
  expect found.map(bend => (bend.post, bend.hand)) == [(0, :right), (1, :left)]
}

test "a post that is in line with a straight run isn't a bend" {
  expect touched(layout_of([(10, 0)], [(0, 0), (10, -9), (30, 0)])) == []
  row = [(10, -5), (20, -5), (30, -5)]
  expect touched(layout_of(row, [(0, 0), (5, -9), (35, -9), (40, 0)])) == [0, 2]
}

test "a full turn catches its post, even one in line with the ends" {
  layout = layout_of([(10, 0)], [(0, 0), (15, -9), (15, 9), (5, 9), (5, -9), (30, 0)])
  expect bends(layout).map(bend => (bend.post, bend.pass_count)) == [(0, 3)]
}

test "a loop around three posts misses the one that the others shelter" {
  posts = [(10, 10), (20, 10), (30, 10)]
  hose = [(0, 0), (35, 0), (35, 20), (5, 20), (5, 5), (40, 5)]
  expect touched(layout_of(posts, hose)) == [2, 0]
}

// The model is a rubber band, and knows nothing of passes. It keeps letting go of a corner, and the
// posts inside that corner catch it, until it presses against every post that it's on.
// `sweep` is the angle around a post from where the band comes to where it goes.
type Corner { at: Point, sweep: F64 = 0.0 }

fn angle_around(center: Point, from: Point, to: Point) -> F64 {
  along = (from.x - center.x) * (to.x - center.x) + (from.y - center.y) * (to.y - center.y)
  F64(rightness(center, from, to)).atan2(F64(along))
}

fn is_inside(point: Point, a: Point, b: Point, c: Point) -> Bool {
  sides = [rightness(a, b, point), rightness(b, c, point), rightness(c, a, point)]
  sides.all(side => side > 0) or sides.all(side => side < 0)
}

// Returns the way from a to c, around the outside of the posts in the triangle a b c.
fn way_around(posts: [Point], a: Point, b: Point, c: Point) -> List<Point> {
  sign = rightness(a, b, c).sign()
  inside = posts.filter(post => is_inside(post, a, b, c))
  var way: List<Point> = [a]
  loop {
    here = way[way.size - 1]
    var next = c
    for post in inside {
      if rightness(here, next, post) * sign < 0 { next = post }
    }

    way.push(next)
    if next == c { return way }
  }
}

fn let_go(edit band: List<Corner>, index: Int, posts: [Point]) {
  (a, b, c) = (band[index - 1].at, band[index].at, band[index + 1].at)
  _ = band.remove(index)
  if a == c {
    merged = band.remove(index)
    band[index - 1].sweep += merged.sweep
    return
  }

  way = way_around(posts, a, b, c)
  band[index - 1].sweep += angle_around(a, b, way[1])
  band[index].sweep += angle_around(c, way[way.size - 2], b)
  for i in reverse 1..way.size - 1 {
    short = angle_around(way[i], way[i - 1], way[i + 1])
    band.insert(index, Corner {
      at: way[i],
      sweep: if short > 0.0 { short - tau } else { short + tau },
    })
  }
}

fn rubber_band(layout: Layout) -> List<Point> {
  var band = layout.hose.map(at => Corner { at })
  loop {
    loose = band[1..band.size - 1].find_where(corner => {
      not layout.posts.has(corner.at) or corner.sweep.abs() < pi
    }) else break

    let_go(edit band, loose + 1, layout.posts)
  }

  band[1..band.size - 1].map(corner => corner.at)
}

// The garden is so large that no three points fall in line, which the model can't handle. The
// examples above cover that.
fn scribble(seed: Int, post_count: Int, corner_count: Int) -> Layout {
  size = 1_000_000_000
  var rng = random.new(seed)
  anywhere = List.filled_by(post_count + corner_count, _ => {
    Point { x: rng.between(1, size - 1), y: rng.below(size) }
  })

  tap = Point { x: 0, y: rng.below(size) }
  nozzle = Point { x: size, y: rng.below(size) }
  var hose: List<Point> = [tap]
  hose.extend(anywhere[post_count..])
  hose.push(nozzle)
  Layout { posts: anywhere[..post_count].sorted_by(post => post.x), hose }
}

test "any scribble catches the same posts as a rubber band does" {
  for seed in 0..3_000 {
    layout = scribble(seed, 1 + seed % 13, seed % 31)
    expect bends(layout).map(bend => bend.at) == rubber_band(layout)
  }
}
