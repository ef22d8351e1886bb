import random
import ./layout { Layout }
import ./plane { Point, mm }

pub fn points(pairs: [(Int, Int)]) -> List<Point> { pairs.map(((x, y)) => Point { x, y }) }

pub fn layout_of(posts: [(Int, Int)], hose: [(Int, Int)]) -> Layout {
  Layout { posts: points(posts), hose: points(hose) }
}

pub fn layout_in_mm(posts: [(Int, Int)], hose: [(Int, Int)]) -> Layout {
  layout_of(posts.map(((x, y)) => (x * mm, y * mm)), hose.map(((x, y)) => (x * mm, y * mm)))
}

// Posts on a loose grid, so that the hose fits between them.
pub fn roomy_scribble(seed: Int) -> Layout {
  var rng = random.new(seed)
  posts = List.filled_by(1 + seed % 6, i => (20 + 20 * i + rng.below(5), rng.below(130)))
  var hose: List<(Int, Int)> = [(0, rng.below(130))]
  for _ in 0..seed % 11 { hose.push((rng.below(150), rng.below(130))) }
  hose.push((150, rng.below(130)))
  layout_in_mm(posts, hose)
}
