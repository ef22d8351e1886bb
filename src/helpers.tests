import ./layout { Layout }
import ./plane { Point }

pub fn points(pairs: [(Int, Int)]) -> List<Point> { pairs.map(((x, y)) => Point { x, y }) }

pub fn layout_of(posts: [(Int, Int)], hose: [(Int, Int)]) -> Layout {
  Layout { posts: points(posts), hose: points(hose) }
}
