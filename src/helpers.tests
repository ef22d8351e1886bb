import ./layout { Layout }
import ./plane { Point, mm }

pub fn points(pairs: [(Int, Int)]) -> List<Point> { pairs.map(((x, y)) => Point { x, y }) }

pub fn layout_of(posts: [(Int, Int)], hose: [(Int, Int)]) -> Layout {
  Layout { posts: points(posts), hose: points(hose) }
}

pub fn layout_in_mm(posts: [(Int, Int)], hose: [(Int, Int)]) -> Layout {
  layout_of(posts.map(((x, y)) => (x * mm, y * mm)), hose.map(((x, y)) => (x * mm, y * mm)))
}
