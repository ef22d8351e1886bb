// What the reader of a puzzle is shown.
import ./passes
import ./plane { Point, mm }

pub const lawn_width = 180 * mm
pub const lawn_height = 130 * mm
pub const post_radius = 3 * mm
pub const hose_width = 26 * mm / 10

// How far the middle of the hose is from the middle of a post that it touches.
pub const touching_distance = post_radius + hose_width / 2

// The hose runs from the tap, west of every post, to the nozzle, east of them all.
pub data Layout { posts: List<Point>, hose: List<Point> }
  where passes.run_eastward(posts),
    hose.size >= 2,
    every post in posts { hose[0].x < post.x < hose[hose.size - 1].x }

pub fn Layout.tap(self) -> Point {
  claim result == @hose.first()

  @hose[0]
}

pub fn Layout.nozzle(self) -> Point {
  claim result == @hose.last()

  @hose[@hose.size - 1]
}

// The passes that are left when those that undo each other have been cancelled.
pub fn Layout.windings(self) -> List<passes.Pass> {
  claim result == passes.cancelled(passes.recorded(@posts, @hose))
  claim passes.is_walk(result, 0, @posts.size)

  proof passes.windings_are_a_walk(@posts, @hose)
  passes.cancel(passes.record(@posts, @hose))
}
