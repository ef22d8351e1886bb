// Works out where a key's arrows and order numbers fit, so that they can be seen and hide nothing.
import math { tau }
import vectors { Vec2 }
import ./layout { hose_width, lawn_height, post_radius }
import ./plane { Point, direction, mm }
import ./puzzle { Puzzle }
import ./tight { Run }

// No part of an arrow is farther than this from its tip.
const arrow_reach = 15 * mm / 10
const arrow_step = 0.25 * F64(mm)

// An arrow is at the middle of its run, or as little way back as keeps later runs from covering it.
// There's always room near the start, since no later run comes near the tap or an earlier post.
pub fn arrow_tip(run: Run, later_runs: [Run]) -> Vec2<F64> {
  var along = run.length() / 2.0
  while along >= F64(arrow_reach) {
    tip = run.from.vector() + run.heading() * along
    gap = arrow_reach + hose_width / 2
    if later_runs.all(later => Point.nearest(tip).is_clear_of(later.from, later.to, gap)) {
      return tip
    }

    along -= arrow_step
  }

  panic("later runs leave room for an arrow")
}

pub const badge_radius = 210
const badge_distance = 8.4 * F64(mm)

// Each bend's number stands beside its post: on the outside of the bend if there's room, and
// otherwise as little way around the post as it takes.
pub fn badge_places(solved: Puzzle) -> List<Point> {
  var places = List<Point>()
  for bend in solved.tight.bends {
    center = bend.visit.at.vector()
    outward = (bend.arc[bend.arc.size / 2].vector() - center).normalize_or_zero() * badge_distance
    choices = [0, 1, -1, 2, -2, 3, -3, 4, -4, 5, -5, 6].map(twelfths => {
      Point.nearest(center + outward.rotate(direction(F64(twelfths) * tau / 12.0)))
    })

    ample = F64(badge_radius + mm / 2)
    best =
      choices.min_by(at => -min(room_at(at, solved, places), ample)) else panic("there are choices")
    places.push(best)
  }

  places
}

// The distance to the nearest thing that a badge shouldn't cover.
fn room_at(at: Point, solved: Puzzle, badges: [Point]) -> F64 {
  path = solved.tight.path
  var room = F64(min(at.y, lawn_height - at.y))
  for i in 1..path.size {
    room = min(room, at.distance_to_segment(path[i - 1], path[i]) - F64(hose_width / 2))
  }

  for post in solved.layout.posts { room = min(room, at.distance_to(post) - F64(post_radius)) }
  for badge in badges { room = min(room, at.distance_to(badge) - F64(badge_radius)) }
  room
}
