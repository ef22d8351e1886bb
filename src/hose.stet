// Lays a slack hose across the lawn, one random swing at a time, and takes back any swing that
// would be hard for a reader to follow.
import math { pi }
import random { Rng }
import vectors { Vec2, vec2 }
import ./layout { lawn_height, lawn_width }
import ./plane { Point, direction, mm }

// The distance from each point of the hose to the next.
const step = 1.0 * F64(mm)

// The ends are this far in from the lawn's sides. The rest keeps farther in, so that it can't wind
// around an end.
const end_inset = 9.0 * F64(mm)
const side_margin = 17.0 * F64(mm)
const top_margin = 5.0 * F64(mm)

const least_radius = 11.0 * F64(mm)
const greatest_radius = 40.0 * F64(mm)

// How much of the way to its new curvature the hose goes in each step.
const easing = 0.2

// Two strands may only come this near if they cross, at an angle whose sine is at least this.
const strand_gap = 6.0 * F64(mm)
const least_crossing_sine = 0.7

// Points that are fewer steps apart than this are on the same strand.
const strand_steps = 12

// The search tries a few swings from each place, and starts afresh if it's stuck for long.
const tries_per_swing = 5
const swings_per_start = 400

// Returns a hose that is at least `shortest` long, and up to about a quarter longer.
pub fn lay(edit rng: Rng, shortest: Int) -> List<Point> {
  least_steps = plane.rounded(F64(shortest) / step)
  loop {
    tap = vec2(end_inset, F64(lawn_height) * (0.15 + 0.7 * rng.float()))
    var walk = Walk { poses: [Pose { at: tap, heading: 0.0, curvature: 0.0 }], least_steps }
    while walk.tip().at.x < side_margin { walk.poses.push(walk.tip().next(0.0)) }
    if walk.finish(edit rng) { return walk.poses.map(pose => Point.nearest(pose.at)) }
  }
}

type Pose { at: Vec2<F64>, heading: F64, curvature: F64 }

fn Pose.next(self, wanted_curvature: F64) -> Pose {
  curvature = @curvature + (wanted_curvature - @curvature) * easing
  heading = @heading + curvature * step
  Pose { at: @at + direction(heading) * step, heading, curvature }
}

type Walk { poses: List<Pose>, least_steps: Int, swings_left: Int = swings_per_start }
type Outcome = laid | blocked | arrived

fn Walk.tip(self) -> Pose { @poses[@poses.size - 1] }

// Carries on to the east side of the lawn, or returns false and leaves the hose as it was.
fn Walk.finish(edit self, edit rng: Rng) -> Bool {
  size = @poses.size
  for _ in 0..tries_per_swing {
    if @swings_left == 0 { break }
    @swings_left -= 1
    match @swing(edit rng) {
      :arrived => return true
      :laid => if @finish(edit rng) { return true }
      :blocked => {}
    }

    @poses.truncate(size)
  }

  false
}

fn Walk.swing(edit self, edit rng: Rng) -> Outcome {
  radius = least_radius * (greatest_radius / least_radius).pow(rng.float())
  curvature = if rng.chance(0.5) { 1.0 / radius } else { -1.0 / radius }
  for _ in 0..rng.between(20, 60) {
    pose = @tip().next(curvature)
    if pose.at.x > F64(lawn_width) - side_margin { return @leave() }
    if not is_on_lawn(pose.at) or @is_crowded(pose) or @is_too_long() { return :blocked }
    @poses.push(pose)
  }

  :laid
}

// Straightens out through the east margin, if the hose is long enough and points that way.
fn Walk.leave(edit self) -> Outcome {
  if @poses.size < @least_steps { return :blocked }
  while @tip().at.x < F64(lawn_width) - end_inset {
    pose = @tip().next(0.0)
    if pose.heading.cos() < (pi / 7.0).cos()
        or not is_within_height(pose.at, 3.0 * top_margin)
        or @is_crowded(pose) {
      return :blocked
    }

    @poses.push(pose)
  }

  :arrived
}

fn Walk.is_too_long(self) -> Bool { @poses.size > @least_steps + @least_steps / 4 }

fn is_on_lawn(at: Vec2<F64>) -> Bool { at.x >= side_margin and is_within_height(at, top_margin) }

fn is_within_height(at: Vec2<F64>, margin: F64) -> Bool {
  margin <= at.y <= F64(lawn_height) - margin
}

// Whether the pose runs alongside an earlier strand, or comes near two of them at once.
fn Walk.is_crowded(self, pose: Pose) -> Bool {
  var i = 0, last_near: Int? = none
  while i < @poses.size - strand_steps {
    room = (@poses[i].at - pose.at).length() - strand_gap
    if room < 0.0 {
      if (@poses[i].heading - pose.heading).sin().abs() < least_crossing_sine { return true }
      if last_near is some(earlier) and earlier != i - 1 { return true }
      last_near = i
    }

    // The hose can't get any nearer than one step for each point.
    i += max(plane.rounded(room / step), 1)
  }

  false
}
