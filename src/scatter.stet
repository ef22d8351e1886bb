// Scatters posts over the lawn, in the room that the hose leaves.
import random { Rng }
import ./layout { lawn_height, lawn_width, touching_distance }
import ./plane { Point, mm }

// A post is plainly off the slack hose, but near enough to look as if it might matter.
const least_hose_distance = touching_distance + 25 * mm / 10
const greatest_hose_distance = 18 * mm

const least_post_distance = 17 * mm
const side_margin = 20 * mm
const top_margin = 9 * mm
const spots_to_try = 600

// Returns random places where a post could stand.
pub fn open_spots(edit rng: Rng, hose: [Point]) -> List<Point> {
  var spots = List<Point>()
  for _ in 0..spots_to_try {
    spot = Point {
      x: rng.between(side_margin, lawn_width - side_margin),
      y: rng.between(top_margin, lawn_height - top_margin),
    }

    // The hose's points are so close together that the nearest one will do.
    if F64(least_hose_distance) <= distance_to_nearest(spot, hose) <= F64(greatest_hose_distance) {
      spots.push(spot)
    }
  }

  spots
}

fn distance_to_nearest(spot: Point, others: [Point]) -> F64 {
  var nearest = F64.infinity()
  for at in others { nearest = min(nearest, spot.distance_to(at)) }
  nearest
}

// Each post takes the loneliest of a few spots, so that they spread into the hose's tangles and
// don't all crowd onto the open grass.
const spots_per_post = 4

// Picks `count` of the spots, and lists them from west to east. `first` is one of them. Returns
// none if it runs out of room.
pub fn pick_posts(edit rng: Rng, first: Point, spots: [Point], count: Size) -> List<Point>? {
  claim if result is some(picked) { picked.size == max(count, 1) }

  var posts: List<Point> = [first], free = copy spots
  while posts.size < count {
    post = posts[posts.size - 1]
    free.retain(spot => spot.x != post.x and spot.distance_to(post) >= F64(least_post_distance))
    choices = rng.sample(free, min(spots_per_post, free.size))
    posts.push(try choices.max_by(spot => distance_to_nearest(spot, posts)))
  }

  posts.sorted_by(post => post.x)
}
