// Finds a barely grazed post. It measures in whole numbers, so that the proofs can follow it.
part of tight

// A post is barely grazed if the hose turns less than this at it, or misses it by less than this.
// The turn is 25°, and is given by its tangent so that it can be measured in whole numbers.
const least_turn_rise = 466_307_658_154_999
const least_turn_run = 1_000_000_000_000_000
const least_gap = 4 * mm

fn grazes(layout: Layout, bends: [Bend]) -> Bool {
  claim if not result {
    every i in 0..bends.size { turns_plainly(layout, bends, i) }
  }

  claim if not result {
    every run in 0..=bends.size { misses_plainly(layout, bends, run) }
  }

  for i in 0..bends.size {
    if barely_turns(layout, bends, i) { return true }
  }

  // A post that is touched at one place can still be grazed at another, so each run is tested.
  for run in 0..bends.size + 1 {
    if barely_misses(layout, bends, run) { return true }
  }

  false
}

// The turn is measured between centers, as if posts were thin. Around a thick post it's never less,
// so the answer doesn't depend on how thick a reader imagines the posts.
fn barely_turns(layout: Layout, bends: [Bend], i: Size) -> Bool {
  claim result or turns_plainly(layout, bends, i)

  visit = bends[i].visit
  before = if i > 0 { bends[i - 1].visit.at } else { layout.tap() }
  after = if i + 1 < bends.size { bends[i + 1].visit.at } else { layout.nozzle() }
  inward = visit.hand.sign * rightness(before, visit.at, after)
  onward = -visit.at.dot(before, after)
  if visit.pass_count > 2 or (visit.pass_count == 2 and inward <= 0) { return false }
  proof a_steep_turn_is_25_degrees(before, visit.at, after, inward, onward)
  inward <= 0 or i128(inward) * least_turn_run < i128(onward) * least_turn_rise
}

fn barely_misses(layout: Layout, bends: [Bend], i: Size) -> Bool {
  claim result == not misses_plainly(layout, bends, i)

  run = run_at(layout.tap(), bends, layout.nozzle(), i)
  for post, at in layout.posts {
    if run.leaving == post or run.reaching == post { continue }
    if not at.is_clear_of(run.from, run.to, touching_distance + least_gap) { return true }
  }

  false
}

// The hose would turn toward the post by 25° or more, even if posts were thin.
spec fn turns_plainly(layout: Layout, bends: [Bend], i: Int) -> Bool {
  visit = bends.get(i)?.visit else return false
  before = bends.get(i - 1)?.visit.at else layout.tap()
  after = bends.get(i + 1)?.visit.at else layout.nozzle()
  is_toward = visit.hand.sign * twice_area(before, visit.at, after) > 0

  // With two passes, what looks like a turn away from the post is over half a turn around it.
  if is_toward {
    visit.pass_count > 2 or is_25_degrees_off(before, visit.at, after)
  } else {
    visit.pass_count > 1
  }
}

// The square of the cosine of 25° is 0.8213938049, rounded up.
spec fn is_25_degrees_off(a: Point, b: Point, c: Point) -> Bool {
  (ux, uy, vx, vy) = (b.x - a.x, b.y - a.y, c.x - b.x, c.y - b.y)
  onward = ux * vx + uy * vy
  onward <= 0
    or 10_000_000_000 * onward * onward <= 8_213_938_049 * (ux * ux + uy * uy) * (vx * vx + vy * vy)
}

// A run misses each post by 4 mm, but for those at its ends. So its middle is 8.3 mm from theirs.
spec fn misses_plainly(layout: Layout, bends: [Bend], run: Int) -> Bool {
  (leaving, reaching) = (bends.get(run - 1), bends.get(run))
  from = if leaving is some(bend) { bend.arc[bend.arc.size - 1] } else { layout.tap() }
  to = if reaching is some(bend) { bend.arc[0] } else { layout.nozzle() }
  every post, at in layout.posts {
    leaving?.visit.post == post or reaching?.visit.post == post or at.keeps_clear_of(from, to, 830)
  }
}

proof fn a_steep_turn_is_25_degrees(a: Point, b: Point, c: Point, inward: Int, onward: Int) {
  (ux, uy, vx, vy) = (b.x - a.x, b.y - a.y, c.x - b.x, c.y - b.y)

  require inward.abs() == twice_area(a, b, c).abs(), onward == ux * vx + uy * vy

  claim if inward * least_turn_run >= onward * least_turn_rise { is_25_degrees_off(a, b, c) }

  prove (ux * ux + uy * uy) * (vx * vx + vy * vy) == onward * onward + inward * inward
  if onward > 0 and inward * least_turn_run >= onward * least_turn_rise {
    prove 10_000_000_000 * onward * onward <= 8_213_938_049 * (onward * onward + inward * inward)
  }
}
