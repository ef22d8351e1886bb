import ./helpers { layout_in_mm, roomy_scribble }

fn answer_for(posts: [(Int, Int)], hose: [(Int, Int)]) -> List<Size>? {
  tighten(layout_in_mm(posts, hose))?.answer()
}

// The angles that the arcs were placed by.
fn heading_changes(layout: Layout, tight: Tight) -> List<F64> {
  centers = [layout.tap()] + tight.bends.map(bend => bend.visit.at) + [layout.nozzle()]
  List.filled_by(
    tight.bends.size,
    i => heading_change(centers[i], tight.bends[i].visit, centers[i + 2]),
  )
}

const over_the_top = [(0, 0), (50, -60), (100, 0)]

test "a post that bends the hose by less than 25 degrees is grazed" {
  expect answer_for([(50, -12)], over_the_top) == [0]   // 27 degrees
  expect answer_for([(50, -11)], over_the_top) is none  // 24.8 degrees
}

test "a post that the hose misses by less than 4 mm is grazed" {
  expect answer_for([(50, 0)], over_the_top) is none
  expect answer_for([(50, 8)], over_the_top) is none  // a gap of 3.7 mm
  expect answer_for([(50, 9)], over_the_top) == []    // 4.7 mm
}

test "a post that is touched once and grazed later is grazed" {
  posts = [(30, 0), (70, -30)]
  around_both = [(0, -30), (90, -50), (80, 20), (15, 20), (15, -15)]
  expect answer_for(posts, around_both + [(100, -5)]) == [1, 0]
  expect answer_for(posts, around_both + [(100, -35)]) is none
}

test "a loop that catches its post turns all the way around it" {
  layout = layout_in_mm([(50, 0)], [(0, 0), (70, -20), (70, 20), (30, 20), (30, -20), (100, 0)])
  tight = tighten(layout) else panic("nothing is grazed")
  expect heading_changes(layout, tight) == [2.0 * pi]
}

test "the drawn hose has no kinks, and touches just the posts in the answer, in order" {
  var solved_count = 0
  for seed in 0..1_000 {
    layout = roomy_scribble(seed)
    tight = tighten(layout) else continue
    solved_count += 1

    var touched = List<Int>()
    for i in 1..tight.path.size - 1 {
      (before, at, after) = (tight.path[i - 1], tight.path[i], tight.path[i + 1])
      post = layout.posts.find_min_by(post => post.distance_to(at)) else panic("there's a post")
      expect (layout.posts[post].distance_to(at) - F64(touching_distance)).abs() < 1.0
      touched.push(post)

      arriving = (at.vector() - before.vector()).normalize_or_zero()
      leaving = (after.vector() - at.vector()).normalize_or_zero()
      expect arriving.dot(leaving) > 0.97
    }

    expect heading_changes(layout, tight).all(turn => turn >= 25.0.to_radians())
    touched.dedup()
    expect touched == tight.answer()
  }

  expect solved_count > 300
}

test "the runs join the tap, the bends and the nozzle, and are the path's only long pieces" {
  for seed in 0..1_000 {
    tight = tighten(roomy_scribble(seed)) else continue
    runs = tight.runs()
    pieces = List.filled_by(tight.path.size - 1, i => (tight.path[i], tight.path[i + 1]))
    expect runs.map(run => (run.from, run.to))
      == pieces.filter(((from, to)) => from.distance_to(to) >= F64(mm))

    expect runs[0].leaving is none and runs[runs.size - 1].reaching is none
    for i, post in tight.answer() {
      expect runs[i].reaching == post and runs[i + 1].leaving == post
    }
  }
}
