import ./helpers { layout_in_mm, points }
import ./layout { Layout }
import ./tight

test "a crossing is found once, even where points of the hose fall on each other" {
  first = each([(0, 0), (9, 0), (20, 0)], [(0, 0), (10, 0), (20, 0)])
  second = each([(10, 9), (10, 1), (10, -9)], [(10, 9), (10, 0), (10, -9)])
  var hose = points(first + [(20, 9)] + second)
  if each(false, true) { hose.reverse() }
  if each(false, true) { hose = hose.map(at => Point { x: at.y, y: at.x }) }
  expect crossings(hose).size == 1
}

test "a hose that only zigzags has no crossing" {
  expect crossings(points([(0, 0), (9, 0), (0, 1), (9, 1), (20, 1)])) == []
}

fn posts_inside(found: Loop, layout: Layout) -> List<Int> {
  layout.posts.filter_map(post => if found.surrounds(post) {
    layout.posts.find(post)
  } else {
    none
  })
}

// Returns the posts inside each loop that catches nothing.
fn decoys(layout: Layout) -> List<List<Int>> {
  pulled = tight.tighten(layout) else panic("nothing is grazed")
  loops(layout.hose)
    .filter(found => found.catches_nothing(layout.posts, pulled.answer()))
    .map(found => posts_inside(found, layout))
}

// Goes under (50, 0), around it, and over itself.
const lasso = [(0, -10), (20, -10), (50, 20), (70, 0), (50, -20), (10, 10)]

test "a loop that is drawn tight catches its post" {
  layout = layout_in_mm([(50, 0), (80, -40)], lasso + [(30, 40), (100, 40)])
  expect loops(layout.hose).map(found => posts_inside(found, layout)) == [[0]]
  expect decoys(layout) == []
}

test "a loop that is unwound later catches nothing" {
  layout = layout_in_mm([(50, 0)], lasso + [(5, -40), (90, -40), (100, 60)])
  expect decoys(layout) == [[0]]
}

test "an empty curl fools nobody, so it doesn't count" {
  layout = layout_in_mm([(80, -40)], lasso + [(30, 40), (100, 40)])
  expect loops(layout.hose).size == 1
  expect decoys(layout) == []
}
