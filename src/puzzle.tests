import ./helpers { layout_in_mm }

test "every level makes puzzles of its size" {
  set_time_limit(180s)
  level = each(Level.all)
  made = make(level, each(1..=4))
  answer = made.tight.answer()
  expect made.layout.posts.size == level.post_count
  expect level.least_bends <= answer.size <= level.most_bends
  expect Set.of(answer).size == answer.size
  if level is :hard {
    expect made.decoy_posts().size > 0 and not made.decoy_posts().any(post => answer.has(post))
  }
}

test "a number always gives the same puzzle, and the next gives another" {
  expect make(:easy, 7).layout == make(:easy, 7).layout
  expect make(:easy, 7).layout != make(:easy, 8).layout
}

test "a tease is passed on both sides, and isn't in the answer" {
  layout = layout_in_mm([(30, 0), (60, 0)], [(0, -20), (45, -20), (45, 20), (15, 20), (90, 40)])
  expect tease_count(layout, []) == 1
  expect tease_count(layout, [0]) == 0
}

// test/same_puzzles.py pins many more, down to each point of the hose.
test "puzzles keep the answers that have been printed" {
  set_time_limit(180s)
  expect make(:easy, 1).answer_text() == "A, E"
  expect make(:medium, 1).answer_text() == "C, D, F"
  expect make(:hard, 7).answer_text() == "I, K, H, G"  // The README's example.
}
