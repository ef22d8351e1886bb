import ./helpers { points }

test "posts keep apart, and never share a line" {
  var rng = random.new(each(0..10))
  spots = points([(9000, 1000), (1000, 1000), (1100, 1000), (9000, 9000)])
  first = spots[each(0..4)]
  posts = pick_posts(edit rng, first, spots, 2) else panic("there's room for two")
  expect posts.has(first) and posts[0].x <= 1100 and posts[1].x == 9000
  expect pick_posts(edit rng, first, spots, 3) is none
}

test "open spots are beside the hose" {
  var rng = random.new(1)
  spots = open_spots(edit rng, List.filled_by(180, i => Point { x: i * mm, y: 60 * mm }))
  expect spots.size > 50
  expect spots.all(spot => 6 * mm < (spot.y - 60 * mm).abs() <= 18 * mm)
}
