test "the puzzle shows every point of the slack hose, and all its posts alike" {
  made = puzzle.make(:medium, 1)
  svg = puzzle_page(made.level, made.number, made.layout)
  expect svg.starts_with("<svg ") and svg.ends_with("</svg>\n")
  expect svg.contains("No. 1 · medium") and svg.contains(coordinates(made.layout.hose))
  expect svg.count("<g class=\"post\">") == 9 and svg.count("fill=\"#fffdf5\"") == 9
}

test "the key shows both hoses, and marks and lists the touched posts" {
  made = puzzle.make(:medium, 1)
  svg = key_page(made)
  touched_count = made.tight.bends.size
  expect svg.contains(coordinates(made.layout.hose)) and svg.contains(coordinates(made.tight.path))
  expect svg.count("<g class=\"order\">") == touched_count
  expect svg.count("fill=\"#fffdf5\"") == 9 - touched_count
  expect svg.contains(">Answer: {made.answer_text()}<")
}

test "a hard key shades the loop that catches nothing, and names its posts" {
  set_time_limit(180s)
  made = puzzle.make(:hard, 1)
  decoy = made.decoy else panic("a hard puzzle has a decoy")
  svg = key_page(made)
  expect svg.contains("<polygon id=\"decoy\" points=\"{coordinates(decoy.ring)}\"")
  expect svg.contains("slips right past {puzzle.letters(made.decoy_posts())}.")
}

test "a bend's number is nearest to its own post, and covers nothing" {
  made = puzzle.make(:medium, each(1..=8))
  places = badge_places(made)
  for i, at in places {
    expect made.layout.posts.find_min_by(post => post.distance_to(at)) == made.tight.answer()[i]
    expect room_at(at, made, places[..i]) > F64(badge_radius)
  }
}
