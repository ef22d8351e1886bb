test "the puzzle shows every point of the slack hose, and all its posts alike" {
  made = puzzle.make(:medium, 1)
  svg = puzzle_page(made.level, made.number, made.layout)
  expect svg.starts_with("<svg ") and svg.ends_with("</svg>\n")
  expect svg.contains("No. 1 · medium") and svg.contains(coordinates(made.layout.hose))
  expect svg.count("<g class=\"post\">") == 9 and svg.count("fill=\"#fffdf5\"") == 9
}

test "the key shows both hoses, and marks and lists the touched posts" {
  made = puzzle.make(:medium, 1)
  svg = key_page(made)
  touched_count = made.tight.bends.size
  expect svg.contains(coordinates(made.layout.hose)) and svg.contains(coordinates(made.tight.path))
  expect svg.count("<g class=\"order\">") == touched_count
  expect svg.count("fill=\"#fffdf5\"") == 9 - touched_count
  expect svg.contains(">Answer: {made.answer_text()}<")
}

test "the key names the posts in the loops that catch nothing" {
  expect decoy_note([]) == ""
  expect decoy_note([Loop { ring: [], posts: [4] }])
    == "The shaded loop catches nothing: the hose slips right past E."
  expect decoy_note([Loop { ring: [], posts: [4] }, Loop { ring: [], posts: [1, 4] }])
    == "The shaded loops catch nothing: the hose slips right past B, E."
}
