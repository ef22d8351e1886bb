test "the puzzle shows every point of the slack hose, and all its posts alike" {
  made = puzzle.make(:medium, 1)
  svg = puzzle_page(made.level, made.number, made.layout)
  expect svg.starts_with("<svg ") and svg.ends_with("</svg>\n")
  expect svg.contains("No. 1 · medium") and svg.contains(coordinates(made.layout.hose))
  expect svg.count("<g class=\"post\">") == 9 and svg.count("fill=\"#fffdf5\"") == 9
}
