import ./helpers { roomy_scribble }
import ./loose_page { key_page, puzzle_page }
import ./puzzle { Level }

test "the puzzle shows every point of the slack hose, and all its posts alike" {
  made = puzzle.make(:medium, 1)
  svg = puzzle_page(made.level, made.number, made.layout)
  expect svg.starts_with("<svg ") and svg.ends_with("</svg>\n")
  expect svg.contains("No. 1 · medium") and svg.contains(coordinates(made.layout.hose))
  expect svg.count("<g class=\"post\">") == 9 and svg.count("fill=\"#fffdf5\"") == 9
}

test "the key shows both hoses, and marks and lists the touched posts" {
  made = puzzle.make(:medium, 1)
  svg = key_page(made)
  touched_count = made.tight.bends.size
  expect svg.contains(coordinates(made.layout.hose)) and svg.contains(coordinates(made.tight.path))
  expect svg.count("<g class=\"order\">") == touched_count
  expect svg.count("fill=\"#fffdf5\"") == 9 - touched_count
  expect svg.contains(">Answer: {made.answer_text()}<")
}

test "a hard key shades the loop that catches nothing, and names its posts" {
  set_time_limit(180s)
  made = puzzle.make(:hard, 1)
  decoy = made.decoy else panic("a hard puzzle has a decoy")
  svg = key_page(made)
  expect svg.contains("<polygon id=\"decoy\" points=\"{coordinates(decoy.ring)}\"")
  expect svg.contains("slips right past {puzzle.letters(made.decoy_posts())}.")
}

type Stroke { points: List<Point>, is_arrow: Bool, width: Int }

fn attribute(element: Str, name: Str) -> Text {
  rest = element.cut_text(" {name}=\"").1 else panic("it has that attribute")
  rest.cut('"').0
}

fn number_in(digits: Str) -> Int { digits.to_int() else panic("it's a whole number") }

// The lines that a picture paints, from the bottom up.
fn strokes_in(svg: Str) -> List<Stroke> {
  svg.split('<').filter(element => element.starts_with("polyline ")).map(element => {
    points = attribute(element, "points").split(' ').map(pair => {
      (x, some(y)) = pair.cut(',') else panic("it's a pair")
      Point { x: number_in(x), y: number_in(y) }
    })

    is_arrow = attribute(element, "stroke") == "white"
    Stroke { points, is_arrow, width: number_in(attribute(element, "stroke-width")) }
  })
}

// An arrow is narrower than the hose, so it's enough to try its tip and the ends of its wings.
fn Stroke.covers(self, arrow: Stroke) -> Bool {
  reach = F64(@width + arrow.width) / 2.0
  any i in 1..@points.size {
    arrow.points.any(at => at.distance_to_segment(@points[i - 1], @points[i]) < reach)
  }
}

// Counts the arrows that nothing is painted over, even in part.
fn visible_arrow_count(svg: Str) -> Int {
  strokes = strokes_in(svg)
  var count = 0
  for i, stroke in strokes {
    if stroke.is_arrow and not strokes[i + 1..].any(later => later.covers(stroke)) { count += 1 }
  }

  count
}

test "a run's arrow can be seen when a later run crosses its middle" {
  (level, number) = each((Level.easy, 658), (Level.medium, 75), (Level.medium, 285))
  made = puzzle.make(level, number)
  expect visible_arrow_count(key_page(made)) == made.tight.bends.size + 1
}

// Scribbles cross themselves far more often than puzzles do.
test "every run of any tight hose has an arrow that can be seen" {
  var drawn_count = 0
  for seed in 0..10_000 {
    pulled = tight.tighten(roomy_scribble(seed)) else continue
    answer = pulled.answer()
    if Set.of(answer).size < answer.size { continue }  // No puzzle comes back to a post.

    expect visible_arrow_count(tight_hose(pulled).xml()) == answer.size + 1
    drawn_count += 1
  }

  expect drawn_count > 3_000
}

test "a half-size key has the full one's lines, its own ids, and no font under 2 mm" {
  made = puzzle.make(:medium, 21)
  svg = half_size_key(made, "-7").xml()
  expect strokes_in(svg) == strokes_in(key_page(made))

  elements = svg.split('<').list()
  expect elements
      .filter(element => element.contains(" id="))
      .map(element => attribute(element, "id"))
    == ["decoy-7", "slack-7", "tight-7"]

  texts = elements.filter(element => element.starts_with("text "))
  expect texts.size == 9 + 3 + 2  // Posts, bends, the tap and the note.
  expect texts.all(text => number_in(attribute(text, "font-size")) / 2 >= 2 * mm)
}
