import ./picture

pub fn volume_of(plan_text: Str, paper: Paper = :square, key_place: KeyPlace = :back) -> Volume {
  Volume(plan.parse(plan_text), paper, key_place)
}

// The page's lettering, but for what's on a lawn.
fn words_on(svg: Str) -> List<Text> {
  texts = svg.split('<').filter(element => element.starts_with("text "))
  texts
    .filter(text => not text.contains("text-anchor=\"middle\" fill="))
    .map(text => Text(text.cut('>').1 else panic("its tag ends")))
}

test "page 1 has the title, and where each chapter and the answers start" {
  expect words_on(volume_of("title Tangles & <Knots>\neasy 3\nmedium 1\neasy 1").page(1)) == [
    "Tangles &amp; &lt;Knots&gt;",
    "Chapter 1 · easy",
    "page 4",
    "Chapter 2 · medium",
    "page 7",
    "Chapter 3 · easy",
    "page 8",
    "Answers",
    "page 10",
  ]
}

test "with keys after each chapter, page 1 says where they start, and has no Answers line" {
  expect words_on(volume_of("easy 5\nmedium 2\neasy 1", key_place: :chapter).page(1)) == [
    "Pull the Hose Tight",
    "Chapter 1 · easy",
    "page 4, answers on page 9",
    "Chapter 2 · medium",
    "page 11, answers on page 14",
    "Chapter 3 · easy",
    "page 15, answers on page 16",
  ]
}

test "the worked example is easy 215, which its explanation fits" {
  (made, example) = (volume_of("easy 1"), puzzle.make(:easy, 215))
  expect made.page(2).contains(picture.puzzle_figure(example.layout).xml())
  expect made.page(3).contains(picture.key_figure(example).xml())
  expect example.answer_text() == "E, F" and puzzle.letters(example.decoy_posts()) == "C"
}

test "a puzzle's page has its number in the volume, its level and its key's page" {
  svg = volume_of("easy 4\nmedium 1 from 21").page(8)
  expect svg.contains(picture.puzzle_figure(puzzle.make(:medium, 21).layout).xml())
  expect words_on(svg)[..2] == ["Puzzle 5", "medium"]
  expect words_on(svg)[4..] == ["Answer:", "Key on page 11", "8"]
}

test "a key has its puzzle's number, page and answer" {
  svg = volume_of("easy 5\nmedium 1").page(11)
  expect svg.contains(picture.half_size_key(puzzle.make(:easy, 6), "-5").xml())
  expect words_on(svg)
    == ["Answers", "Puzzle 5, page 8", "Answer: D, C", "Puzzle 6, page 9", "Answer: C, D, F", "11"]
}

test "a later chapter's puzzle and its key give each other's pages" {
  made = volume_of("easy 5\nmedium 1", key_place: :chapter)
  expect words_on(made.page(11))[..2] == ["Puzzle 6", "medium"]
  expect words_on(made.page(11))[4..] == ["Answer:", "Key on page 12", "11"]
  expect words_on(made.page(12)) == ["Answers", "Puzzle 6, page 11", "Answer: C, D, F", "12"]
}

test "every page has the paper's size, and a number unless it's the first or blank" {
  (paper, size) = each(
    (Paper.square, `width="210mm" height="210mm"`),
    (Paper.a4, `width="210mm" height="297mm"`),
    (Paper.letter, `width="215.9mm" height="279.4mm"`),
  )

  made = volume_of("easy 1", paper)
  for page in 1..=8 {
    svg = made.page(page)
    expect svg.contains(size) and svg.contains("page-number") == (page is 2 | 3 | 4 | 6)
    expect words_on(svg).is_empty() == (page is 5 | 7 | 8)
  }
}
