fn only_chapter(text: Str) -> Chapter { parse(text).chapters[0] }

test "a plan has a title and chapters, and its other lines are ignored" {
  plan = parse(
    "\u{feff}# Spring\r\neasy 10\r\n \t\r\n  # Harder\r\n title\tGarden  Tangles #2 \r\nhard 3"
  )
  expect plan.title == "Garden  Tangles #2"
  expect plan.chapters.map(chapter => (chapter.line, chapter.level, chapter.count))
    == [(2, Level.easy, 10), (6, Level.hard, 3)]
}

test "what a plan leaves out has a default" {
  expect parse("easy 1").title == "Pull the Hose Tight"
  expect only_chapter("easy 2") == Chapter {
    line: 1,
    level: :easy,
    count: 2,
    from: 1,
    to: 1000,
    bends: none,
    needs_decoy: false,
  }

  expect only_chapter("easy 2 from 100").to == 1099
  expect only_chapter("easy 2 from {Int.max_value() - 5}").to == Int.max_value()
}

test "wishes come in any order" {
  wishes =
    each("from 7 to 7 bends 4 decoy", "decoy bends 4 to 7 from 7", "to 7\tdecoy  from 7 bends 4")
  expect only_chapter("medium 8 {wishes}")
    == Chapter { line: 1, level: :medium, count: 8, from: 7, to: 7, bends: 4, needs_decoy: true }
}

test "a title's limit counts characters, and not bytes" {
  letter = each("x", "é", "庭")
  expect parse("title {letter.repeat(40)}\neasy 1").title == letter.repeat(40)
  expect parse("title {letter.repeat(41)}\neasy 1") fails :at_line(1, :bad_title)
}

test "a chapter may only wish for bends that its level has" {
  (level, least, most) = each(("easy", 2, 3), ("medium", 3, 5), ("hard", 4, 7))
  bends = each(1..=8)
  if least <= bends <= most {
    expect only_chapter("{level} 1 bends {bends}").bends == bends
  } else {
    expect parse("{level} 1 bends {bends}") fails :at_line(1, :impossible_bends)
  }
}

test "a faulty line is named, with what's wrong" {
  (line, fault) = each(
    ("cruel 1", Fault.unknown_start),
    ("titles 1", Fault.unknown_start),
    ("title ", Fault.bad_title),
    ("easy", Fault.bad_count),
    ("easy 0", Fault.bad_count),
    ("easy -1", Fault.bad_count),
    ("easy decoy", Fault.bad_count),
    ("easy 501", Fault.too_many_puzzles),
    ("easy 1 2", Fault.unknown_wish),
    ("easy 1 decoy 2", Fault.unknown_wish),
    ("easy 1 # gentle", Fault.unknown_wish),
    ("easy 1 decoy decoy", Fault.repeated_wish),
    ("easy 1 to 3 decoy to 3", Fault.repeated_wish),
    ("easy 1 from", Fault.bad_number),
    ("easy 1 from 0", Fault.bad_number),
    ("easy 1 bends two", Fault.bad_number),
    ("easy 1 to 9223372036854775808", Fault.bad_number),
    ("easy 1 to 4 from 5", Fault.to_below_from),
  )

  expect parse("# A plan\n\n{line}\nnonsense") fails :at_line(3, found) and found == fault
}

test "a plan has one title, 1 to 12 chapters and at most 500 puzzles" {
  expect parse("title A\neasy 1\ntitle A") fails :at_line(3, :second_title)
  expect parse(each("", "title A\n# easy 1\n")) fails :no_chapters
  expect parse("easy 1\n".repeat(12)).chapters.size == 12
  expect parse("easy 1\n".repeat(14)) fails :at_line(13, :too_many_chapters)
  expect parse("easy 499\nhard 1").chapters.size == 2
  expect parse("easy 499\nhard 2\neasy 1") fails :at_line(2, :too_many_puzzles)
}

type Word = title | easy | hard | from | to | bends | decoy

test "any words are either read or refused" (lines: List<List<(Word, Int?)>>, rest: Text) {
  written = lines.map(line => {
    line
      .map(((word, number)) => if number is some(n) { "{word.name} {n}" } else { word.name })
      .join(" ")
  })

  _ = parse(written.join("\n") + rest) catch _ { return }
}
