// Chooses the puzzles of a volume, as its plan asks.
import ./plan { Chapter, Plan }
import ./puzzle { Level, Number, Puzzle }

// The worked example. Its key is at the front of every volume, so it's never a numbered puzzle.
const example_level: Level = :easy
const example_number = 215

// An answer may come again once this many other puzzles have been taken.
const answer_gap = 5

pub data RanOut { line: Int, found: Int, wanted: Int }

RanOut is Shown {
  fn text(self) -> LogLine {
    "line {@line}: the chapter ran out of numbers, and found {@found} of {@wanted} puzzles"
  }
}

pub data TooFewNumbers { line: Int, numbers: Int, wanted: Int }

TooFewNumbers is Shown {
  fn text(self) -> LogLine {
    "line {@line}: the chapter wants {@wanted} puzzles, but its range of numbers only has {@numbers}"
  }
}

pub fn example() -> Puzzle { puzzle.make(example_level, example_number) }

// The ticket's numbers are repeated on purpose, so that a slip in a constant can't change them.
pub spec fn has_no_repeats(puzzles: [Puzzle]) -> Bool {
  every i in 0..puzzles.size {
    not (puzzles[i].level is :easy and puzzles[i].number == 215) and every earlier in 0..i {
      (puzzles[earlier].level != puzzles[i].level or puzzles[earlier].number != puzzles[i].number)
        and (i - earlier > 5 or puzzles[earlier].tight.answer() != puzzles[i].tight.answer())
    }
  }
}

// Each chapter has its count of puzzles, right after those of the chapters before it.
pub spec fn follows(puzzles: [Puzzle], chapters: [Chapter]) -> Bool {
  puzzles.size == start(chapters, chapters.size) and every c in 0..chapters.size {
    every i in 0..puzzles.size {
      if start(chapters, c) <= i < start(chapters, c) + chapters[c].count {
        belongs(puzzles[i], chapters[c])
      }
    }
  }
}

pub spec fn start(chapters: [Chapter], c: Int) -> Int {
  chapters[..c].sum(earlier => earlier.count)
}

spec fn belongs(made: Puzzle, chapter: Chapter) -> Bool {
  made.level == chapter.level
    and chapter.from <= made.number <= chapter.to
    and (chapter.bends is none or chapter.bends == made.tight.bends.size)
    and if chapter.needs_decoy { made.decoy is not none }
}

// Fails at the first chapter that no choice of puzzles could fill.
pub fn check_ranges(wanted: Plan) {
  claim fails == any chapter in wanted.chapters { chapter.count > chapter.to - chapter.from + 1 }

  for chapter in wanted.chapters {
    numbers = chapter.to - chapter.from + 1
    if chapter.count > numbers {
      fail TooFewNumbers { line: chapter.line, numbers, wanted: chapter.count }
    }
  }
}

// Lists the puzzles in the volume's order.
pub fn choose(wanted: Plan) -> List<Puzzle> {
  claim if succeeds { has_no_repeats(result) and follows(result, wanted.chapters) }
  claim if succeeds {
    every made in result { identical(made, puzzle.make(made.level, made.number)) }
  }

  var taken = List<Puzzle>()
  for c, chapter in wanted.chapters {
    invariant has_no_repeats(taken) and follows(taken, wanted.chapters[..c])

    fill(edit taken, chapter)
  }

  taken
}

fn fill(edit taken: List<Puzzle>, chapter: Chapter) {
  proved require has_no_repeats(taken)
  claim has_no_repeats(taken)
  claim taken.size >= (old taken).size and identical(taken[..(old taken).size], old taken)
  claim if succeeds { taken.size == (old taken).size + chapter.count }
  claim every made in taken[(old taken).size..] {
    belongs(made, chapter) and identical(made, puzzle.make(made.level, made.number))
  }

  var found = 0
  for number in chapter.from..=chapter.to {
    invariant has_no_repeats(taken)
    invariant 0 <= found < chapter.count and taken.size == (old taken).size + found
    invariant identical(taken[..(old taken).size], old taken)
    invariant every made in taken[(old taken).size..] {
      belongs(made, chapter) and identical(made, puzzle.make(made.level, made.number))
    }

    // This comes first, since a hard puzzle takes seconds to make.
    if is_used(chapter.level, number, taken) { continue }

    made = puzzle.make(chapter.level, number)
    if not meets_wishes(made, chapter) or repeats_an_answer(made, taken) { continue }

    taken.push(made)
    found += 1
    if found == chapter.count { return }
  }

  fail RanOut { line: chapter.line, found, wanted: chapter.count }
}

fn is_used(level: Level, number: Number, taken: [Puzzle]) -> Bool {
  (level == example_level and number == example_number)
    or taken.any(earlier => earlier.level == level and earlier.number == number)
}

fn meets_wishes(made: Puzzle, chapter: Chapter) -> Bool {
  if chapter.bends is some(bends) and made.tight.answer().size != bends { return false }
  made.decoy is not none or not chapter.needs_decoy
}

fn repeats_an_answer(made: Puzzle, taken: [Puzzle]) -> Bool {
  taken.last_items(answer_gap).any(earlier => earlier.tight.answer() == made.tight.answer())
}
