// Chooses the puzzles of a volume, as its plan asks.
import ./plan { Chapter, Plan, puzzles_before }
import ./puzzle { Level, Number, Puzzle }
import ./spares { Spares, Traits }
import ./worked_example

// An answer may come again once this many other puzzles have been taken.
const answer_gap = 5

pub data RanOut { line: Int, found: Int, wanted: Int }

RanOut is Shown {
  fn text(self) -> LogLine {
    "line {@line}: the chapter ran out of numbers, and found {@found} of {@wanted} puzzles"
  }
}

// The worked example's number and the gap between answers are repeated on purpose, so that a slip
// in a constant can't change them.
pub spec fn has_no_repeats(puzzles: [Puzzle]) -> Bool {
  every i in 0..puzzles.size {
    not (puzzles[i].level is :easy and puzzles[i].number == 215) and every earlier in 0..i {
      (puzzles[earlier].level != puzzles[i].level or puzzles[earlier].number != puzzles[i].number)
        and (i - earlier > 5 or puzzles[earlier].tight.answer() != puzzles[i].tight.answer())
    }
  }
}

// Each chapter has its count of puzzles, right after those of the chapters before it.
pub spec fn follows(puzzles: [Puzzle], chapters: [Chapter]) -> Bool {
  puzzles.size == puzzles_before(chapters, chapters.size) and every c in 0..chapters.size {
    every i in 0..puzzles.size {
      if puzzles_before(chapters, c) <= i < puzzles_before(chapters, c) + chapters[c].count {
        belongs(puzzles[i], chapters[c])
      }
    }
  }
}

spec fn belongs(made: Puzzle, chapter: Chapter) -> Bool {
  made.level == chapter.level
    and chapter.from <= made.number <= chapter.to
    and (chapter.bends is none or chapter.bends == made.tight.bends.size)
    and if chapter.needs_decoy { made.decoy is not none }
}

// Lists the puzzles in the volume's order.
pub fn choose(wanted: Plan) -> List<Puzzle> {
  claim if succeeds { has_no_repeats(result) and follows(result, wanted.chapters) }
  claim if succeeds {
    every made in result { identical(made, puzzle.make(made.level, made.number)) }
  }

  var taken = List<Puzzle>(), passed_over = Spares()
  for c, chapter in wanted.chapters {
    invariant has_no_repeats(taken) and follows(taken, wanted.chapters[..c])

    fill(edit taken, edit passed_over, chapter)
  }

  taken
}

fn fill(edit taken: List<Puzzle>, edit passed_over: Spares, chapter: Chapter) {
  proved require has_no_repeats(taken)
  claim has_no_repeats(taken)
  claim taken.size >= (old taken).size and identical(taken[..(old taken).size], old taken)
  claim if succeeds { taken.size == (old taken).size + chapter.count }
  claim every made in taken[(old taken).size..] {
    belongs(made, chapter) and identical(made, puzzle.make(made.level, made.number))
  }

  var found = 0
  for number in chapter.from..=chapter.to {
    invariant has_no_repeats(taken)
    invariant 0 <= found < chapter.count and taken.size == (old taken).size + found
    invariant identical(taken[..(old taken).size], old taken)
    invariant every made in taken[(old taken).size..] {
      belongs(made, chapter) and identical(made, puzzle.make(made.level, made.number))
    }

    // This comes first, since a hard puzzle takes seconds to make.
    if is_used(chapter.level, number, taken) { continue }

    made = passed_over.offer(chapter.level, number, traits => can_take(traits, chapter, taken))
      else continue
    taken.push(made)
    found += 1
    if found == chapter.count { return }
  }

  fail RanOut { line: chapter.line, found, wanted: chapter.count }
}

// The worked example counts as used, since its key is at the front of every volume.
fn is_used(level: Level, number: Number, taken: [Puzzle]) -> Bool {
  (level == worked_example.level and number == worked_example.number)
    or taken.any(earlier => earlier.level == level and earlier.number == number)
}

fn can_take(traits: Traits, chapter: Chapter, taken: [Puzzle]) -> Bool {
  meets_wishes(traits, chapter) and not repeats_an_answer(traits, taken)
}

fn meets_wishes(traits: Traits, chapter: Chapter) -> Bool {
  if chapter.bends is some(bends) and traits.answer.size != bends { return false }
  traits.has_decoy or not chapter.needs_decoy
}

fn repeats_an_answer(traits: Traits, taken: [Puzzle]) -> Bool {
  taken.last_items(answer_gap).any(earlier => earlier.tight.answer() == traits.answer)
}
