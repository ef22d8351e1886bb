// Chooses the puzzles of a volume, as its plan asks.
import ./plan { Chapter, Plan }
import ./puzzle { Level, Number, Puzzle }

// The worked example. Its key is at the front of every volume, so it's never a numbered puzzle.
const example_level: Level = :easy
const example_number = 215

// An answer may come again once this many other puzzles have been taken.
const answer_gap = 5

pub data RanOut { line: Int, found: Int, wanted: Int }

RanOut is Shown {
  fn text(self) -> LogLine {
    "line {@line}: the chapter ran out of numbers, and found {@found} of {@wanted} puzzles"
  }
}

pub fn example() -> Puzzle { puzzle.make(example_level, example_number) }

// Lists the puzzles in the volume's order.
pub fn choose(wanted: Plan) -> List<Puzzle> {
  var taken = List<Puzzle>()
  for chapter in wanted.chapters { fill(edit taken, chapter) }
  taken
}

fn fill(edit taken: List<Puzzle>, chapter: Chapter) {
  var found = 0
  for number in chapter.from..=chapter.to {
    // This comes first, since a hard puzzle takes seconds to make.
    if is_used(chapter.level, number, taken) { continue }

    made = puzzle.make(chapter.level, number)
    if not meets_wishes(made, chapter) or repeats_an_answer(made, taken) { continue }

    taken.push(made)
    found += 1
    if found == chapter.count { return }
  }

  fail RanOut { line: chapter.line, found, wanted: chapter.count }
}

fn is_used(level: Level, number: Number, taken: [Puzzle]) -> Bool {
  (level == example_level and number == example_number)
    or taken.any(earlier => earlier.level == level and earlier.number == number)
}

fn meets_wishes(made: Puzzle, chapter: Chapter) -> Bool {
  if chapter.bends is some(bends) and made.tight.answer().size != bends { return false }
  made.decoy is not none or not chapter.needs_decoy
}

fn repeats_an_answer(made: Puzzle, taken: [Puzzle]) -> Bool {
  taken.last_items(answer_gap).any(earlier => earlier.tight.answer() == made.tight.answer())
}
