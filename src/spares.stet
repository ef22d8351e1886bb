// Remembers the puzzles that chapters have passed over, so that later ones needn't make them again.
import ./puzzle { Level, Number, Puzzle }

// All that decides whether a chapter can take a puzzle.
pub data Traits { answer: List<Size>, has_decoy: Bool }

pub fn traits_of(made: Puzzle) -> Traits {
  Traits { answer: made.tight.answer(), has_decoy: made.decoy is not none }
}

// A rare wish may pass over 100,000 puzzles, at about 10 KB each. So only this many of a level are
// kept whole, and any other is made again if it's taken. As a volume takes at most 500, that adds
// less than a quarter to the time.
const usual_room = 2000

pub type Spares {
  room: Size,
  traits: Map<(Level, Number), Traits>,
  whole: Map<Level, Map<Number, Puzzle>>,
}
  claim every (level, number), known in @traits { known == traits_of(puzzle.make(level, number)) }
  claim every level, kept in @whole {
    every number, made in kept {
      identical(made, puzzle.make(level, number)) and made.level == level and made.number == number
    }
  }

pub fn Spares.new(room: Size = usual_room) -> Spares {
  Spares { room, traits: Map(), whole: Map() }
}

// Returns the puzzle if it's wanted, and otherwise remembers it as a spare.
pub fn Spares.offer(
  edit self,
  level: Level,
  number: Number,
  is_wanted: fn(Traits) -> Bool,
) -> Puzzle? {
  claim if result is some(made) { is_wanted(traits_of(made)) }
  claim if result is some(made) {
    identical(made, puzzle.make(level, number)) and made.level == level and made.number == number
  }

  if @traits.get((level, number)) is some(known) {
    return if is_wanted(known) { @get_or_make(level, number) } else { none }
  }

  made = puzzle.make(level, number)
  if is_wanted(traits_of(made)) { return made }
  @add(made)
  none
}

fn Spares.add(edit self, take made: Puzzle) {
  proved require identical(made, puzzle.make(made.level, made.number))

  (level, number) = (made.level, made.number)
  @traits[(level, number)] = traits_of(made)
  edit kept = @whole.get_or_insert(level, Map())
  if kept.size < @room { kept[number] = made }
}

fn Spares.get_or_make(self, level: Level, number: Number) -> Puzzle {
  claim identical(result, puzzle.make(level, number))
  claim result.level == level and result.number == number

  @whole.get(level)?.get(number) else puzzle.make(level, number)
}
