// Remembers the puzzles that chapters have passed over, so that later ones needn't make them again.
import ./puzzle { Level, Number, Puzzle }

// All that decides whether a chapter can take a puzzle.
pub data Traits { answer: List<Size>, has_decoy: Bool }

pub fn traits_of(made: Puzzle) -> Traits {
  Traits { answer: made.tight.answer(), has_decoy: made.decoy is not none }
}

// A rare wish may pass over 100,000 puzzles, at about 10 KB each. So only this many of a level are
// kept whole, and any other is made again if it's taken. As a volume takes at most 500, that adds
// less than a quarter to the time.
const usual_room = 2000

pub type Spares {
  room: Size,
  traits: Map<(Level, Number), Traits>,
  whole: Map<(Level, Number), Puzzle>,
}
  claim every (level, number), known in @traits { known == traits_of(puzzle.make(level, number)) }
  claim every (level, number), made in @whole { identical(made, puzzle.make(level, number)) }
  claim every (level, number), made in @whole { made.level == level and made.number == number }

pub fn Spares.new(room: Size = usual_room) -> Spares {
  Spares { room, traits: Map(), whole: Map() }
}

pub fn Spares.add(edit self, take made: Puzzle) {
  proved require identical(made, puzzle.make(made.level, made.number))

  key = (made.level, made.number)
  @traits[key] = traits_of(made)
  if @whole.count((_, kept) => kept.level == made.level) < @room { @whole[key] = made }
}

// Returns none unless the puzzle has been added.
pub fn Spares.traits_at(self, level: Level, number: Number) -> read Traits? {
  claim if result is some(known) { known == traits_of(puzzle.make(level, number)) }

  @traits.get((level, number))
}

pub fn Spares.get_or_make(self, level: Level, number: Number) -> Puzzle {
  claim identical(result, puzzle.make(level, number))
  claim result.level == level and result.number == number

  @whole.get((level, number)) else puzzle.make(level, number)
}
