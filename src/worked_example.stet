// The puzzle that's solved at the front of every volume, and the words that only fit that puzzle.
import markup
import ./captions { caption }
import ./puzzle { Level, Number, Puzzle }

pub const level: Level = :easy
pub const number: Number = 215

pub fn make() -> Puzzle { puzzle.make(level, number) }

pub fn puzzle_explanation() -> Html {
  """
    {caption(:first_explanation, "Follow the hose from the tap, and note whether it goes above or below each post that it passes.")}
    {caption(:second_explanation, "Where it passes a post and comes straight back on the same side, that slack will pull out.")}
    """
}

pub fn key_explanation() -> Html {
  """
    {caption(:first_explanation, "The hose seems to circle C, but it goes below C and comes straight back, so that loop slides off.")}
    {caption(:second_explanation, "What's left has to stay below E and above F. So the tight hose bends at E, and then at F.")}
    """
}
