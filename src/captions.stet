// The words below a lawn, and how they share the room there.
import markup
import ./layout { lawn_height, lawn_width }
import ./page_style { ink }
import ./plane { mm }

// The lines that words can stand on. Only the worked example has an explanation.
pub table Line       | below_lawn: Int {
  first              | 75 * mm / 10
  second             | 13 * mm
  answer             | 21 * mm
  first_explanation  | 295 * mm / 10
  second_explanation | 35 * mm
}

// The room that's needed below a lawn for the lines down to the answer, with a margin.
pub const footer = Line.answer.below_lawn + 5 * mm

// How far the rule that a reader writes on is below the answer's line.
const rule_drop = mm / 2

fn Line.y(self) -> Int { lawn_height + @below_lawn }

pub fn caption(line: Line, words: Str, font: Int = 350) -> Html {
  """
    <text y="{line.y()}" font-size="{font}">{words}</text>
    """
}

pub fn blank_answer() -> Html {
  """
    <text y="{Line.answer.y()}" font-size="420" font-weight="bold">Answer:</text>
    <path d="M2000 {Line.answer.y() + rule_drop}h9000" stroke="{ink}" stroke-width="20"/>
    """
}

pub fn answer(letters: Str) -> Html {
  """
    <text id="answer" y="{Line.answer.y()}" font-size="420" font-weight="bold">Answer: {letters}</text>
    """
}

// It's at the right of the answer's line.
pub fn key_reference(key_page: Int) -> Html {
  """
    <text x="{lawn_width}" y="{Line.answer.y()}" font-size="350" text-anchor="end">Key on page {key_page}</text>
    """
}
