// The pages that `puzzle`, `key` and `book` make, each just large enough for its picture.
import markup
import ./captions
import ./layout { Layout, lawn_height, lawn_width }
import ./page_style { document, heading }
import ./picture
import ./plane { Point, mm }
import ./pull
import ./puzzle { Level, Number, Puzzle }

// The page's margins around the lawn.
const side = 5 * mm
const header = 16 * mm
const page_width = lawn_width + 2 * side
const page_height = header + lawn_height + captions.footer

// The puzzle's page is drawn from the layout alone, so it can't give the answer away.
pub fn puzzle_page(level: Level, number: Number, shown: Layout) -> Text {
  claim pull.bends never called

  page("Pull the Hose Tight", level, number, picture.puzzle_figure(shown))
}

pub fn key_page(solved: Puzzle) -> Text {
  page("Pull the Hose Tight: Key", solved.level, solved.number, picture.key_figure(solved))
}

fn page(title: Str, level: Level, number: Number, figure: Html) -> Text {
  body: Html = """
    {heading(title, "No. {number} · {level.name}")}
    {figure}
    """
  document(page_width, page_height, body, corner: Point { x: -side, y: -header })
}
