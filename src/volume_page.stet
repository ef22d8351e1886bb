// Lays out the pages of a volume on its paper. Lengths are from the paper's top left corner.
import markup
import ./captions
import ./layout { Layout, lawn_width }
import ./page_style { document, heading, sage_green, title_font }
import ./paging { Paper }
import ./picture
import ./plane { mm }
import ./pull
import ./puzzle { Level, Puzzle }
import ./worked_example

// Nothing may come within 10 mm of an edge. The rest is for strokes, and the tails of letters.
const margin = 12 * mm

pub fn blank(paper: Paper) -> Text { document(paper.width, paper.height, "") }

// The number is in the outer corner, and odd pages are on the right.
fn numbered_page(paper: Paper, page: Int, body: Html) -> Text {
  (x, anchor) = if page % 2 == 1 { (paper.width - margin, "end") } else { (margin, "start") }
  document(paper.width, paper.height, """
    {body}
    <text id="page-number" x="{x}" y="{paper.height - margin}" font-size="350" text-anchor="{anchor}">{page}</text>
    """)
}

// Puts something that's as wide as a lawn where it goes on square paper. On taller paper, the extra
// room is shared above and below.
fn centered(paper: Paper, body: Html) -> Html {
  top = 24 * mm + (paper.height - Paper.square.height) / 2
  """
    <g transform="translate({(paper.width - lawn_width) / 2} {top})">
    {body}
    </g>
    """
}

// A line of the contents. It has a `key_page` if it's for a chapter that has its own keys.
pub data Entry { name: Text, page: Int, key_page: Int? }

fn Entry.pages(self) -> Text {
  key_page = @key_page else return "page {@page}"
  "page {@page}, answers on page {key_page}"
}

pub fn contents(paper: Paper, title: Str, entries: [Entry]) -> Text {
  // A line with two page numbers needs more room, or it could run into the chapter's name.
  indent = if entries.any(entry => entry.key_page is not none) { 20 * mm } else { 35 * mm }
  (left, right) = (indent, lawn_width - indent)
  rows: List<Html> = List.filled_by(entries.size, i => {
    y = 48 * mm + 9 * mm * i
    """
      <text x="{left}" y="{y}" font-size="450">{entries[i].name}</text>
      <text x="{right}" y="{y}" font-size="450" text-anchor="end">{entries[i].pages()}</text>
      <path d="M{left} {y + 250}H{right}" stroke="{sage_green}" stroke-width="20"/>

      """
  })

  document(paper.width, paper.height, centered(paper, """
    <text x="{lawn_width / 2}" y="{24 * mm}" font-family="{title_font}" font-size="{title_size(title)}" font-weight="bold" text-anchor="middle">{title}</text>
    {rows}
    """))
}

// The largest font, up to 14 mm, in which the title is sure to be no wider than a lawn.
fn title_size(title: Str) -> Int {
  min(14 * mm, lawn_width * 100 / title.char_list().sum(letter => greatest_width(letter)))
}

// In hundredths of the font's size. We don't know which serif font will be used, so these allow for
// DejaVu Serif Bold, which is very wide.
table greatest_width(letter: Char) -> Int {
  'm' or 'w'                            => 115
  'a'..='z' or '0'..='9' or ' '         => 75
  '!'..='~'                             => 115
  'À'..='ſ' or 'Ά'..='џ' or 'ぁ'..='힣' => 140  // Latin, Greek, Cyrillic and East Asian.
  else                                  => 200
}

pub fn example(paper: Paper, page: Int) -> Text {
  numbered_page(paper, page, centered(paper, """
    {heading("How to solve it", "Worked example")}
    {picture.puzzle_figure(worked_example.make().layout)}
    {worked_example.puzzle_explanation()}
    """))
}

pub fn example_key(paper: Paper, page: Int) -> Text {
  numbered_page(paper, page, centered(paper, """
    {heading("Pulled tight", "The worked example's key")}
    {picture.key_figure(worked_example.make())}
    {worked_example.key_explanation()}
    """))
}

// `serial` is the puzzle's number in the volume. This page is given the layout alone, so it can't
// give the answer away.
pub fn puzzle_page(
  paper: Paper,
  page: Int,
  serial: Int,
  level: Level,
  shown: Layout,
  key_page: Int,
) -> Text {
  claim pull.bends never called

  numbered_page(paper, page, centered(paper, """
    {heading("Puzzle {serial}", level.name)}
    {picture.puzzle_figure(shown)}
    {captions.key_reference(key_page)}
    """))
}

pub data Key { serial: Int, puzzle_page: Int, solved: read Puzzle }

const key_width = lawn_width / 2
const key_gap = 6 * mm

// The keys go in two columns, across and then down.
pub fn keys(paper: Paper, page: Int, shown: [Key]) -> Text {
  left = (paper.width - 2 * key_width - key_gap) / 2
  row_height = (paper.height - 45 * mm) / (paper.keys_per_page / 2)
  cells = List.filled_by(shown.size, i => {
    key_cell(shown[i], x: left + i % 2 * (key_width + key_gap), y: 30 * mm + i / 2 * row_height)
  })

  numbered_page(paper, page, """
    <text x="{left}" y="{19 * mm}" font-family="{title_font}" font-size="700" font-weight="bold">Answers</text>
    {cells}
    """)
}

fn key_cell(key: Key, x: Int, y: Int) -> Html {
  """
    <g class="key" transform="translate({x} {y})">
    <text y="-180" font-size="300">Puzzle {key.serial}, page {key.puzzle_page}</text>
    <text x="{key_width}" y="-180" font-size="300" font-weight="bold" text-anchor="end">Answer: {key.solved.answer_text()}</text>
    {picture.half_size_key(key.solved, "-{key.serial}")}
    </g>

    """
}
