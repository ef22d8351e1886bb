// A whole volume: its puzzles, its pages, and the list that's printed of them.
import ./paging { KeyPlace, Paging, Paper }
import ./plan { Plan }
import ./puzzle { Puzzle }
import ./selection
import ./volume_page { Entry, Key }

pub type Volume { planned: Plan, puzzles: List<Puzzle>, paging: Paging }
  claim @paging.puzzle_count() == @puzzles.size
  claim identical(@paging, Paging(@planned, @paging.paper, @paging.key_place))
  claim selection.has_no_repeats(@puzzles) and selection.follows(@puzzles, @planned.chapters)
  claim every made in @puzzles { identical(made, puzzle.make(made.level, made.number)) }

pub fn Volume.new(planned: Plan, paper: Paper, key_place: KeyPlace) -> Volume {
  puzzles = selection.choose(planned)
  Volume { planned, paging: Paging(planned, paper, key_place), puzzles }
}

pub fn Volume.page_count(self) -> Int { @paging.page_count() }

// Draws a page, as SVG.
pub fn Volume.page(self, page: Int) -> Text {
  paper = @paging.paper
  match @paging.content(page) {
    :contents => volume_page.contents(paper, @planned.title, @entries())
    :example => volume_page.example(paper, page)
    :example_key => volume_page.example_key(paper, page)
    :puzzle(index) => {
      made = @puzzles[index]
      key_page = @paging.key_page(index)
      volume_page.puzzle_page(paper, page, index + 1, made.level, made.layout, key_page)
    }
    :keys(first, end) =>
      volume_page.keys(paper, page, List.filled_by(end - first, i => @key(first + i)))
    :blank => volume_page.blank(paper)
  }
}

fn Volume.entries(self) -> List<Entry> {
  claim result.size == @planned.chapters.size + if @paging.key_place is :back { 1 } else { 0 }
  claim every c in 0..@planned.chapters.size {
    first = plan.puzzles_before(@planned.chapters, c)
    result[c].page == @paging.puzzle_page(first) and match @paging.key_place {
      :back => result[c].key_page is none
      :chapter => result[c].key_page == @paging.key_page(first)
    }
  }

  claim if @paging.key_place is :back { result[result.size - 1].page == @paging.key_page(0) }

  var entries = List<Entry>()
  for i, chapter in @planned.chapters {
    first = @planned.chapters[..i].sum(earlier => earlier.count)
    entries.push(Entry {
      name: "Chapter {i + 1} · {chapter.level.name}",
      page: @paging.puzzle_page(first),
      key_page: if @paging.key_place is :chapter { @paging.key_page(first) } else { none },
    })
  }

  if @paging.key_place is :back {
    entries.push(Entry { name: "Answers", page: @paging.key_page(0), key_page: none })
  }

  entries
}

fn Volume.key(self, index: Int) -> Key {
  Key { serial: index + 1, puzzle_page: @paging.puzzle_page(index), solved: @puzzles[index] }
}

// A line for each puzzle, and then the total.
pub fn Volume.listing(self) -> List<Text> {
  var lines = List<Text>()
  for index, made in @puzzles {
    pages = "page {@paging.puzzle_page(index)}, key on page {@paging.key_page(index)}"
    lines.push("{index + 1}: {made.name()}, {pages}: {made.answer_text()}")
  }

  lines.push("{@page_count()} pages")
  lines
}
