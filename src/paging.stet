// Decides what goes on each page of a volume. Pages count from 1, and a puzzle's index from 0.
import ./plan { Plan }
import ./plane { mm }

pub table Paper | width: Int     | height: Int    | keys_per_page: Int {
  square        | 210 * mm       | 210 * mm       | 4
  a4            | 210 * mm       | 297 * mm       | 6
  letter        | 2159 * mm / 10 | 2794 * mm / 10 | 6
}

// Whether all the keys are at the back, or each chapter's are right after it.
pub type KeyPlace = back | chapter

// Each chapter is a section, unless the keys are at the back, when one section has every puzzle.
pub type Paging {
  pub readonly paper: Paper,
  pub readonly key_place: KeyPlace,
  sections: List<Section>,
}

// A run of puzzles, a page each, and then their keys. `first` is the index of the first puzzle.
data Section { first: Int, count: plan.Count, first_page: Int, first_key_page: Int, end_page: Int }

pub type Content =
  | contents
  | example
  | example_key
  | puzzle(index: Int)
  | keys(first: Int, end: Int)  // Those of the puzzles in first..end.
  | blank

const first_puzzle_page = 4

// A folded sheet has four pages.
const pages_per_sheet = 4

// The length of the longest volume. It has 500 puzzles in 12 chapters on square paper, and all but
// the last chapter are so short that they need a blank page before their keys.
pub const most_pages = 648

pub fn Paging.new(planned: Plan, paper: Paper, key_place: KeyPlace) -> Paging {
  counts: List<plan.Count> = match key_place {
    :back => [planned.chapters.sum(chapter => chapter.count)]
    :chapter => planned.chapters.map(chapter => chapter.count)
  }

  var sections = List<Section>(), first = 0, first_page = first_puzzle_page
  for count in counts {
    first_key_page = start_of_keys(first_page + count, count, paper, key_place)
    end_page = first_key_page + count.ceil_div(paper.keys_per_page)
    sections.push(Section { first, count, first_page, first_key_page, end_page })
    first += count
    first_page = end_page
  }

  Paging { paper, key_place, sections }
}

// An odd page faces the one before it, which has the section's last puzzle. A chapter's keys may
// start there, so long as that puzzle's own key is overleaf.
fn start_of_keys(free_page: Int, count: Int, paper: Paper, key_place: KeyPlace) -> Int {
  may_be_odd = key_place is :chapter and count > paper.keys_per_page
  if may_be_odd { free_page } else { free_page.round_up(2) }
}

fn Section.end(self) -> Int { @first + @count }

fn Paging.last_section(self) -> Section { @sections[@sections.size - 1] }

fn Paging.section_of(self, index: Int) -> Section {
  @sections.first_where(section => index < section.end()) else panic("the volume has that puzzle")
}

pub fn Paging.puzzle_count(self) -> Int { @last_section().end() }

pub fn Paging.puzzle_page(self, index: Int) -> Int {
  section = @section_of(index)
  section.first_page + index - section.first
}

pub fn Paging.key_page(self, index: Int) -> Int {
  section = @section_of(index)
  section.first_key_page + (index - section.first) / @paper.keys_per_page
}

pub fn Paging.page_count(self) -> Int { (@last_section().end_page - 1).round_up(pages_per_sheet) }

pub fn Paging.content(self, page: Int) -> Content {
  require page >= 1

  if page == 1 { return :contents }
  if page == 2 { return :example }
  if page == 3 { return :example_key }

  section = @sections.first_where(each => page < each.end_page) else return :blank
  index = section.first + page - section.first_page
  if index < section.end() { return :puzzle(index) }
  if page < section.first_key_page { return :blank }

  first = section.first + (page - section.first_key_page) * @paper.keys_per_page
  :keys(first, min(first + @paper.keys_per_page, section.end()))
}

pub spec fn Content.shows_puzzle(self, index: Int) -> Bool {
  self is :puzzle(shown) and shown == index
}

pub spec fn Content.shows_key(self, index: Int) -> Bool {
  self is :keys(first, end) and first <= index < end
}

// An even page is on the left, and faces the next.
pub proof fn no_puzzle_is_in_view_with_its_key(paging: Paging, a: Int, b: Int, index: Int) {
  require a >= 1, b >= 1, a / 2 == b / 2

  claim not (paging.content(a).shows_puzzle(index) and paging.content(b).shows_key(index))
}

// A puzzle is on the page that's given for it and on no other, and so is its key.
pub proof fn references_are_right(paging: Paging, page: Int, index: Int) {
  require page >= 1, 0 <= index < paging.puzzle_count()

  claim paging.content(page).shows_puzzle(index) == (page == paging.puzzle_page(index))
  claim paging.content(page).shows_key(index) == (page == paging.key_page(index))
  claim 4 <= paging.puzzle_page(index) < paging.key_page(index) <= paging.page_count()
}

pub proof fn keys_go_in_order(paging: Paging, earlier: Int, later: Int) {
  require 0 <= earlier <= later < paging.puzzle_count()

  claim paging.key_page(earlier) <= paging.key_page(later)
}

pub proof fn keys_at_the_back_start_on_the_left(paging: Paging, index: Int) {
  require paging.key_place is :back, 0 <= index < paging.puzzle_count()

  claim paging.puzzle_page(index) == 4 + index
  claim paging.key_page(0) == (4 + paging.puzzle_count()).round_up(2)
  claim paging.key_page(index) == paging.key_page(0) + index / paging.paper.keys_per_page
}

pub proof fn pages_fill_whole_sheets(paging: Paging) {
  claim paging.page_count() % 4 == 0 and paging.page_count() <= most_pages
  claim paging.page_count() - paging.key_page(paging.puzzle_count() - 1) < 4
}
