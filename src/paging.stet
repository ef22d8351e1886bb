// Decides what goes on each page of a volume. Pages count from 1, and a puzzle's index from 0.
import ./plan { Plan }
import ./plane { mm }

pub table Paper | width: Int     | height: Int    | keys_per_page: Int {
  square        | 210 * mm       | 210 * mm       | 4
  a4            | 210 * mm       | 297 * mm       | 6
  letter        | 2159 * mm / 10 | 2794 * mm / 10 | 6
}

// Whether all the keys are at the back, or each chapter's are right after it.
pub type KeyPlace = back | chapter

// Each chapter is a section, unless the keys are at the back, when one section has every puzzle.
pub type Paging {
  pub readonly paper: Paper,
  pub readonly key_place: KeyPlace,
  sections: List<Section>,
}
  claim @sections.size >= 1 and if @key_place is :back { @sections.size == 1 }
  claim are_laid_out(@sections, @paper, @key_place)
  claim every section in @sections {
    section.first + section.count <= plan.max_puzzles and section.end_page - 1 <= most_pages
  }

// A run of puzzles, a page each, and then their keys. `first` is the index of the first puzzle, and
// `end_page` is the page after the last of the keys.
data Section { first: Int, count: plan.Count, first_page: Int, first_key_page: Int, end_page: Int }

// Each section starts where the one before it ends, and has just the pages that it needs.
spec fn are_laid_out(sections: [Section], paper: Paper, key_place: KeyPlace) -> Bool {
  every b in 0..sections.size {
    section = sections[b]
    free_page = section.first_page + section.count
    has_blank = free_page % 2 == 1 and (key_place is :back or section.count <= paper.keys_per_page)
    section.first == (if b == 0 { 0 } else { sections[b - 1].first + sections[b - 1].count })
      and section.first_page == (if b == 0 { 4 } else { sections[b - 1].end_page })
      and section.first_key_page == free_page + (if has_blank { 1 } else { 0 })
      and section.end_page == section.first_key_page + section.count.ceil_div(paper.keys_per_page)
      and section.first >= 0
      and section.first_page >= 4
      and every a in 0..b {
        sections[a].first + sections[a].count <= section.first
          and sections[a].end_page <= section.first_page
      }
  }
}

pub type Content =
  | contents
  | example
  | example_key
  | puzzle(index: Int)
  | keys(first: Int, end: Int)  // Those of the puzzles in first..end.
  | blank

const first_puzzle_page = 4

// A folded sheet has four pages.
const pages_per_sheet = 4

// The length of the longest volume. It has 500 puzzles in 12 chapters on square paper, and all but
// the last chapter are so short that they need a blank page before their keys.
pub const most_pages = 648

pub fn Paging.new(planned: Plan, paper: Paper, key_place: KeyPlace) -> Paging {
  claim result.paper == paper and result.key_place == key_place
  claim result.puzzle_count() == plan.puzzles_before(planned.chapters, planned.chapters.size)
  claim if key_place is :chapter {
    result.sections.size == planned.chapters.size and every c in 0..planned.chapters.size {
      result.sections[c].first == plan.puzzles_before(planned.chapters, c)
        and result.sections[c].count == planned.chapters[c].count
    }
  }

  counts: List<plan.Count> = match key_place {
    :back => [planned.chapters.sum(chapter => chapter.count)]
    :chapter => planned.chapters.map(chapter => chapter.count)
  }

  var sections = List<Section>(), first = 0, first_page = first_puzzle_page
  for i, count in counts {
    invariant sections.size == i and are_laid_out(sections, paper, key_place)
    invariant every c in 0..i {
      sections[c].first == counts[..c].sum() and sections[c].count == counts[c]
    }

    invariant first == counts[..i].sum()
    invariant first_page == if i == 0 { 4 } else { sections[i - 1].end_page }

    // In quarters of a page, a puzzle and its key take at most 5, and a chapter wastes at most 6,
    // or 7 if it goes from an even page to an odd one.
    invariant if key_place is :chapter {
      4 * (first_page - 4) <= 5 * first + 6 * i + first_page % 2
    }

    first_key_page = start_of_keys(first_page + count, count, paper, key_place)
    end_page = first_key_page + count.ceil_div(paper.keys_per_page)
    sections.push(Section { first, count, first_page, first_key_page, end_page })
    first += count
    first_page = end_page
  }

  Paging { paper, key_place, sections }
}

// An odd page faces the one before it, which has the section's last puzzle. A chapter's keys may
// start there, so long as that puzzle's own key is overleaf.
fn start_of_keys(free_page: Int, count: Int, paper: Paper, key_place: KeyPlace) -> Int {
  may_be_odd = key_place is :chapter and count > paper.keys_per_page
  if may_be_odd { free_page } else { free_page.round_up(2) }
}

fn Section.end(self) -> Int { @first + @count }

fn Paging.last_section(self) -> Section { @sections[@sections.size - 1] }

fn Paging.section_of(self, index: Int) -> Section {
  require 0 <= index < @puzzle_count()
  claim never panics
  claim @sections.has(result) and result.first <= index < result.end()
  claim every section in @sections {
    if section.first <= index < section.end() { result == section }
  }

  @sections.first_where(section => index < section.end())
    else panic("the last section ends after it")
}

pub fn Paging.puzzle_count(self) -> Int { @last_section().end() }

pub fn Paging.puzzle_page(self, index: Int) -> Int {
  section = @section_of(index)
  section.first_page + index - section.first
}

pub fn Paging.key_page(self, index: Int) -> Int {
  section = @section_of(index)
  section.first_key_page + (index - section.first) / @paper.keys_per_page
}

pub fn Paging.page_count(self) -> Int { (@last_section().end_page - 1).round_up(pages_per_sheet) }

pub fn Paging.content(self, page: Int) -> Content {
  require page >= 1

  if page == 1 { return :contents }
  if page == 2 { return :example }
  if page == 3 { return :example_key }

  section = @sections.first_where(each => page < each.end_page) else return :blank
  index = section.first + page - section.first_page
  if index < section.end() { return :puzzle(index) }
  if page < section.first_key_page { return :blank }

  first = section.first + (page - section.first_key_page) * @paper.keys_per_page
  :keys(first, min(first + @paper.keys_per_page, section.end()))
}

pub spec fn Content.shows_puzzle(self, index: Int) -> Bool {
  self is :puzzle(shown) and shown == index
}

pub spec fn Content.shows_key(self, index: Int) -> Bool {
  self is :keys(first, end) and first <= index < end
}

// An even page is on the left, and faces the next.
pub proof fn no_puzzle_is_in_view_with_its_key(paging: Paging, a: Int, b: Int, index: Int) {
  require a >= 1, b >= 1, a / 2 == b / 2

  claim not (paging.content(a).shows_puzzle(index) and paging.content(b).shows_key(index))
}

// A puzzle is on the page that's given for it and on no other, and so is its key.
pub proof fn references_are_right(paging: Paging, page: Int, index: Int) {
  require page >= 1, 0 <= index < paging.puzzle_count()

  claim paging.content(page).shows_puzzle(index) == (page == paging.puzzle_page(index))
  claim paging.content(page).shows_key(index) == (page == paging.key_page(index))
  claim 4 <= paging.puzzle_page(index) < paging.key_page(index) <= paging.page_count()
}

pub proof fn keys_go_in_order(paging: Paging, earlier: Int, later: Int) {
  require 0 <= earlier <= later < paging.puzzle_count()

  claim paging.key_page(earlier) <= paging.key_page(later)
}

pub proof fn keys_at_the_back_start_on_the_left(paging: Paging, index: Int) {
  require paging.key_place is :back, 0 <= index < paging.puzzle_count()

  claim paging.puzzle_page(index) == 4 + index
  claim paging.key_page(0) == (4 + paging.puzzle_count()).round_up(2)
  claim paging.key_page(index) == paging.key_page(0) + index / paging.paper.keys_per_page
}

// `first` and `last` are the chapter's first and last puzzles, and `index` is any of its puzzles.
pub proof fn keys_follow_their_chapter(planned: Plan, paper: Paper, c: Int, index: Int) {
  require 0 <= c < planned.chapters.size

  spec paging = Paging(planned, paper, :chapter)
  spec first = plan.puzzles_before(planned.chapters, c)
  spec last = first + planned.chapters[c].count - 1

  require first <= index <= last

  claim paging.puzzle_page(0) == 4
  claim paging.puzzle_page(index) == paging.puzzle_page(first) + index - first
  claim paging.key_page(index) == paging.key_page(first) + (index - first) / paper.keys_per_page

  // A page is skipped only if the last puzzle would otherwise face its own key.
  spec would_face =
    paging.puzzle_page(last) % 2 == 0 and paging.key_page(last) == paging.key_page(first)
  claim paging.key_page(first) == paging.puzzle_page(last) + if would_face { 2 } else { 1 }

  // So no page of keys mixes chapters.
  claim if c + 1 < planned.chapters.size {
    paging.puzzle_page(last + 1) == paging.key_page(last) + 1
  }
}

pub proof fn pages_fill_whole_sheets(paging: Paging) {
  claim paging.page_count() % 4 == 0 and paging.page_count() <= most_pages
  claim paging.page_count() - paging.key_page(paging.puzzle_count() - 1) < 4
}
