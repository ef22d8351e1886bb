// Decides what goes on each page of a volume. Pages count from 1, and a puzzle's index from 0.
import ./plan
import ./plane { mm }

pub table Paper | width: Int     | height: Int    | keys_per_page: Int {
  square        | 210 * mm       | 210 * mm       | 4
  a4            | 210 * mm       | 297 * mm       | 6
  letter        | 2159 * mm / 10 | 2794 * mm / 10 | 6
}

pub data Paging { paper: Paper, puzzle_count: plan.Count }

pub type Content =
  | contents
  | example
  | example_key
  | puzzle(index: Int)
  | keys(first: Int, end: Int)  // Those of the puzzles in first..end.
  | blank

const first_puzzle_page = 4

// A folded sheet has four pages.
const pages_per_sheet = 4

// The length of the longest volume.
pub const most_pages = Paging { paper: :square, puzzle_count: plan.max_puzzles }.page_count()

pub fn puzzle_page(index: Int) -> Int { first_puzzle_page + index }

// It's even, so that it's on the left and doesn't face the last puzzle.
pub fn Paging.first_key_page(self) -> Int { puzzle_page(@puzzle_count).round_up(2) }

pub fn Paging.key_page(self, index: Int) -> Int { @first_key_page() + index / @paper.keys_per_page }

pub fn Paging.page_count(self) -> Int { @key_page(@puzzle_count - 1).round_up(pages_per_sheet) }

pub fn Paging.content(self, page: Int) -> Content {
  require page >= 1

  if page == 1 { return :contents }
  if page == 2 { return :example }
  if page == 3 { return :example_key }
  if page < puzzle_page(@puzzle_count) { return :puzzle(page - first_puzzle_page) }
  if page < @first_key_page() or page > @key_page(@puzzle_count - 1) { return :blank }

  first = (page - @first_key_page()) * @paper.keys_per_page
  :keys(first, min(first + @paper.keys_per_page, @puzzle_count))
}

pub spec fn Content.shows_puzzle(self, index: Int) -> Bool {
  self is :puzzle(shown) and shown == index
}

pub spec fn Content.shows_key(self, index: Int) -> Bool {
  self is :keys(first, end) and first <= index < end
}

// An even page is on the left, and faces the next.
pub proof fn no_puzzle_is_in_view_with_its_key(paging: Paging, a: Int, b: Int, index: Int) {
  require a >= 1, b >= 1, a / 2 == b / 2

  claim not (paging.content(a).shows_puzzle(index) and paging.content(b).shows_key(index))
}

// A puzzle is on the page that's given for it and on no other, and so is its key.
pub proof fn references_are_right(paging: Paging, page: Int, index: Int) {
  require page >= 1, 0 <= index < paging.puzzle_count

  claim paging.content(page).shows_puzzle(index) == (page == puzzle_page(index))
  claim paging.content(page).shows_key(index) == (page == paging.key_page(index))
  claim 4 <= puzzle_page(index) < paging.key_page(index) <= paging.page_count()
}

pub proof fn keys_start_on_the_left_and_go_in_order(paging: Paging, earlier: Int, later: Int) {
  require 0 <= earlier <= later < paging.puzzle_count

  claim paging.key_page(0) == paging.first_key_page() and paging.first_key_page() % 2 == 0
  claim paging.key_page(earlier) <= paging.key_page(later)
}

pub proof fn pages_fill_whole_sheets(paging: Paging) {
  claim paging.page_count() % 4 == 0 and paging.page_count() <= most_pages
  claim paging.page_count() - paging.key_page(paging.puzzle_count - 1) < 4
}
