fn paging_of(counts: [Int], paper: Paper, key_place: KeyPlace) -> Paging {
  Paging(plan.parse(counts.map(count => "easy {count}").join("\n")), paper, key_place)
}

fn Paging.pages(self) -> List<Content> { List.filled_by(@page_count(), i => @content(i + 1)) }

fn contents(paper: Paper, puzzle_count: Int) -> List<Content> {
  paging_of([puzzle_count], paper, :back).pages()
}

// From page 4 on: a p for a puzzle, the count for a page of keys, and a dash for a blank page.
fn outline(counts: [Int], paper: Paper = :square) -> Text {
  marks: List<Text> = paging_of(counts, paper, :chapter).pages()[3..].map(page => match page {
    :puzzle(_) => "p"
    :keys(first, end) => "{end - first}"
    :blank => "-"
    :contents | :example | :example_key => "?"
  })

  marks.join("")
}

test "a blank page comes before the keys only if the last puzzle is on the left" {
  expect contents(:square, 1)
    == [:contents, :example, :example_key, :puzzle(0), :blank, :keys(0, 1), :blank, :blank]
  expect contents(:square, 2)[3..] == [:puzzle(0), :puzzle(1), :keys(0, 2), :blank, :blank]
}

test "square holds four keys to a page, and the others six" {
  expect contents(:square, 10)[13..] == [:keys(0, 4), :keys(4, 8), :keys(8, 10)]
  expect contents(each(Paper.a4, Paper.letter), 10)[13..] == [:keys(0, 6), :keys(6, 10), :blank]
}

test "a volume of 21 puzzles has its keys from page 26, and 32 pages" {
  paging = paging_of([21], :square, :back)
  expect paging.key_page(0) == 26 and paging.page_count() == 32
}

test "a chapter's keys come straight after it, odd page or even, and share no page" {
  expect outline([5, 5]) == "ppppp41ppppp41---"
  expect outline([2, 5, 8], each(Paper.a4, Paper.letter)) == "pp2ppppp5pppppppp62--"
}

test "a blank page comes before a chapter's keys only if its last puzzle would face its own" {
  expect outline([1]) == "p-1--"
  expect outline([3, 4, 1, 2]) == "ppp-3pppp-4p1pp-2"
  expect outline([2, 6]) == "pp2pppppp42--"
  expect outline([2, 6], :a4) == "pp2pppppp-6--"
  expect outline([7], :a4) == "ppppppp61"
}

test "some volume is as long as most_pages" {
  expect paging_of([1, 2, 2, 2, 2, 2, 2, 2, 2, 2, 2, 479], :square, :chapter).page_count()
    == most_pages
}
