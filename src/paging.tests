fn contents(paper: Paper, puzzle_count: plan.Count) -> List<Content> {
  paging = Paging { paper, puzzle_count }
  List.filled_by(paging.page_count(), i => paging.content(i + 1))
}

test "a blank page comes before the keys only if the last puzzle is on the left" {
  expect contents(:square, 1)
    == [:contents, :example, :example_key, :puzzle(0), :blank, :keys(0, 1), :blank, :blank]
  expect contents(:square, 2)[3..] == [:puzzle(0), :puzzle(1), :keys(0, 2), :blank, :blank]
}

test "square holds four keys to a page, and the others six" {
  expect contents(:square, 10)[13..] == [:keys(0, 4), :keys(4, 8), :keys(8, 10)]
  expect contents(each(Paper.a4, Paper.letter), 10)[13..] == [:keys(0, 6), :keys(6, 10), :blank]
}

test "the ticket's volume of 21 puzzles has its keys from page 26, and 32 pages" {
  paging = Paging { paper: :square, puzzle_count: 21 }
  expect paging.first_key_page() == 26 and paging.page_count() == 32
}
