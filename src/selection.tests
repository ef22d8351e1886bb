fn numbers(plan_text: Str) -> List<Int> { choose(plan.parse(plan_text)).map(made => made.number) }

test "a puzzle is skipped if one of the five before it has its answer" {
  expect numbers("easy 9") == [1, 2, 3, 4, 6, 7, 8, 9, 10]
}

// Easy 8 and 14 both have the answer C, D.
test "an answer may come back after five others, and not after four, across chapters" {
  start = "easy 1 from 8 to 8\neasy 4 from 1 to 4\n"
  expect numbers("{start}easy 1 from 12\neasy 1 from 14 to 14") == [8, 1, 2, 3, 4, 15, 14]
  expect numbers("{start}easy 1 from 14 to 14") fails RanOut { line: 3, found: 0, wanted: 1 }
}

test "a later chapter passes over what's in the volume, and takes what was left" {
  expect numbers("easy 3 from 2\neasy 3 bends 3\neasy 4") == [2, 3, 4, 34, 40, 41, 1, 6, 7, 8]
}

test "the worked example is never taken, but its number is at another level" {
  expect numbers("easy 3 from 214\nmedium 1 from 215") == [214, 216, 217, 215]
  expect numbers("easy 1 from 215 to 215") fails RanOut { found: 0, .. }
}

test "one number may be taken at two levels" { expect numbers("easy 1\nmedium 1") == [1, 1] }

test "a chapter tries its last number, and then says how many it found" {
  set_time_limit(120s)
  expect numbers("medium 2 decoy from 21 to 49") == [21, 49]
  expect numbers("\nmedium 2 decoy from 21 to 48") fails RanOut { line: 2, found: 1, wanted: 2 }
}

test "a chapter can reach the largest number, and stops there" {
  largest = Int.max_value()
  expect numbers("easy 1 from {largest}") == [largest]
  expect numbers("easy 2 from {largest}") fails RanOut { found: 1, .. }
}

// Chapters draw on the same few easy puzzles, of which 34 and 40 have three bends.
type Nearby = Int where 34 <= it <= 40
type Few = Int where 1 <= it <= 2
data Wish { from: Nearby, count: Few, needs_three_bends: Bool }

fn plan_of(wishes: [Wish]) -> Plan {
  lines = wishes.map(wish => {
    "easy {wish.count} from {wish.from} to 41 {if wish.needs_three_bends { "bends 3" } else { "" }}"
  })

  plan.parse(lines.join("\n"))
}

fn choose_without_waste(wanted: Plan) -> List<Puzzle> {
  tested claim before puzzle.make(level, number) { puzzle.make(level, number) never called }

  choose(wanted)
}

test "however chapters overlap, no puzzle is made twice" (a: Wish, b: Wish, c: Wish) {
  _ = choose_without_waste(plan_of([a, b, c])) catch RanOut(_) { [] }
}

// With no room, every puzzle that's passed over is known only by its traits.
fn fill_with_no_room() -> List<Int> {
  // Of the eight numbers, only 35 and 36 are taken after being passed over.
  tested claim puzzle.make.calls.size == 8 + 2

  wanted = plan.parse("easy 2 bends 3 from 34\neasy 1 bends 3 from 34\neasy 2 from 34")
  var taken = List<Puzzle>(), passed_over = Spares(room: 0)
  for chapter in wanted.chapters { fill(edit taken, edit passed_over, chapter) }
  taken.map(made => made.number)
}

test "a puzzle that there was no room to keep is made again only to be taken" {
  expect fill_with_no_room() == [34, 40, 41, 35, 36]
}
