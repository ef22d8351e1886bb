// Makes puzzles, by trying random layouts until one is fair and suits the level.
import random
import ./hose
import ./layout { Layout }
import ./loops { Loop }
import ./passes
import ./plane { mm }
import ./scatter
import ./tight { Tight }

// A tease is a post that the slack hose passes on both sides, and the tight one doesn't touch.
pub table Level | post_count: Size | hose_mm: Int | least_bends: Int | most_bends: Int
    | least_teases: Int | least_loops: Int {
  easy   | 6  | 380 | 2 | 3 | 1 | 0
  medium | 9  | 560 | 3 | 5 | 2 | 1
  hard   | 12 | 760 | 4 | 7 | 3 | 2
}

pub type Number = Int where it >= 1

pub type Puzzle {
  pub readonly level: Level,
  pub readonly number: Number,
  pub readonly layout: Layout,
  pub readonly tight: Tight,
  pub readonly decoys: List<Loop>,  // The loops that catch nothing.
}
  claim if @level is :hard { @decoys.size > 0 }

// Laying a hose takes longer than scattering posts, so each hose gets many tries.
const scatters_per_hose = 100

// The same level and number always give the same puzzle.
pub fn make(level: Level, number: Number) -> Puzzle {
  var rng = random.stream(number, Int(level))
  loop {
    slack = hose.lay(edit rng, level.hose_mm * mm)
    if loops.loops(Layout { posts: [], hose: slack }).size < level.least_loops { continue }

    spots = scatter.open_spots(edit rng, slack)
    for _ in 0..scatters_per_hose {
      posts = scatter.pick_posts(edit rng, spots, level.post_count) else continue
      if accept(level, number, Layout { posts, hose: copy slack }) is some(puzzle) { return puzzle }
    }
  }
}

fn accept(level: Level, number: Number, take layout: Layout) -> Puzzle? {
  pulled = try tight.tighten(layout)
  answer = pulled.answer()
  if not (level.least_bends <= answer.size <= level.most_bends) { return none }

  // A hose that came back to a post would hide itself in the key.
  if Set.of(answer).size < answer.size { return none }
  if tease_count(layout, answer) < level.least_teases { return none }

  decoys = loops.loops(layout).filter(found => found.catches_nothing(answer))
  if level is :hard and decoys.is_empty() { return none }
  Puzzle { level, number, layout, tight: pulled, decoys }
}

fn tease_count(layout: Layout, answer: [Size]) -> Int {
  var above = Set<Size>(), below = Set<Size>()
  for pass in passes.record(layout.posts, layout.hose) {
    match pass.side {
      :above => above.add(pass.post)
      :below => below.add(pass.post)
    }
  }

  above.count(post => below.has(post) and not answer.has(post))
}

// Posts are lettered from west to east.
pub fn letter(post: Size) -> Str { "ABCDEFGHIJKLMNOPQRSTUVWXYZ"[post..post + 1] }

// Lists posts as the book prints them, such as "C, A, E".
pub fn letters(posts: [Size]) -> Text { posts.map(post => letter(post)).join(", ") }

pub fn Puzzle.answer_text(self) -> Text { letters(@tight.answer()) }
