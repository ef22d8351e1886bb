// Makes puzzles, by trying random layouts until one is fair and suits the level.
import random
import ./hose
import ./layout { Layout }
import ./loops { Loop }
import ./passes
import ./plane { Point, mm }
import ./scatter
import ./tight { Tight }

// A tease is a post that the slack hose passes on both sides, and the tight one doesn't touch.
pub table Level | post_count: Size | hose_mm: Int | least_bends: Int | most_bends: Int
    | least_teases: Int | least_loops: Int {
  easy   | 6  | 380 | 2 | 3 | 1 | 0
  medium | 9  | 560 | 3 | 5 | 2 | 1
  hard   | 12 | 760 | 4 | 7 | 3 | 2
}

pub type Number = Int where it >= 1

pub type Puzzle {
  pub readonly level: Level,
  pub readonly number: Number,
  pub readonly layout: Layout,
  pub readonly tight: Tight,
  pub readonly decoy: Loop?,  // The shortest loop that catches nothing.
}
  claim @tight.fits(@layout)
  claim if @level is :hard { @decoy is not none }
  claim if @decoy is some(found) { found.catches_nothing(@layout.posts, @tight.answer()) }

// Laying a hose takes longer than scattering posts, so each hose gets many tries.
const scatters_per_hose = 200

// The same level and number always give the same puzzle.
pub fn make(level: Level, number: Number) -> Puzzle {
  claim result.level == level and result.number == number

  var rng = random.stream(number, Int(level))
  loop {
    slack = hose.lay(edit rng, level.hose_mm * mm)
    its_loops = loops.loops(slack).sorted_by(found => found.ring.size)
    if its_loops.size < level.least_loops { continue }

    // Posts seldom fall into a decoy by chance, so a hard puzzle starts with one that has.
    spots = scatter.open_spots(edit rng, slack)
    first_spots = spots.filter(spot => level is not :hard or is_lure(spot, slack, its_loops))
    for _ in 0..scatters_per_hose {
      first = rng.choice(first_spots) else break
      posts = scatter.pick_posts(edit rng, first, spots, level.post_count) else continue
      if accept(level, number, Layout { posts, hose: copy slack }, its_loops) is some(puzzle) {
        return puzzle
      }
    }
  }
}

// Whether a lone post at this spot would be inside a loop, and yet not wound by the hose.
fn is_lure(spot: Point, slack: [Point], its_loops: [Loop]) -> Bool {
  its_loops.any(found => found.surrounds(spot))
    and passes.cancel(passes.record([spot], slack)).size == 1
}

fn accept(level: Level, number: Number, take layout: Layout, its_loops: [Loop]) -> Puzzle? {
  // A loop with no post in it is plainly harmless, so more than one makes a dull puzzle.
  if its_loops.count(found => not layout.posts.any(post => found.surrounds(post))) > 1 {
    return none
  }

  pulled = try tight.tighten(layout)
  answer = pulled.answer()
  if not (level.least_bends <= answer.size <= level.most_bends) { return none }

  // A hose that came back to a post would hide itself in the key.
  if Set.of(answer).size < answer.size { return none }
  if tease_count(layout, answer) < level.least_teases { return none }

  decoy = copy its_loops.first_where(found => found.catches_nothing(layout.posts, answer))
  if level is :hard and decoy is none { return none }
  Puzzle { level, number, layout, tight: pulled, decoy }
}

fn tease_count(layout: Layout, answer: [Size]) -> Int {
  var above = Set<Size>(), below = Set<Size>()
  for pass in passes.record(layout.posts, layout.hose) {
    match pass.side {
      :above => above.add(pass.post)
      :below => below.add(pass.post)
    }
  }

  above.count(post => below.has(post) and not answer.has(post))
}

// Posts are lettered from west to east.
pub fn letter(post: Size) -> Str { "ABCDEFGHIJKLMNOPQRSTUVWXYZ"[post..post + 1] }

// Lists posts as the book prints them, such as "C, A, E".
pub fn letters(posts: [Size]) -> Text { posts.map(post => letter(post)).join(", ") }

pub fn Puzzle.answer_text(self) -> Text { letters(@tight.answer()) }

// The posts inside the loop that catches nothing.
pub fn Puzzle.decoy_posts(self) -> List<Size> {
  var inside = List<Size>()
  for post, at in @layout.posts {
    if @decoy is some(found) and found.surrounds(at) { inside.push(post) }
  }

  inside
}
