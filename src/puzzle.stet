// Makes puzzles, by trying random layouts until one is fair and suits the level.
import random
import ./hose
import ./layout { Layout }
import ./loops { Loop }
import ./passes
import ./plane { Point, mm }
import ./pull
import ./scatter
import ./tight { Tight }

// A tease is a post that the slack hose passes on both sides, and the tight one doesn't touch.
pub table Level | post_count: Size | hose_mm: Int | least_bends: Int | most_bends: Int
    | least_teases: Int | least_loops: Int {
  easy   | 6  | 380 | 2 | 3 | 1 | 0
  medium | 9  | 560 | 3 | 5 | 2 | 1
  hard   | 12 | 760 | 4 | 7 | 3 | 2
}

pub type Number = Int where it >= 1

pub type Puzzle {
  pub readonly level: Level,
  pub readonly number: Number,
  pub readonly layout: Layout,
  pub readonly tight: Tight,
  pub readonly decoy: Loop?,  // The shortest loop that catches nothing.
}
  claim @tight.fits(@layout)
  claim pull.is_the_answer(@tight.answer(), @layout)
  claim suits(@level, @layout, @tight.answer(), loops.loops(@layout.hose))
  claim if @level is :hard { @decoy is not none }
  claim if @decoy is some(found) { found.is_part_of(@layout.hose) }
  claim is_shortest_decoy(@decoy, @layout.posts, @tight.answer(), loops.loops(@layout.hose))

// What README.md promises of each level. The numbers are repeated on purpose, so that a
// slip in the table can't change them.
spec fn suits(level: Level, layout: Layout, answer: [Size], its_loops: [Loop]) -> Bool {
  (posts, bends, loop_count) = (layout.posts.size, answer.size, its_loops.size)
  teases = range_list(0, posts).count(post => is_tease(post, layout, answer))
  is_its_size = match level {
    :easy => posts == 6 and 2 <= bends <= 3 and teases >= 1
    :medium => posts == 9 and 3 <= bends <= 5 and teases >= 2 and loop_count >= 1
    :hard => posts == 12 and 4 <= bends <= 7 and teases >= 3 and loop_count >= 2
  }

  is_its_size
    and (every i in 0..bends { not answer[..i].has(answer[i]) })
    and its_loops.count(found => found.holds_none(layout.posts)) <= 1
}

spec fn is_tease(post: Int, layout: Layout, answer: [Size]) -> Bool {
  made = passes.recorded(layout.posts, layout.hose)
  (any pass in made { pass.post == post and pass.side is :above })
    and (any pass in made { pass.post == post and pass.side is :below })
    and every touched in answer { touched != post }
}

spec fn is_shortest_decoy(decoy: Loop?, posts: [Point], answer: [Size], its_loops: [Loop]) -> Bool {
  chosen = decoy else return every found in its_loops { not found.is_decoy(posts, answer) }
  its_loops.has(chosen) and chosen.is_decoy(posts, answer) and every found in its_loops {
    if found.is_decoy(posts, answer) { chosen.ring.size <= found.ring.size }
  }
}

// Laying a hose takes longer than scattering posts, so each hose gets many tries.
const scatters_per_hose = 200

// The same level and number always give the same puzzle.
pub fn make(level: Level, number: Number) -> Puzzle {
  claim result.level == level and result.number == number

  var rng = random.stream(number, Int(level))
  loop {
    slack = hose.lay(edit rng, level.hose_mm * mm)
    its_loops = loops.loops(slack)
    if its_loops.size < level.least_loops { continue }

    // Posts seldom fall into a decoy by chance, so a hard puzzle starts with one that has.
    spots = scatter.open_spots(edit rng, slack)
    first_spots = spots.filter(spot => level is not :hard or is_lure(spot, slack, its_loops))
    for _ in 0..scatters_per_hose {
      first = rng.choice(first_spots) else break
      posts = scatter.pick_posts(edit rng, first, spots, level.post_count) else continue
      if accept(level, number, Layout { posts, hose: copy slack }, its_loops) is some(puzzle) {
        return puzzle
      }
    }
  }
}

// Whether a lone post at this spot would be inside a loop, and yet not wound by the hose.
fn is_lure(spot: Point, slack: [Point], its_loops: [Loop]) -> Bool {
  its_loops.any(found => found.surrounds(spot))
    and passes.cancel(passes.record([spot], slack)).size == 1
}

fn accept(level: Level, number: Number, take layout: Layout, its_loops: [Loop]) -> Puzzle? {
  proved require its_loops == loops.loops(layout.hose)
  proved require layout.posts.size == level.post_count, its_loops.size >= level.least_loops

  // A loop with no post in it is plainly harmless, so more than one makes a dull puzzle.
  if empty_loop_count(its_loops, layout.posts) > 1 { return none }

  pulled = try tight.tighten(layout)
  answer = pulled.answer()
  if not (level.least_bends <= answer.size <= level.most_bends) { return none }

  // A hose that came back to a post would hide itself in the key.
  if Set.of(answer).size < answer.size { return none }
  if tease_count(layout, answer) < level.least_teases { return none }

  decoys = its_loops.filter(found => found.catches_nothing(layout.posts, answer))
  decoy = copy decoys.min_by(found => found.ring.size)
  if level is :hard and decoy is none { return none }
  Puzzle { level, number, layout, tight: pulled, decoy }
}

fn empty_loop_count(its_loops: [Loop], posts: [Point]) -> Int {
  claim result == its_loops.count(found => found.holds_none(posts))

  its_loops.count(found => not posts.any(post => found.surrounds(post)))
}

fn tease_count(layout: Layout, answer: [Size]) -> Int {
  claim result == range_list(0, layout.posts.size).count(post => is_tease(post, layout, answer))

  made = passes.record(layout.posts, layout.hose)
  var count = 0
  for post in 0..layout.posts.size {
    is_passed_above = made.any(pass => pass.post == post and pass.side is :above)
    is_passed_below = made.any(pass => pass.post == post and pass.side is :below)
    if is_passed_above and is_passed_below and not answer.has(post) { count += 1 }
  }

  count
}

// Posts are lettered from west to east.
pub fn letter(post: Size) -> Str { "ABCDEFGHIJKLMNOPQRSTUVWXYZ"[post..post + 1] }

// Lists posts as the book prints them, such as "C, A, E".
pub fn letters(posts: [Size]) -> Text { posts.map(post => letter(post)).join(", ") }

// Such as "easy-007".
pub fn Puzzle.name(self) -> Text { "{@level.name}-{@number.zero_pad(3)}" }

pub fn Puzzle.answer_text(self) -> Text { letters(@tight.answer()) }

// The posts inside the loop that catches nothing.
pub fn Puzzle.decoy_posts(self) -> List<Size> {
  claim every post, at in @layout.posts {
    result.has(post) == (@decoy is some(found) and found.holds(at))
  }

  var inside = List<Size>()
  for post, at in @layout.posts {
    if @decoy is some(found) and found.surrounds(at) { inside.push(post) }
  }

  inside
}
