// Records how a hose passes the posts, and cancels the passes that undo each other.
//
// Picture a line drawn up and down the page through each post. The hose passes the post whenever
// it crosses that line, either above the post or below it. Two hoses with the same ends can be
// slid onto each other, with no jump over a post, just when they have the same passes left after
// cancelling.
import ./plane { Point, rightness }

pub type Side = above | below
pub type Heading = east | west

// `post` is a position in the list of posts.
pub data Pass { post: Size, side: Side, heading: Heading }

// Whether the posts are listed from west to east, with no two on one line.
pub fn run_eastward(posts: [Point]) -> Bool {
  every i in 1..posts.size { posts[i - 1].x < posts[i].x }
}

// Lists the passes in the order that the hose makes them. A point on a post's line counts as east
// of it, so a hose that stops on the line still crosses it only once.
pub fn record(posts: [Point], hose: [Point]) -> List<Pass> {
  require run_eastward(posts)

  var passes = List<Pass>()
  for i in 1..hose.size {
    from = hose[i - 1]
    to = hose[i]
    for post, at in posts {
      if from.x < at.x <= to.x {
        passes.push(Pass { post, side: side_of(at, from, to), heading: :east })
      }
    }

    for post, at in reverse posts {
      if to.x < at.x <= from.x {
        passes.push(Pass { post, side: side_of(at, to, from), heading: :west })
      }
    }
  }

  passes
}

fn side_of(post: Point, west: Point, east: Point) -> Side {
  if rightness(west, east, post) > 0 { :above } else { :below }
}

// Whether this pass goes back the way that `earlier` came.
fn Pass.undoes(self, earlier: Pass) -> Bool {
  @post == earlier.post and @side == earlier.side and @heading != earlier.heading
}

// Removes each pass that is undone by the next, until there are no more.
pub fn cancel(passes: [Pass]) -> List<Pass> {
  claim result == cancelled(passes)

  var kept = List<Pass>()
  for pass in passes {
    if kept.last() is some(last) and pass.undoes(last) { _ = kept.pop() } else { kept.push(pass) }
  }

  kept
}

// The two lemmas below leave only one function that this could be.
pub spec fn cancelled(passes: [Pass]) -> [Pass] {
  claim has_no_detour(result)

  pass = passes.last() else return []
  kept = cancelled(passes[..passes.size - 1])
  if kept.last() is some(last) and is_detour(last, pass) {
    kept[..kept.size - 1]
  } else {
    kept + [pass]
  }
}

// Going out past a post, and straight back on the same side of it.
pub spec fn is_detour(out: Pass, back: Pass) -> Bool {
  out.post == back.post and out.side == back.side and out.heading != back.heading
}

pub spec fn has_no_detour(passes: [Pass]) -> Bool {
  every i in 1..passes.size { not is_detour(passes[i - 1], passes[i]) }
}

// Nothing but a detour is ever cancelled.
pub proof fn real_windings_are_kept(passes: [Pass]) {
  require has_no_detour(passes)
  claim cancelled(passes) == passes

  if passes.size > 0 { real_windings_are_kept(passes[..passes.size - 1]) }
}

// A detour makes no difference, wherever it is, and so neither do detours inside detours.
pub proof fn detours_are_ignored(before: [Pass], out: Pass, back: Pass, after: [Pass]) {
  require is_detour(out, back)
  claim cancelled(before + [out, back] + after) == cancelled(before + after)

  if after.size > 0 {
    detours_are_ignored(before, out, back, after[..after.size - 1])
  }
}
