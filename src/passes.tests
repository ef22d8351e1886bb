import ./helpers { points }

// Writes "0^>" for a pass of post 0, above it and heading east, and "1v<" for the opposite.
fn spelled(passes: [Pass]) -> Text {
  words = passes.map(pass => {
    side = if pass.side is :above { "^" } else { "v" }
    heading = if pass.heading is :east { ">" } else { "<" }
    "{pass.post}{side}{heading}"
  })

  words.join(" ")
}

fn passes_of(hose: [(Int, Int)]) -> List<Pass> {
  record(points([(10, 10), (20, 10)]), points(hose))
}

test "one straight run passes the posts in the order that it meets them" {
  expect spelled(passes_of([(0, 0), (30, 20)])) == "0^> 1v>"
  expect spelled(passes_of([(30, 20), (0, 0)])) == "1v< 0^<"
}

test "a hose that stops on a post's line, or runs along it, passes once" {
  expect spelled(passes_of([(0, 0), (10, 0), (10, 5), (15, 5)])) == "0^>"
  expect spelled(passes_of([(15, 5), (10, 5), (10, 0), (0, 0)])) == "0^<"
}

test "a full turn around a post isn't cancelled" {
  passes = passes_of([(0, 0), (15, 0), (15, 20), (5, 20), (5, 5), (30, 5)])
  expect spelled(cancel(passes)) == "0^> 0v< 0^> 1^>"
}

test "a winding that is unwound again is cancelled" {
  passes = passes_of([(0, 0), (25, 0), (25, 20), (5, 20), (5, 22), (27, 22), (27, -2), (30, 0)])
  expect spelled(passes) == "0^> 1^> 1v< 0v< 0v> 1v>"
  expect spelled(cancel(passes)) == "0^> 1^>"
}

test "opposite windings stay if another post is wound in between" {
  around_first = [(15, 0), (15, 20), (5, 20), (5, 0)]
  around_second = [(25, 0), (25, 20), (15, 20), (15, 0), (5, 0)]
  back_around_first = [(5, 20), (15, 20), (15, 0), (30, 0)]
  passes = passes_of([(0, 0)] + around_first + around_second + back_around_first)
  expect spelled(cancel(passes)) == "0^> 0v< 0^> 1^> 1v< 0^< 0v> 1^>"
}
