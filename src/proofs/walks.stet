// Why a hose's passes join up, from one strip to the next, both before and after cancelling.
part of passes

pub proof fn windings_are_a_walk(posts: [Point], hose: [Point]) {
  require are_in_order(posts), hose.size > 0
  claim is_walk(
    cancelled(recorded(posts, hose)),
    strip_of(posts, hose[0]),
    strip_of(posts, hose[hose.size - 1]),
  )

  record_is_a_walk(posts, hose)
  cancelling_keeps_a_walk(
    recorded(posts, hose),
    strip_of(posts, hose[0]),
    strip_of(posts, hose[hose.size - 1]),
  )
}

proof fn record_is_a_walk(posts: [Point], hose: [Point]) {
  require are_in_order(posts), hose.size > 0
  claim is_walk(
    recorded(posts, hose),
    strip_of(posts, hose[0]),
    strip_of(posts, hose[hose.size - 1]),
  )

  if hose.size > 1 {
    (from, to) = (hose[hose.size - 2], hose[hose.size - 1])
    record_is_a_walk(posts, hose[..hose.size - 1])
    lists_each_post(posts, from, to, strip_of(posts, from), strip_of(posts, to))
  }
}

proof fn cancelling_keeps_a_walk(passes: [Pass], start: Int, end: Int) {
  require is_walk(passes, start, end)
  claim is_walk(cancelled(passes), start, end)

  if passes.last() is some(pass) {
    cancelling_keeps_a_walk(passes[..passes.size - 1], start, pass.leaves())
  }
}
