test "a bend's number is nearest to its own post, and covers nothing" {
  made = puzzle.make(:medium, each(1..=8))
  places = badge_places(made)
  for i, at in places {
    expect made.layout.posts.find_min_by(post => post.distance_to(at)) == made.tight.answer()[i]
    expect room_at(at, made, places[..i]) > F64(badge_radius)
  }
}
