test "each level has its own room, and past it only a puzzle's traits are kept" {
  var spares = Spares(room: 1)
  made = [puzzle.make(:easy, 1), puzzle.make(:easy, 2), puzzle.make(:medium, 1)]
  for spare in made { spares.add(spare) }

  expect spares.whole.keys() == [(:easy, 1), (:medium, 1)]
  for spare in made {
    expect spares.traits_at(spare.level, spare.number) == traits_of(spare)
  }

  expect spares.traits_at(:medium, 2) is none
}
