test "each level has its own room, and past it only a puzzle's traits are kept" {
  var spares = Spares(room: 1)
  made = [puzzle.make(:easy, 1), puzzle.make(:easy, 2), puzzle.make(:medium, 1)]
  for spare in made {
    expect spares.offer(spare.level, spare.number, _ => false) is none
  }

  expect spares.whole.map((level, kept) => (level, kept.keys())) == [(:easy, [1]), (:medium, [1])]
  for spare in made {
    expect spares.traits.get((spare.level, spare.number)) == traits_of(spare)
  }

  expect spares.traits.get((:medium, 2)) is none
}

test "a spare is judged by its own traits, and comes back whether or not it was kept whole" {
  var spares = Spares(room: each(0, 1))
  made = puzzle.make(:easy, 1)
  expect spares.offer(:easy, 1, _ => false) is none
  expect spares.offer(:easy, 1, traits => traits != traits_of(made)) is none
  expect spares.offer(:easy, 1, traits => traits == traits_of(made))?.layout == made.layout
}
