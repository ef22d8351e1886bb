import ./loops

fn sample(seed: Int) -> List<Point> {
  var rng = random.new(seed)
  lay(edit rng, (400 + 100 * (seed % 5)) * mm)
}

fn heading_at(hose: [Point], i: Int) -> Vec2<F64> {
  (hose[i + 1].vector() - hose[i].vector()).normalize_or_zero()
}

test "a hose runs smoothly from one side of the lawn to the other" {
  hose = sample(each(0..20))
  (tap, nozzle) = (hose[0], hose[hose.size - 1])
  expect tap.x < 10 * mm and nozzle.x > 170 * mm
  expect hose.size >= 400
  expect hose.all(at => tap.x <= at.x <= nozzle.x and 4 * mm < at.y < 126 * mm)
  for i in 1..hose.size - 1 {
    expect heading_at(hose, i - 1).dot(heading_at(hose, i)) > 7.0.to_radians().cos()
  }
}

test "strands only come near to cross, steeply and two at a time" {
  hose = sample(each(0..20))
  crossings = loops.crossings(hose)
  for crossing in crossings {
    sine = heading_at(hose, crossing.earlier).cross(heading_at(hose, crossing.later))
    expect sine.abs() > 40.0.to_radians().sin()
    place = crossing.place(hose)
    expect crossings.count(other => other.place(hose).distance_to(place) < 6.0 * F64(mm)) == 1
  }

  places = crossings.map(crossing => crossing.place(hose))
  for later in 20..hose.size {
    for earlier in 0..later - 20 {
      if hose[earlier].distance_to(hose[later]) < 5.0 * F64(mm) {
        expect places.any(place => place.distance_to(hose[later]) < 9.0 * F64(mm))
      }
    }
  }
}
