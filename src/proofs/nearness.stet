// Why it's enough to measure to one point of a segment: an end, or the foot of the perpendicular.
part of plane

spec fn dot_at(origin: Point, a: Point, b: Point) -> Int {
  (a.x - origin.x) * (b.x - origin.x) + (a.y - origin.y) * (b.y - origin.y)
}

proof fn the_nearest_point_decides(point: Point, from: Point, to: Point, distance: Int) {
  spec least = distance * distance
  spec area = twice_area(from, to, point)
  spec is_clear = if dot_at(from, point, to) <= 0 {
    dot_at(point, from, from) >= least
  } else if dot_at(to, point, from) <= 0 {
    dot_at(point, to, to) >= least
  } else {
    area * area >= least * dot_at(from, to, to)
  }

  claim point.keeps_clear_of(from, to, distance) == is_clear

  spec start = dot_at(point, from, from)
  spec along = dot_at(from, point, to)
  spec length = dot_at(from, to, to)
  prove area * area == start * length - along * along
  prove dot_at(to, point, from) == length - along
  prove dot_at(point, to, to) == start - 2 * along + length
  prove every share: Share {
    point.is_near(from, to, share, distance) == dips_below(start - least, along, length, share)
  }

  if is_clear {
    prove every share: Share { not dips_below(start - least, along, length, share) } by {
      never_dips(start - least, along, length, share)
    }
  } else {
    spec nearest = if along <= 0 {
      Share { part: 0, whole: 1 }
    } else if along >= length {
      Share { part: 1, whole: 1 }
    } else {
      Share { part: along, whole: length }
    }

    prove dips_below(start - least, along, length, nearest)
  }
}

// The squared distance, less its limit, is a parabola in the share.
spec fn dips_below(room: Int, along: Int, length: Int, share: Share) -> Bool {
  (part, whole) = (share.part, share.whole)
  0 <= part <= whole and room * whole * whole - 2 * along * part * whole + length * part * part < 0
}

proof fn never_dips(room: Int, along: Int, length: Int, share: Share) {
  require length >= 0
  require if along <= 0 {
    room >= 0
  } else if along >= length {
    room - 2 * along + length >= 0
  } else {
    room * length >= along * along
  }

  claim not dips_below(room, along, length, share)

  (part, whole) = (share.part, share.whole)
  spec value = room * whole * whole - 2 * along * part * whole + length * part * part
  if 0 <= part <= whole and 0 < along < length {
    // Completing the square leaves two terms, and neither is negative. They are
    // (length * part - along * whole)² and (room * length - along²) * whole².
    prove value * length >= 0
  }
}
