// Whether two legs of a line keep clear of each other.
part of geometry

// The points that are `first / scale` of the way down one leg, and `second / scale` down another.
spec data Stations { scale: Int, first: Int, second: Int }

// Every point of the leg from a to b is at least `clearance` from every point of the leg from c
// to d. Even with no clearance, the legs have no point in common.
pub spec fn stay_apart(a: Point, b: Point, c: Point, d: Point, clearance: Int) -> Bool {
  opaque
  every stations: Stations { stations.are_apart(a, b, c, d, clearance) }
}

spec fn Stations.are_apart(self, a: Point, b: Point, c: Point, d: Point, clearance: Int) -> Bool {
  if not (@scale > 0 and 0 <= @first <= @scale and 0 <= @second <= @scale) { return true }
  east = c.x * (@scale - @second) + d.x * @second - (a.x * (@scale - @first) + b.x * @first)
  north = c.y * (@scale - @second) + d.y * @second - (a.y * (@scale - @first) + b.y * @first)
  (east != 0 or north != 0)
    and east * east + north * north >= (clearance * @scale) * (clearance * @scale)
}

// Whether the leg from a to b keeps clear of the leg from c to d.
//
// As in `Leg.touches`, the direction that separates them best joins their nearest points. So it
// joins two of their ends, or is square to one of the legs.
pub fn are_apart(a: Point, b: Point, c: Point, d: Point, clearance: Distance) -> Bool {
  claim if result { stay_apart(a, b, c, d, clearance) }

  is_beyond(a, b, c, d, clearance, c.x - b.x, c.y - b.y)
    or is_beyond(a, b, c, d, clearance, c.x - a.x, c.y - a.y)
    or is_beyond(a, b, c, d, clearance, d.x - b.x, d.y - b.y)
    or is_beyond(a, b, c, d, clearance, d.x - a.x, d.y - a.y)
    or is_beyond(a, b, c, d, clearance, b.y - a.y, a.x - b.x)
    or is_beyond(a, b, c, d, clearance, a.y - b.y, b.x - a.x)
    or is_beyond(a, b, c, d, clearance, d.y - c.y, c.x - d.x)
    or is_beyond(a, b, c, d, clearance, c.y - d.y, d.x - c.x)
}

// Whether the whole second leg is at least `clearance` past the first, in the direction (dx, dy).
fn is_beyond(
  a: Point,
  b: Point,
  c: Point,
  d: Point,
  clearance: Distance,
  dx: Offset,
  dy: Offset,
) -> Bool {
  claim if result { stay_apart(a, b, c, d, clearance) }

  first_end = max(dx * a.x + dy * a.y, dx * b.x + dy * b.y)
  second_start = min(dx * c.x + dy * c.y, dx * d.x + dy * d.y)
  gap = second_start - first_end
  if gap <= 0 or i128(gap) * i128(gap) < i128(clearance * clearance) * i128(dx * dx + dy * dy) {
    return false
  }

  prove every stations: Stations { stations.are_apart(a, b, c, d, clearance) } by {
    gap_keeps_apart(a, b, c, d, clearance, dx, dy, first_end, gap, stations)
  }

  true
}

proof fn gap_keeps_apart(
  a: Point,
  b: Point,
  c: Point,
  d: Point,
  clearance: Int,
  dx: Int,
  dy: Int,
  edge: Int,
  gap: Int,
  stations: Stations,
) {
  require dx * a.x + dy * a.y <= edge, dx * b.x + dy * b.y <= edge
  require dx * c.x + dy * c.y >= edge + gap, dx * d.x + dy * d.y >= edge + gap
  require gap > 0, gap * gap >= clearance * clearance * (dx * dx + dy * dy)
  claim stations.are_apart(a, b, c, d, clearance)

  Stations { scale, first, second } = stations
  if scale > 0 and 0 <= first <= scale and 0 <= second <= scale {
    east = c.x * (scale - second) + d.x * second - (a.x * (scale - first) + b.x * first)
    north = c.y * (scale - second) + d.y * second - (a.y * (scale - first) + b.y * first)

    // Along the direction, the two points are at least the gap apart.
    prove dx * east + dy * north >= gap * scale
    length_is_at_least_its_shadow(dx, dy, east, north, gap * scale, 2 * clearance * scale)
  }
}
