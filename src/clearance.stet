// Whether two legs of a line keep clear of each other.
part of geometry

// The points that are `first / scale` of the way down one leg, and `second / scale` down another.
spec data Stations { scale: Int, first: Int, second: Int }

// Every point of the leg from a to b is at least `clearance` from every point of the leg from c
// to d. Even with no clearance, the legs have no point in common.
pub spec fn stay_apart(a: Point, b: Point, c: Point, d: Point, clearance: Int) -> Bool {
  opaque
  every stations: Stations { stations.are_apart(a, b, c, d, clearance) }
}

spec fn Stations.are_apart(self, a: Point, b: Point, c: Point, d: Point, clearance: Int) -> Bool {
  if not (@scale > 0 and 0 <= @first <= @scale and 0 <= @second <= @scale) { return true }
  east = c.x * (@scale - @second) + d.x * @second - (a.x * (@scale - @first) + b.x * @first)
  north = c.y * (@scale - @second) + d.y * @second - (a.y * (@scale - @first) + b.y * @first)
  (east != 0 or north != 0)
    and east * east + north * north >= (clearance * @scale) * (clearance * @scale)
}
