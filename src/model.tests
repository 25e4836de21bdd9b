// Slow, plain measurements of a line, to compare the program's with. They share no code with it.
// Positions are in centimetres.
import ./geometry { Point }

pub fn gap(a: Point, b: Point) -> F64 { F64(b.x - a.x).hypot(F64(b.y - a.y)) }

pub fn metres(points: [Point]) -> F64 {
  List.filled_by(points.size - 1, i => gap(points[i], points[i + 1])).sum() / 100.0
}

// The change of bearing at each bend, in degrees.
pub fn angles(points: [Point]) -> List<F64> {
  List.filled_by(points.size - 2, i => {
    change = (bearing(points[i], points[i + 1]) - bearing(points[i + 1], points[i + 2])).abs()
    min(change, 360.0 - change)
  })
}

fn bearing(from: Point, to: Point) -> F64 {
  F64(to.y - from.y).atan2(F64(to.x - from.x)).to_degrees()
}

// How far (x, y) is from the line: from one of its points, or straight across from one of its legs.
pub fn distance_to(points: [Point], x: F64, y: F64) -> F64 {
  var least = F64.infinity()
  for i, a in points {
    (east, north) = (x - F64(a.x), y - F64(a.y))
    least = min(least, (east * east + north * north).sqrt())
    b = points.get(i + 1) else break
    (dx, dy) = (F64(b.x - a.x), F64(b.y - a.y))
    if 0.0 < east * dx + north * dy < dx * dx + dy * dy {
      least = min(least, (east * dy - north * dx).abs() / (dx * dx + dy * dy).sqrt())
    }
  }

  least
}

// The least distance between two legs that share no bend. Unless they cross, it's at a leg's end.
pub fn nearest_approach(points: [Point]) -> F64 {
  var least = F64.infinity()
  for i in 3..points.size {
    for j in 1..i - 1 {
      (one, other) = (points[j - 1..j + 1], points[i - 1..i + 1])
      if straddles(one, other) and straddles(other, one) { return 0.0 }
      for end in one {
        least = min(least, distance_to(other, F64(end.x), F64(end.y)))
      }

      for end in other { least = min(least, distance_to(one, F64(end.x), F64(end.y))) }
    }
  }

  least
}

// Whether the ends of `leg` are on opposite sides of the straight line through `other`.
fn straddles(leg: [Point], other: [Point]) -> Bool {
  (a, b) = (other[0], other[1])
  sides = leg.map(end => ((b.x - a.x) * (end.y - a.y) - (b.y - a.y) * (end.x - a.x)).sign())
  sides[0] * sides[1] < 0
}

// The percentage of the line that's at least `separation` from the other, in steps of about 2 cm.
pub fn percent_apart(points: [Point], other: [Point], separation: Int) -> F64 {
  var apart = 0.0, total = 0.0
  for i in 1..points.size {
    (a, b) = (points[i - 1], points[i])
    steps = gap(a, b).to_int_clamped() / 2 + 1
    step_length = gap(a, b) / F64(steps)
    for step in 0..steps {
      share = (F64(step) + 0.5) / F64(steps)
      (x, y) = (F64(a.x) + share * F64(b.x - a.x), F64(a.y) + share * F64(b.y - a.y))
      total += step_length
      if distance_to(other, x, y) >= F64(separation) { apart += step_length }
    }
  }

  100.0 * apart / total
}

// How many square metres of a square are under the strip. A square that the strip's edge may cross
// is quartered, until it's so small that the edge is nearly straight.
pub fn area_under(points: [Point], width: Int, west: F64, south: F64, side: F64) -> F64 {
  half = side / 2.0
  depth = F64(width) / 2.0 - distance_to(points, west + half, south + half)
  if depth.abs() > 0.71 * side or side < min(20.0, F64(width) / 8.0) {
    return (0.5 + depth / side).clamp(0.0, 1.0) * side * side / 10_000.0
  }

  [(0.0, 0.0), (half, 0.0), (0.0, half), (half, half)].sum(
    ((east, north)) => area_under(points, width, west + east, south + north, half)
  )
}
