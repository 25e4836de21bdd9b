// Measurements of a centre line, which is a list of points. Distances are in centimetres.
import ./geometry { Point, bend_angle, squared_length, turn_degrees }

// The legs' lengths by Pythagoras, added up from the start.
pub spec fn sum_of_legs(points: [Point]) -> F64 {
  if points.size < 2 { return 0.0 }
  last = points.size - 1
  sum_of_legs(points[..last]) + F64(squared_length(points[last - 1], points[last])).sqrt()
}

pub fn length(points: [Point]) -> F64 {
  claim identical(result, sum_of_legs(points))

  var total = 0.0
  for i in 1..points.size {
    invariant if i <= points.size { identical(total, sum_of_legs(points[..i])) }

    total += points[i - 1].distance(points[i])
  }

  total
}

// The angle of each bend, in degrees.
pub fn turns(points: [Point]) -> List<F64> {
  claim result.size == points.size - 2
  claim every i in 0..result.size {
    identical(result[i], bend_angle(points[i], points[i + 1], points[i + 2]))
  }

  List.filled_by(points.size - 2, i => turn_degrees(points[i], points[i + 1], points[i + 2]))
}

// Whether the two lines join the same ends, either way round.
pub fn have_same_ends(a: [Point], b: [Point]) -> Bool {
  ends = (a.first(), a.last())
  ends == (b.first(), b.last()) or ends == (b.last(), b.first())
}

// No point repeats the one before, and the line doesn't run straight on through any.
pub spec fn has_no_idle_points(points: [Point]) -> Bool {
  every i in 1..points.size { points[i - 1] != points[i] } and every i in 2..points.size {
    not runs_straight_on(points[i - 2], points[i - 1], points[i])
  }
}

// The same line, given by just its ends and the points where it turns.
pub fn simplified(points: [Point]) -> List<Point> {
  claim has_no_idle_points(result)
  claim if has_no_idle_points(points) { result == points }
  claim every point in result { points.has(point) }

  var kept = List<Point>()
  for point in points {
    while kept.size >= 2 and runs_straight_on(kept[kept.size - 2], kept[kept.size - 1], point) {
      kept.truncate(kept.size - 1)
    }

    if kept.last() != point { kept.push(point) }
  }

  kept
}

// A line that turns right back stays in line too, but that's a bend.
fn runs_straight_on(before: Point, at: Point, after: Point) -> Bool {
  (at.x - before.x) * (after.y - at.y) == (at.y - before.y) * (after.x - at.x)
    and (at.x - before.x) * (after.x - at.x) + (at.y - before.y) * (after.y - at.y) > 0
}

// The position that's `share` of the way from one point to another.
pub fn between(from: Point, to: Point, share: F64) -> (F64, F64) {
  (F64(from.x) + share * F64(to.x - from.x), F64(from.y) + share * F64(to.y - from.y))
}

// How far (x, y) is from the nearest part of the line.
pub fn distance_from(points: [Point], x: F64, y: F64) -> F64 {
  var least = F64.infinity()
  for i in 1..points.size {
    (from, to) = (points[i - 1], points[i])
    along = (x - F64(from.x)) * F64(to.x - from.x) + (y - F64(from.y)) * F64(to.y - from.y)
    (near_x, near_y) = between(from, to, (along / F64(from.squared_distance(to))).clamp(0.0, 1.0))
    least = min(least, (x - near_x) * (x - near_x) + (y - near_y) * (y - near_y))
  }

  least.sqrt()
}
