// What the user asks of a line, and what they pay for its parts.
import ./geometry { Distance, Point, Width, bend_angle, squared_length, stay_apart, turn_degrees }

pub type Degrees = F64 where 0.0 <= it < 180.0, "must be at least 0 and less than 180"

// The bound only keeps sums from overflowing.
pub type Price = F64 where 0.0 <= it <= 1e9, "must be from 0 to 1,000,000,000"

pub data Prices { per_metre: Price, per_bend: Price, per_degree: Price }

// Without `min_span`, two bends a centimetre apart could stand in for one that's too sharp.
pub data Terms {
  start: Point,
  end: Point,
  width: Width,
  max_bend: Degrees,
  min_span: Distance,
  prices: Prices,
}

pub fn Terms.allows_turn(self, before: Point, at: Point, after: Point) -> Bool {
  turn_degrees(before, at, after) <= @max_bend
}

pub fn Terms.allows_span(self, bend: Point, next_bend: Point) -> Bool {
  bend.squared_distance(next_bend) >= @min_span * @min_span
}

// Whether a leg keeps clear of each leg through the `others`, which share no bend with it.
pub fn Terms.allows_leg(self, others: [Point], from: Point, to: Point) -> Bool {
  every i in 1..others.size { @allows_pair(others[i - 1], others[i], from, to) }
}

// Whether the leg from a to b keeps clear of the leg from c to d.
pub fn Terms.allows_pair(self, a: Point, b: Point, c: Point, d: Point) -> Bool {
  geometry.are_apart(a, b, c, d, min(@width, @min_span))
}

// A loop would be a way round the limit on bends.
pub fn Terms.allows_legs(self, points: [Point]) -> Bool {
  claim if result { @is_clear_of_itself(points) }
  claim result == every i in 1..points.size {
    every j in i + 2..points.size {
      @allows_pair(points[i - 1], points[i], points[j - 1], points[j])
    }
  }

  every i in 3..points.size { @allows_leg(points[..i - 1], points[i - 1], points[i]) }
}

// Legs that share no bend never meet, and are the width apart, or the least span if that's less.
pub spec fn Terms.is_clear_of_itself(self, points: [Point]) -> Bool {
  every i in 3..points.size {
    every j in 1..i - 1 {
      stay_apart(points[j - 1], points[j], points[i - 1], points[i], min(@width, @min_span))
    }
  }
}

pub spec fn Terms.has_ends_of(self, points: [Point]) -> Bool {
  points.first() == @start and points.last() == @end
}

// The line joins the two ends, no bend is over the limit, and no two in a row are too close.
pub spec fn Terms.is_good_shape(self, points: [Point]) -> Bool {
  points.size >= 2
    and points[0] == @start
    and points[points.size - 1] == @end
    and every i in 1..points.size { points[i - 1] != points[i] }
    and every i in 2..points.size {
      bend_angle(points[i - 2], points[i - 1], points[i]) <= @max_bend
    }
    and every i in 3..points.size {
      squared_length(points[i - 2], points[i - 1]) >= @min_span * @min_span
    }
}

// Whether a line through these points is allowed, apart from any loop and the ground that it's on.
pub fn Terms.allows_shape(self, points: [Point]) -> Bool {
  claim result == @is_good_shape(points)

  if points.size < 2 or points[0] != @start or points[points.size - 1] != @end { return false }
  for i in 1..points.size {
    invariant every j in 1..i { points[j - 1] != points[j] }

    if points[i - 1] == points[i] { return false }
  }

  for i in 2..points.size {
    invariant every j in 2..i {
      bend_angle(points[j - 2], points[j - 1], points[j]) <= @max_bend
    }

    if not @allows_turn(points[i - 2], points[i - 1], points[i]) { return false }
  }

  for i in 3..points.size {
    if not @allows_span(points[i - 2], points[i - 1]) { return false }
  }

  true
}
