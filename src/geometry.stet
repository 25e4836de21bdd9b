// Exact plane geometry, in whole centimetres east and north of the site's south-west corner.
part clearance, contact

// 1,000 km. The tests below stay within an i128 for sites up to this size.
pub const max_extent = 100_000_000

pub type Distance = Int where 0 <= it <= max_extent
pub type Width = Int where 1 <= it <= max_extent

pub data Point { x: Distance, y: Distance }
pub data Rect { west: Distance, south: Distance, east: Distance, north: Distance }

// A straight run of the line. Its strip is all the ground nearer to it than half of `width`, so the
// strip has round ends, and the strips of two legs leave no gap at a bend.
pub data Leg { from: Point, to: Point, width: Width }

// The difference between two coordinates.
type Offset = Int where -max_extent <= it <= max_extent

pub fn Point.squared_distance(self, other: Point) -> Int {
  (other.x - @x) * (other.x - @x) + (other.y - @y) * (other.y - @y)
}

pub fn Point.distance(self, other: Point) -> F64 { F64(@squared_distance(other)).sqrt() }

// The change of direction at `at`, from 0 for straight on to 180 for turning back. The products are
// exact, so a turn of just 45, 90 or 135 degrees gives just that number.
pub fn turn_degrees(before: Point, at: Point, after: Point) -> F64 {
  claim identical(result, bend_angle(before, at, after))
  tested claim is_angle_of_bend(result, before, at, after)

  cross = (at.x - before.x) * (after.y - at.y) - (at.y - before.y) * (after.x - at.x)
  dot = (at.x - before.x) * (after.x - at.x) + (at.y - before.y) * (after.y - at.y)
  F64(cross.abs()).atan2(F64(dot)).to_degrees()
}

pub spec fn squared_length(a: Point, b: Point) -> Int {
  (a.x - b.x) * (a.x - b.x) + (a.y - b.y) * (a.y - b.y)
}

// The angle of a bend, from the triangle that its three points make. Times the lengths of the two
// legs, its sine is twice the area, by the shoelace formula, and its cosine follows from the sides,
// by the law of cosines.
pub spec fn bend_angle(a: Point, b: Point, c: Point) -> F64 {
  sine = (a.x * (b.y - c.y) + b.x * (c.y - a.y) + c.x * (a.y - b.y)).abs()
  cosine = (squared_length(a, c) - squared_length(a, b) - squared_length(b, c)) / 2
  F64(sine).atan2(F64(cosine)).to_degrees()
}

// Turning the first leg's heading by `degrees`, to the left or the right, gives the second's.
spec fn is_angle_of_bend(degrees: F64, a: Point, b: Point, c: Point) -> Bool {
  if a == b or b == c { return true }
  (x, y) = (F64(b.x - a.x) / a.distance(b), F64(b.y - a.y) / a.distance(b))
  0.0 <= degrees <= 180.0 and any turn in [degrees.to_radians(), -degrees.to_radians()] {
    (x * turn.cos() - y * turn.sin()).is_near(F64(c.x - b.x) / b.distance(c), 1e-12)
      and (x * turn.sin() + y * turn.cos()).is_near(F64(c.y - b.y) / b.distance(c), 1e-12)
  }
}

pub fn Leg.length(self) -> F64 { @from.distance(@to) }

// Whether the leg's strip covers any of the rectangle. Meeting it along an edge doesn't count.
//
// Two convex shapes are apart just when some direction separates them. The best direction joins
// their nearest points, so it leads from an end of the leg or is square to the leg.
//
// It's asked of every cell near each route, for each leg, and a call would take half as long again.
pub inline fn Leg.touches(self, rect: Rect) -> Bool {
  not (@is_apart_along(rect, @to.y - @from.y, @from.x - @to.x)
    or @is_apart_along(rect, @from.y - @to.y, @to.x - @from.x)
    or @is_apart_from_end(rect, @from)
    or @is_apart_from_end(rect, @to))
}

fn Leg.is_apart_from_end(self, rect: Rect, end: Point) -> Bool {
  nearest_x = min(max(end.x, rect.west), rect.east)
  nearest_y = min(max(end.y, rect.south), rect.north)
  @is_apart_along(rect, nearest_x - end.x, nearest_y - end.y)
}

// Whether the whole rectangle is at least half the width beyond the leg, in the direction (dx, dy).
fn Leg.is_apart_along(self, rect: Rect, dx: Offset, dy: Offset) -> Bool {
  leg_end = max(dx * @from.x + dy * @from.y, dx * @to.x + dy * @to.y)
  rect_start = min(dx * rect.west, dx * rect.east) + min(dy * rect.south, dy * rect.north)
  gap = rect_start - leg_end
  gap > 0 and 4 * i128(gap) * i128(gap) >= i128(@width * @width) * i128(dx * dx + dy * dy)
}

// The point that is `along / scale` of the way down the leg, and (x / scale, y / scale), are at
// least half the width apart. Any pair of points with fractional coordinates can be put this way.
pub spec fn is_half_width_away(leg: Leg, scale: Int, along: Int, x: Int, y: Int) -> Bool {
  east = x - (leg.from.x * (scale - along) + leg.to.x * along)
  north = y - (leg.from.y * (scale - along) + leg.to.y * along)
  4 * (east * east + north * north) >= (leg.width * scale) * (leg.width * scale)
}

pub spec fn is_in_rect(rect: Rect, scale: Int, x: Int, y: Int) -> Bool {
  rect.west * scale <= x <= rect.east * scale and rect.south * scale <= y <= rect.north * scale
}

// If a leg is said not to touch a rectangle, then no point of the rectangle is within half the
// width of any point of the leg.
pub proof fn untouched_is_clear(leg: Leg, rect: Rect, scale: Int, along: Int, x: Int, y: Int) {
  require scale > 0, 0 <= along <= scale, is_in_rect(rect, scale, x, y)
  claim if not leg.touches(rect) { is_half_width_away(leg, scale, along, x, y) }

  apart_is_clear(leg, rect, leg.to.y - leg.from.y, leg.from.x - leg.to.x, scale, along, x, y)
  apart_is_clear(leg, rect, leg.from.y - leg.to.y, leg.to.x - leg.from.x, scale, along, x, y)
  apart_from_end_is_clear(leg, rect, leg.from, scale, along, x, y)
  apart_from_end_is_clear(leg, rect, leg.to, scale, along, x, y)
}

proof fn apart_from_end_is_clear(
  leg: Leg,
  rect: Rect,
  end: Point,
  scale: Int,
  along: Int,
  x: Int,
  y: Int,
) {
  require scale > 0, 0 <= along <= scale, is_in_rect(rect, scale, x, y)
  claim if leg.is_apart_from_end(rect, end) { is_half_width_away(leg, scale, along, x, y) }

  dx = min(max(end.x, rect.west), rect.east) - end.x
  dy = min(max(end.y, rect.south), rect.north) - end.y
  apart_is_clear(leg, rect, dx, dy, scale, along, x, y)
}

proof fn apart_is_clear(
  leg: Leg,
  rect: Rect,
  dx: Offset,
  dy: Offset,
  scale: Int,
  along: Int,
  x: Int,
  y: Int,
) {
  require scale > 0, 0 <= along <= scale, is_in_rect(rect, scale, x, y)
  claim if leg.is_apart_along(rect, dx, dy) { is_half_width_away(leg, scale, along, x, y) }

  if leg.is_apart_along(rect, dx, dy) {
    from = dx * leg.from.x + dy * leg.from.y
    to = dx * leg.to.x + dy * leg.to.y
    gap = min(dx * rect.west, dx * rect.east)
      + min(dy * rect.south, dy * rect.north)
      - max(from, to)
    east = x - (leg.from.x * (scale - along) + leg.to.x * along)
    north = y - (leg.from.y * (scale - along) + leg.to.y * along)
    product_is_least_at_an_end(dx, rect.west, rect.east, scale, x)
    product_is_least_at_an_end(dy, rect.south, rect.north, scale, y)

    // Along the direction, the two points are at least the gap apart.
    prove dx * east + dy * north >= gap * scale
    length_is_at_least_its_shadow(dx, dy, east, north, gap * scale, leg.width * scale)
  }
}

proof fn product_is_least_at_an_end(factor: Int, low: Int, high: Int, scale: Int, n: Int) {
  require scale > 0, low * scale <= n <= high * scale
  claim factor * n >= min(factor * low, factor * high) * scale
}

// The Cauchy-Schwarz inequality, for (x, y) and the direction (dx, dy).
proof fn length_is_at_least_its_shadow(dx: Int, dy: Int, x: Int, y: Int, gap: Int, width: Int) {
  require 0 < gap <= dx * x + dy * y, 4 * gap * gap >= width * width * (dx * dx + dy * dy)
  claim 4 * (x * x + y * y) >= width * width

  dot = dx * x + dy * y
  cross = dx * y - dy * x

  // Lagrange's identity, from which the inequality follows.
  prove (x * x + y * y) * (dx * dx + dy * dy) == dot * dot + cross * cross
  prove dot * dot >= gap * gap
  prove 4 * (x * x + y * y) * (dx * dx + dy * dy) >= width * width * (dx * dx + dy * dy)
}
