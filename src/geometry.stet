// Exact plane geometry, in whole centimetres east and north of the site's south-west corner.

// 1,000 km. The tests below stay within an i128 for sites up to this size.
pub const max_extent = 100_000_000

pub type Distance = Int where 0 <= it <= max_extent
pub type Width = Int where 1 <= it <= max_extent

pub data Point { x: Distance, y: Distance }
pub data Rect { west: Distance, south: Distance, east: Distance, north: Distance }

// A straight run of the line. Its strip is all the ground nearer to it than half of `width`, so the
// strip has round ends, and the strips of two legs leave no gap at a bend.
pub data Leg { from: Point, to: Point, width: Width }

// The difference between two coordinates.
type Offset = Int where -max_extent <= it <= max_extent

pub fn Point.squared_distance(self, other: Point) -> Int {
  (other.x - @x) * (other.x - @x) + (other.y - @y) * (other.y - @y)
}

pub fn Point.distance(self, other: Point) -> F64 { F64(@squared_distance(other)).sqrt() }

// The change of direction at `at`, from 0 for straight on to 180 for turning back. The products are
// exact, so a turn of just 45, 90 or 135 degrees gives just that number.
pub fn turn_degrees(before: Point, at: Point, after: Point) -> F64 {
  cross = (at.x - before.x) * (after.y - at.y) - (at.y - before.y) * (after.x - at.x)
  dot = (at.x - before.x) * (after.x - at.x) + (at.y - before.y) * (after.y - at.y)
  F64(cross.abs()).atan2(F64(dot)).to_degrees()
}

pub fn Leg.length(self) -> F64 { @from.distance(@to) }

// Whether the leg's strip covers any of the rectangle. Meeting it along an edge doesn't count.
//
// Two convex shapes are apart just when some direction separates them. The best direction joins
// their nearest points, so it leads from an end of the leg or is square to the leg.
pub fn Leg.touches(self, rect: Rect) -> Bool {
  not (@is_apart_along(rect, @to.y - @from.y, @from.x - @to.x)
    or @is_apart_along(rect, @from.y - @to.y, @to.x - @from.x)
    or @is_apart_from_end(rect, @from)
    or @is_apart_from_end(rect, @to))
}

fn Leg.is_apart_from_end(self, rect: Rect, end: Point) -> Bool {
  nearest_x = min(max(end.x, rect.west), rect.east)
  nearest_y = min(max(end.y, rect.south), rect.north)
  @is_apart_along(rect, nearest_x - end.x, nearest_y - end.y)
}

// Whether the whole rectangle is at least half the width beyond the leg, in the direction (dx, dy).
fn Leg.is_apart_along(self, rect: Rect, dx: Offset, dy: Offset) -> Bool {
  leg_end = max(dx * @from.x + dy * @from.y, dx * @to.x + dy * @to.y)
  rect_start = min(dx * rect.west, dx * rect.east) + min(dy * rect.south, dy * rect.north)
  gap = rect_start - leg_end
  gap > 0 and 4 * i128(gap) * i128(gap) >= i128(@width * @width) * i128(dx * dx + dy * dy)
}
