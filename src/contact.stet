// The proof that a leg is said to touch a rectangle just when its strip covers some of it.
part of geometry

// A point of a leg and a point of the ground, as `is_half_width_away` takes them.
pub spec data Contact { scale: Int, along: Int, x: Int, y: Int }

// The two points are in the leg and the rectangle, and are less than half the width apart.
pub spec fn Contact.joins(self, leg: Leg, rect: Rect) -> Bool {
  @scale > 0
    and 0 <= @along <= @scale
    and is_in_rect(rect, @scale, @x, @y)
    and not is_half_width_away(leg, @scale, @along, @x, @y)
}

pub spec fn covers_some(leg: Leg, rect: Rect) -> Bool {
  opaque
  any contact: Contact { contact.joins(leg, rect) }
}

pub proof fn touching_is_exact(leg: Leg, rect: Rect) {
  require rect.west <= rect.east, rect.south <= rect.north
  claim leg.touches(rect) == covers_some(leg, rect)

  if leg.touches(rect) { touched_is_covered(leg, rect) }
  prove every contact: Contact {
    if contact.joins(leg, rect) { leg.touches(rect) }
  } by {
    untouched_is_clear(leg, rect, contact.scale, contact.along, contact.x, contact.y)
  }
}

// A leg only touches what's within the width of the box around it.
pub proof fn touched_is_in_reach(leg: Leg, rect: Rect) {
  require rect.west <= rect.east, rect.south <= rect.north
  claim if leg.touches(rect) { is_in_reach(leg, rect) }

  touching_is_exact(leg, rect)
  prove every contact: Contact {
    if contact.joins(leg, rect) { is_in_reach(leg, rect) }
  } by {
    Contact { scale, along, x, y } = contact
    if contact.joins(leg, rect) {
      near_along_axis(leg.from.x, leg.to.x, leg.width, rect.west, rect.east, scale, along, x)
      near_along_axis(leg.from.y, leg.to.y, leg.width, rect.south, rect.north, scale, along, y)
    }
  }
}

pub spec fn is_in_reach(leg: Leg, rect: Rect) -> Bool {
  rect.east > min(leg.from.x, leg.to.x) - leg.width
    and rect.west < max(leg.from.x, leg.to.x) + leg.width
    and rect.north > min(leg.from.y, leg.to.y) - leg.width
    and rect.south < max(leg.from.y, leg.to.y) + leg.width
}

proof fn near_along_axis(
  from: Int,
  to: Int,
  width: Int,
  low: Int,
  high: Int,
  scale: Int,
  along: Int,
  n: Int,
) {
  require scale > 0, 0 <= along <= scale, width > 0, low * scale <= n <= high * scale
  require 4 * (n - (from * (scale - along) + to * along))
      * (n - (from * (scale - along) + to * along))
    < (width * scale) * (width * scale)
  claim high > min(from, to) - width and low < max(from, to) + width

  on_leg = from * (scale - along) + to * along

  // The point of the leg lies between its ends.
  prove min(from, to) * scale <= on_leg <= max(from, to) * scale
  root_is_less(n - on_leg, width * scale)
}

proof fn root_is_less(gap: Int, limit: Int) {
  require limit > 0, 4 * gap * gap < limit * limit
  claim -limit < gap < limit
}

// Unless the rectangle is near an end, some point of it is between the strip's two sides, and
// that point can't be beyond either end.
proof fn touched_is_covered(leg: Leg, rect: Rect) {
  require rect.west <= rect.east, rect.south <= rect.north, leg.touches(rect)
  claim covers_some(leg, rect)

  (from, to) = (leg.from, leg.to)
  if is_near(rect, from, leg.width) {
    shown_by(leg, rect, Contact {
      scale: 1,
      along: 0,
      x: nearest_x(rect, from),
      y: nearest_y(rect, from),
    })
  } else if is_near(rect, to, leg.width) {
    shown_by(leg, rect, Contact {
      scale: 1,
      along: 1,
      x: nearest_x(rect, to),
      y: nearest_y(rect, to),
    })
  } else {
    heads_toward(leg, rect, from, to)

    // The corners that are furthest to the leg's right and left.
    (right_x, left_x) = if to.y >= from.y { (rect.east, rect.west) } else { (rect.west, rect.east) }
    (right_y, left_y) = if to.x >= from.x {
      (rect.south, rect.north)
    } else {
      (rect.north, rect.south)
    }

    right = leftward(from, to, 1, right_x, right_y)
    left = leftward(from, to, 1, left_x, left_y)
    prove squared_length(from, to) > 0
    prove right > 0 or left < 0 or right <= 0 <= left
    if right >= 0 {
      prove leg.gap_to(rect, from.y - to.y, to.x - from.x) == right
      small_gap(leg, rect, from.y - to.y, to.x - from.x, right, squared_length(from, to))
      prove is_between_sides(from, to, leg.width, 1, right_x, right_y)
      covered_between_sides(leg, rect, 1, right_x, right_y)
    } else if left <= 0 {
      prove leg.gap_to(rect, to.y - from.y, from.x - to.x) == -left
      small_gap(leg, rect, to.y - from.y, from.x - to.x, -left, squared_length(from, to))
      prove is_between_sides(from, to, leg.width, 1, left_x, left_y)
      covered_between_sides(leg, rect, 1, left_x, left_y)
    } else {
      // The centre line crosses the diagonal between those corners.
      (x, y) = (left * right_x - right * left_x, left * right_y - right * left_y)
      prove leftward(from, to, left - right, x, y) == 0
      prove is_between_sides(from, to, leg.width, left - right, x, y)
      covered_between_sides(leg, rect, left - right, x, y)
    }
  }
}

proof fn shown_by(leg: Leg, rect: Rect, contact: Contact) {
  require contact.joins(leg, rect)
  claim covers_some(leg, rect)
}

spec fn nearest_x(rect: Rect, end: Point) -> Int { min(max(end.x, rect.west), rect.east) }

spec fn nearest_y(rect: Rect, end: Point) -> Int { min(max(end.y, rect.south), rect.north) }

spec fn is_near(rect: Rect, end: Point, width: Int) -> Bool {
  (dx, dy) = (nearest_x(rect, end) - end.x, nearest_y(rect, end) - end.y)
  4 * (dx * dx + dy * dy) < width * width
}

// How far (x / scale, y / scale) is ahead of `from`, times the scale and the distance to `to`.
spec fn forward(from: Point, to: Point, scale: Int, x: Int, y: Int) -> Int {
  (to.x - from.x) * (x - from.x * scale) + (to.y - from.y) * (y - from.y * scale)
}

// The same, for how far it is to the left.
spec fn leftward(from: Point, to: Point, scale: Int, x: Int, y: Int) -> Int {
  (to.x - from.x) * (y - from.y * scale) - (to.y - from.y) * (x - from.x * scale)
}

spec fn is_between_sides(from: Point, to: Point, width: Int, scale: Int, x: Int, y: Int) -> Bool {
  aside = leftward(from, to, scale, x, y)
  4 * aside * aside < width * width * scale * scale * squared_length(from, to)
}

// If the leg headed away from a rectangle that's not near this end, the two would be apart.
proof fn heads_toward(leg: Leg, rect: Rect, end: Point, other: Point) {
  require rect.west <= rect.east, rect.south <= rect.north
  require (end, other) == (leg.from, leg.to) or (end, other) == (leg.to, leg.from)
  require not leg.is_apart_from_end(rect, end), not is_near(rect, end, leg.width)
  claim forward(end, other, 1, nearest_x(rect, end), nearest_y(rect, end)) > 0

  (dx, dy) = (nearest_x(rect, end) - end.x, nearest_y(rect, end) - end.y)
  prove min(dx * rect.west, dx * rect.east) == dx * nearest_x(rect, end)
  prove min(dy * rect.south, dy * rect.north) == dy * nearest_y(rect, end)
  squared = dx * dx + dy * dy
  ahead = forward(end, other, 1, nearest_x(rect, end), nearest_y(rect, end))
  if ahead <= 0 {
    small_gap(leg, rect, dx, dy, squared, squared)
    scaling_keeps_order(leg.width * leg.width, 4 * squared, squared)
  }
}

// The gap that `is_apart_along` measures.
spec fn Leg.gap_to(self, rect: Rect, dx: Int, dy: Int) -> Int {
  min(dx * rect.west, dx * rect.east)
    + min(dy * rect.south, dy * rect.north)
    - max(dx * @from.x + dy * @from.y, dx * @to.x + dy * @to.y)
}

proof fn small_gap(leg: Leg, rect: Rect, dx: Offset, dy: Offset, gap: Int, squared: Int) {
  require not leg.is_apart_along(rect, dx, dy), gap == leg.gap_to(rect, dx, dy), gap >= 0
  require squared == dx * dx + dy * dy, squared > 0
  claim 4 * gap * gap < leg.width * leg.width * squared
}

proof fn scaling_keeps_order(low: Int, high: Int, factor: Int) {
  require low <= high, factor >= 0
  claim low * factor <= high * factor
}

proof fn covered_between_sides(leg: Leg, rect: Rect, scale: Int, x: Int, y: Int) {
  require rect.west <= rect.east, rect.south <= rect.north, leg.touches(rect)
  require not is_near(rect, leg.from, leg.width), not is_near(rect, leg.to, leg.width)
  require scale > 0, is_in_rect(rect, scale, x, y)
  require is_between_sides(leg.from, leg.to, leg.width, scale, x, y)
  claim covers_some(leg, rect)

  heads_toward(leg, rect, leg.from, leg.to)
  heads_toward(leg, rect, leg.to, leg.from)
  not_behind(rect, leg.from, leg.to, leg.width, scale, x, y)
  not_behind(rect, leg.to, leg.from, leg.width, scale, x, y)

  // The point of the leg is the foot of the perpendicular.
  squared = squared_length(leg.from, leg.to)
  along = forward(leg.from, leg.to, scale, x, y)
  aside = leftward(leg.from, leg.to, scale, x, y)
  east = x * squared - (leg.from.x * (scale * squared - along) + leg.to.x * along)
  north = y * squared - (leg.from.y * (scale * squared - along) + leg.to.y * along)
  (dx, dy) = (leg.to.x - leg.from.x, leg.to.y - leg.from.y)
  square_to(dx, dy, aside, east, north, squared, leg.width * scale)
  shown_by(leg, rect, Contact { scale: scale * squared, along, x: x * squared, y: y * squared })
}

proof fn square_to(dx: Int, dy: Int, aside: Int, east: Int, north: Int, squared: Int, width: Int) {
  require east == -dy * aside, north == dx * aside, squared == dx * dx + dy * dy, squared > 0
  require 4 * aside * aside < width * width * squared
  claim 4 * (east * east + north * north) < (width * squared) * (width * squared)
}

// No point of the rectangle that's between the strip's sides is behind this end.
proof fn not_behind(
  rect: Rect,
  end: Point,
  other: Point,
  width: Width,
  scale: Int,
  x: Int,
  y: Int,
) {
  require scale > 0, is_in_rect(rect, scale, x, y), not is_near(rect, end, width)
  require forward(end, other, 1, nearest_x(rect, end), nearest_y(rect, end)) > 0
  require is_between_sides(end, other, width, scale, x, y)
  claim forward(end, other, scale, x, y) >= 0

  (near_x, near_y) = (nearest_x(rect, end), nearest_y(rect, end))
  (dx, dy) = (near_x - end.x, near_y - end.y)
  prove dy * (y - near_y * scale) >= 0
  reach = dx * dx + dy * dy
  squared = squared_length(end, other)
  (near_ahead, near_aside) =
    (forward(end, other, 1, near_x, near_y), leftward(end, other, 1, near_x, near_y))
  (ahead, aside) = (forward(end, other, scale, x, y), leftward(end, other, scale, x, y))
  shadow = dx * (x - end.x * scale) + dy * (y - end.y * scale)
  prove shadow >= scale * reach
  prove near_ahead * ahead + near_aside * aside == shadow * squared
  prove near_ahead * near_ahead + near_aside * near_aside == reach * squared
  prove 4 * reach * scale * scale * squared >= width * width * scale * scale * squared
  ahead_if_nearer(near_ahead, near_aside, ahead, aside, scale, reach * squared)
}

// (x, y) is beyond the line that's square to `scale` times (near_x, near_y), and is nearer to the x
// axis than that point is to the origin. So it's on the same side of the y axis.
proof fn ahead_if_nearer(near_x: Int, near_y: Int, x: Int, y: Int, scale: Int, squared: Int) {
  require scale > 0, near_x > 0, near_x * near_x + near_y * near_y == squared
  require near_x * x + near_y * y >= scale * squared, y * y < scale * scale * squared
  claim x >= 0

  // The square of `scale * near_y - y` isn't negative.
  prove 2 * scale * near_y * y <= scale * scale * near_y * near_y + y * y
}
