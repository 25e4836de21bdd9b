type Small = Int where 0 <= it <= 12
type SmallWidth = Int where 1 <= it <= 8

fn at(x: Distance, y: Distance) -> Point { Point { x, y } }

// Whether (x, y) is nearer to the leg than half its width, by dropping a perpendicular.
fn is_near(leg: Leg, x: Int, y: Int) -> Bool {
  (dx, dy) = (leg.to.x - leg.from.x, leg.to.y - leg.from.y)
  (px, py) = (x - leg.from.x, y - leg.from.y)
  along = px * dx + py * dy
  size = dx * dx + dy * dy
  limit = leg.width * leg.width
  if along <= 0 { return 4 * (px * px + py * py) < limit }
  if along >= size { return 4 * ((px - dx).pow(2) + (py - dy).pow(2)) < limit }
  4 * (px * dy - py * dx).pow(2) < limit * size
}

// The model tries every whole point of the rectangle, which has the nearest one if the leg misses
// it. For a leg that crosses it, the model walks along the leg.
fn model_touches(leg: Leg, rect: Rect) -> Bool {
  for x in rect.west..=rect.east {
    for y in rect.south..=rect.north {
      if is_near(leg, x, y) { return true }
    }
  }

  for step in 0..=100 {
    x = leg.from.x * (100 - step) + leg.to.x * step
    y = leg.from.y * (100 - step) + leg.to.y * step
    if 100 * rect.west <= x <= 100 * rect.east and 100 * rect.south <= y <= 100 * rect.north {
      return true
    }
  }

  false
}

test "touching agrees with a model" (
  x1: Small,
  y1: Small,
  x2: Small,
  y2: Small,
  width: SmallWidth,
) {
  leg = Leg { from: at(x1, y1), to: at(x2, y2), width }
  for west in 0..12 by 2 {
    for south in 0..12 by 3 {
      rect = Rect { west, south, east: west + 2, north: south + 3 }
      expect leg.touches(rect) == model_touches(leg, rect)
    }
  }
}

test "a strip may run along an edge, but not a centimetre over it" {
  rect = Rect { west: 0, south: 600, east: 1000, north: 900 }
  expect not Leg { from: at(0, 500), to: at(2000, 500), width: 200 }.touches(rect)
  expect Leg { from: at(0, 500), to: at(2000, 500), width: 201 }.touches(rect)
}

test "the largest site doesn't overflow" {
  corner = Rect { west: 0, south: max_extent - 1, east: 1, north: max_extent }
  diagonal = Leg { from: at(0, 0), to: at(max_extent, max_extent), width: max_extent }
  expect not diagonal.touches(corner)
}

test "turns are exact at the angles that a grid can make" {
  expect turn_degrees(at(0, 0), at(7, 0), at(9, 0)) == 0.0
  expect turn_degrees(at(0, 0), at(7, 0), at(10, 3)) == 45.0
  expect turn_degrees(at(0, 0), at(2, 1), at(3, 4)) == 45.0
  expect turn_degrees(at(0, 9), at(7, 9), at(7, 0)) == 90.0
  expect turn_degrees(at(0, 0), at(7, 0), at(2, 5)) == 135.0
  expect turn_degrees(at(0, 0), at(7, 0), at(1, 0)) == 180.0
}
