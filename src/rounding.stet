// Puts a route's bends on round coordinates, which are multiples of a step on the map.
//
// If the nearest round points won't do, each bend gets a few spots to choose from. In rounding/,
// clear_hops joins those spots, hop_search finds the best line through them, and stretches divides
// up a route that's too much work to search at once.
import ./frame { Frame, Metres }
import ./geometry { Point, Width }
import ./line
import ./rounding/clear_hops { Spot }
import ./rounding/stretches
import ./route { Route }
import ./site { Site }
import ./terms { Terms }

// No multiple of the step is nearer to the coordinate, and if one is as near, this is the even one.
spec fn is_nearest_multiple(multiple: Int, step: Width, coordinate: Int) -> Bool {
  gap = (multiple - coordinate).abs()
  multiple % step == 0 and (2 * gap < step or (2 * gap == step and multiple / step % 2 == 0))
}

spec fn is_multiple_beside(multiple: Int, step: Width, coordinate: Int) -> Bool {
  multiple % step == 0 and (multiple - coordinate).abs() < step
}

// On the map, each of the point's coordinates is a multiple that's less than a step from the
// bend's.
spec fn is_rounded_from(grid: Frame, step: Width, point: Point, bend: Point) -> Bool {
  (west, south) = (grid.corner.easting.units, grid.corner.northing.units)
  is_multiple_beside(west + point.x, step, west + bend.x)
    and is_multiple_beside(south + point.y, step, south + bend.y)
}

spec fn is_found_or_rounded(grid: Frame, step: Width, point: Point, found: [Point]) -> Bool {
  any bend in found { point == bend or is_rounded_from(grid, step, point, bend) }
}

// The bends go to their nearest round points, unless that brings in an owner or breaks a rule. Then
// some coordinates may go the other way, and as a last resort a bend stays where it was found.
pub fn round(land: Site, asked: Terms, step: Width, found: Route) -> Route {
  claim result.is_fit_to_offer(land, asked)
  claim every point in result.points { is_found_or_rounded(land.frame, step, point, found.points) }

  if through_nearest(land, asked, step, found.points) is some(one)
      and one.owners.all(owner => found.owners.has(owner)) {
    return one
  }

  spots = List.filled_by(found.points.size, i => {
    point = found.points[i]
    if 0 < i < found.points.size - 1 {
      spots_for(land.frame, step, point)
    } else {
      [Spot { point }]
    }
  })

  picks = stretches.best_picks(asked, spots, clear_hops.find(land, asked, found, spots))
  points = List.filled_by(spots.size, i => spots[i][picks[i]].point)
  Route(land, asked, line.simplified(points)) else panic("the picks keep the rules")
}

pub fn is_round(grid: Frame, step: Width, point: Point) -> Bool {
  grid.easting(point).units % step == 0 and grid.northing(point).units % step == 0
}

// Returns none if that line breaks a rule.
fn through_nearest(land: Site, asked: Terms, step: Width, found: [Point]) -> Route? {
  claim if result is some(one) {
    one.is_fit_to_offer(land, asked)
      and every point in one.points { is_found_or_rounded(land.frame, step, point, found) }
  }

  var points = copy found
  for i in 1..found.size - 1 {
    points[i] = try nearest_round_point(land.frame, step, found[i])
  }

  Route(land, asked, line.simplified(points))
}

// Returns none if it's off the grid.
fn nearest_round_point(grid: Frame, step: Width, bend: Point) -> Point? {
  claim if result is some(point) { is_rounded_from(grid, step, point, bend) }

  easting = nearest(grid.easting(bend).units, step)
  northing = nearest(grid.northing(bend).units, step)
  grid.point_at(Metres.units(easting), Metres.units(northing))
}

// The round points around a bend that are on the grid, and last the bend itself.
fn spots_for(grid: Frame, step: Width, bend: Point) -> List<Spot> {
  claim every spot in result {
    spot.point == bend or is_rounded_from(grid, step, spot.point, bend)
  }

  var spots = List<Spot>()
  for east_flips, easting in either_way(grid.easting(bend).units, step) {
    for north_flips, northing in either_way(grid.northing(bend).units, step) {
      point = grid.point_at(Metres.units(easting), Metres.units(northing)) else continue
      spots.push(Spot { point, flips: east_flips + north_flips })
    }
  }

  spots + [Spot { point: bend, is_unrounded: true }]
}

// The nearest multiple, and then the one on the other side, unless the coordinate is round already.
fn either_way(coordinate: Int, step: Width) -> List<Int> {
  claim every multiple in result { is_multiple_beside(multiple, step, coordinate) }

  near = nearest(coordinate, step)
  if near == coordinate { [near] } else { [near, near + step * (coordinate - near).sign()] }
}

// A coordinate that's halfway goes to the even multiple.
fn nearest(coordinate: Int, step: Width) -> Int {
  claim is_nearest_multiple(result, step, coordinate)

  step * (coordinate.mul_div(1, step, :half_even) else panic("a quotient is no larger"))
}
