// Puts a route's bends on round coordinates, which are multiples of a step on the map.
import ./frame { Frame }
import ./geometry { Point, Width }
import ./line
import ./route { Route }
import ./site { Site }
import ./terms { Terms }

// The route is left as it is if its nearest round points would break a rule.
pub fn round(land: Site, asked: Terms, step: Width, found: Route) -> Route {
  through_nearest(land, asked, step, found.points) else found
}

// Returns none if that line breaks a rule.
fn through_nearest(land: Site, asked: Terms, step: Width, found: [Point]) -> Route? {
  var points = copy found
  for i in 1..found.size - 1 { points[i] = try nearest_point(land.frame, step, found[i]) }
  Route(land, asked, line.simplified(points))
}

// Returns none if it's off the grid.
fn nearest_point(grid: Frame, step: Width, bend: Point) -> Point? {
  (west, south) = (grid.corner.easting.units, grid.corner.northing.units)
  grid.point(nearest(west + bend.x, step) - west, nearest(south + bend.y, step) - south)
}

// A coordinate that's halfway goes to the even multiple.
fn nearest(coordinate: Int, step: Width) -> Int {
  step * (coordinate.mul_div(1, step, :half_even) else panic("a quotient is no larger"))
}
