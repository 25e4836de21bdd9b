// Routes to choose among, on one site. Each is given by how far north it is halfway along, in
// metres. The straight one, at 45, has three owners, and those to its north and south have one.
import ./geometry { Point }
import ./route { Route }
import ./site { Site }
import ./sketch { allowed_route, at, site_of, terms_of }
import ./terms { Terms }

const drawing = """
  aaaaaaaaaaaaaaaaaaaa
  aaaaaaaaaaaaaaaaaaaa
  aaaaaaaaaaaaaaaaaaaa
  aaaaaaaaaaaaaaaaaaaa
  aaaaaaaaabcaaaaaaaaa
  aaaaaaaaaaaaaaaaaaaa
  aaaaaaaaaaaaaaaaaaaa
  aaaaaaaaaaaaaaaaaaaa
  aaaaaaaaaaaaaaaaaaaa
  """

pub fn land() -> Site { site_of(drawing) }

pub const eastward = terms_of(at(5, 45), at(195, 45))
pub const westward = terms_of(at(195, 45), at(5, 45))

pub fn routes_by(norths: [Int], asked: Terms = eastward) -> List<Route> {
  norths.map(north => {
    bends: List<Point> = if north == 45 { [] } else { [at(100, north)] }
    allowed_route(land(), asked, [asked.start] + bends + [asked.end])
  })
}

pub fn norths_of(routes: [Route]) -> List<Int> {
  routes.map(one => if one.points.size == 2 { 45 } else { one.points[1].y / 100 })
}
