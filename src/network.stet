// The places where the search may bend, and the clear straight links between them. The places are a
// lattice, and each links to its neighbours in many directions, and to both ends of the line. Links
// run both ways, so a search can set out from either end.
import parallel
import ./geometry { Leg, Point, Width }
import ./site { Site }
import ./strip
import ./survey { Survey }
import ./terms { Terms }

// `from` and `to` are positions in the network's points, and `bearing` is in degrees. A link
// that `is_short` can't lie between two bends, so it only serves to make a leg longer.
pub data Link { from: u32, to: u32, bearing: F32, ground_cost: F32, is_short: Bool }

// The links from point p are first_link[p]..first_link[p + 1], and `first_owner` divides up
// `owners` among the links in the same way.
pub type Network {
  pub readonly spacing: Width,
  pub readonly points: List<Point>,
  pub readonly links: List<Link> = [],
  first_link: List<Size> = [0],
  owners: List<u32> = [],
  first_owner: List<Size> = [0],
}

// The positions of the line's ends among the points.
pub const start = 0
pub const end = 1

// The default spacing gives about this many points, which keeps a search to a fraction of a second.
const usual_points = 20_000

// The longest step along an axis that a link's direction may need. 3 gives 32 directions, at most
// 18.5 degrees apart, and 8 gives 176, at most 7.2 degrees apart.
const usual_reach = 3
const max_reach = 8

// `positions` has, row by row, where each lattice point is in `points`, if there's room for it.
type Lattice { columns: Int, rows: Int, positions: List<Size?> }

pub fn Network.links_from(self, point: Int) -> (Size, Size) {
  (@first_link[point], @first_link[point + 1])
}

pub fn Network.owners_under(self, link: Int) -> [u32] {
  @owners[@first_owner[link]..@first_owner[link + 1]]
}

// A multiple of half a cell, so that the lattice runs down the middle of gaps in the grid.
pub fn usual_spacing(land: Site) -> Width {
  half = half_cell(land)
  ideal = (land.frame.width() * land.frame.height() / usual_points).isqrt()
  max(ideal.round_up(half), half)
}

pub fn half_cell(land: Site) -> Width { land.frame.cell_size.ceil_div(2) }

pub fn Network.new(land: Site, asked: Terms, spacing: Width) -> Network {
  columns = land.frame.width() / spacing + 1
  rows = land.frame.height() / spacing + 1
  shifts = shifts_within(spacing, half_cell(land))
  placed = parallel.filled_by(columns * rows, i => {
    place_near(land, asked.width, i % columns * spacing, i / columns * spacing, shifts)
  })

  var points: List<Point> = [asked.start, asked.end], spots = List<(Int, Int)>()
  var lattice = Lattice { columns, rows, positions: List.filled(placed.size, none) }
  for i, place in placed {
    point = place else continue
    lattice.positions[i] = points.size
    points.push(point)
    spots.push((i % columns, i / columns))
  }

  steps = steps_for(asked, spacing)
  var network = Network { spacing, points: copy points }
  views = [start, end].map(
    from => parallel.filled_by(points.size, to => look(land, asked, points, from, to))
  )
  for from, sights in views { network.add_links(from, sights) }

  // A batch at a time, since the surveys take more memory than the network does.
  for batch in spots.chunks(4096) {
    first = network.first_link.size - 1
    found = parallel.filled_by(batch.size, i => {
      from = first + i
      lattice.neighbours(batch[i], steps).map(to => look(land, asked, points, from, to))
        + [start, end].map(to => views[to][from].map(sight => Sight { ..sight, to }))
    })

    for i, sights in found { network.add_links(first + i, sights) }
  }

  network
}

// A point that can be reached in a straight line, and what's on the way.
type Sight { to: Size, survey: Survey, is_short: Bool }

fn look(land: Site, asked: Terms, points: [Point], from: Size, to: Size) -> Sight? {
  if points[from] == points[to] { return none }
  Sight {
    to,
    survey: try Survey(land, Leg { from: points[from], to: points[to], width: asked.width }),
    is_short: from != start and from != end and not asked.allows_span(points[from], points[to]),
  }
}

// Has to be called for each point in turn.
fn Network.add_links(edit self, from: Size, sights: [Sight?]) {
  for maybe in sights {
    sight = maybe else continue
    (here, there) = (@points[from], @points[sight.to])
    bearing = F64(there.y - here.y).atan2(F64(there.x - here.x)).to_degrees()
    @links.push(Link {
      from: u32(from),
      to: u32(sight.to),
      bearing: F32(bearing),
      ground_cost: F32(sight.survey.ground_cost),
      is_short: sight.is_short,
    })

    @owners.extend(sight.survey.owners)
    @first_owner.push(@owners.size)
  }

  @first_link.push(@links.size)
}

fn Lattice.neighbours(self, spot: (Int, Int), steps: [(Int, Int)]) -> List<Size> {
  steps.filter_map(((east, north)) => {
    (column, row) = (spot.0 + east, spot.1 + north)
    if 0 <= column < @columns and 0 <= row < @rows {
      @positions[row * @columns + column]
    } else {
      none
    }
  })
}

// A lattice point with no room moves aside, so that a gap between two rows of points isn't missed.
fn place_near(land: Site, width: Width, x: Int, y: Int, shifts: [(Int, Int)]) -> Point? {
  for (east, north) in shifts {
    if land.frame.point(x + east, y + north) is some(point)
        and survey.has_room(land, point, width) {
      return point
    }
  }

  none
}

// The moves that keep a point nearest to its own place in the lattice, smallest first.
fn shifts_within(spacing: Width, half: Width) -> List<(Int, Int)> {
  step = spacing.ceil_div(16 * half) * half
  most = spacing / 2 / step
  var shifts = List<(Int, Int)>()
  for east in -most..=most {
    for north in -most..=most { shifts.push((east * step, north * step)) }
  }

  shifts.sorted_by(((east, north)) => east * east + north * north)
}

// In each direction, the shortest step that the least span allows, and the shortest of all to go on
// with. A lower limit on bends needs more directions, or the line couldn't turn at all.
fn steps_for(asked: Terms, spacing: Width) -> List<(Int, Int)> {
  var reach = usual_reach
  while reach < max_reach and (1.0 / F64(reach)).atan().to_degrees() > asked.max_bend { reach += 1 }

  var steps = List<(Int, Int)>()
  for east in -reach..=reach {
    for north in -reach..=reach {
      if east.gcd(north) != 1 { continue }
      length = F64(east).hypot(F64(north)) * F64(spacing)
      times = max(strip.whole((F64(asked.min_span) / length).ceil()), 1)
      steps.push((east * times, north * times))
      if times > 1 { steps.push((east, north)) }
    }
  }

  steps
}
