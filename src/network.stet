// The places where the search may bend, and the clear straight links between them. The places are a
// lattice, and each links to its neighbours in many directions, and to both ends of the line. Links
// run both ways, so a search can set out from either end.
import parallel
import ./geometry { Leg, Point, Rect, Width }
import ./site { Site }
import ./strip
import ./survey { Survey }
import ./terms { Terms }

// `from` and `to` are positions in the network's points, and `bearing` is in degrees. A link
// that `is_short` can't lie between two bends, so it only serves to make a leg longer.
pub data Link { from: u32, to: u32, bearing: F32, ground_cost: F32, is_short: Bool }

// The links from point p are first_link[p]..first_link[p + 1], and `first_owner` divides up
// `owners` among the links in the same way.
pub type Network {
  pub readonly area: Rect,
  pub readonly spacing: Width,
  pub readonly points: List<Point>,
  pub readonly links: List<Link> = [],
  first_link: List<Size> = [0],
  owners: List<u32> = [],
  first_owner: List<Size> = [0],
}

// Where a lattice lies. Its points are at multiples of the spacing, unless they have to move aside.
pub data Patch { area: Rect, spacing: Width }

// The lattices of one network. The `finer` ones add their points and links to the `main` one's.
pub data Layout { main: Patch, finer: List<Patch> = [] }

// The positions of the line's ends among the points.
pub const start = 0
pub const end = 1

// The longest step along an axis that a link's direction may need. 3 gives 32 directions, at most
// 18.5 degrees apart, and 8 gives 176, at most 7.2 degrees apart.
const usual_reach = 3
const max_reach = 8

// Points are linked a batch at a time, since the surveys take more memory than the network does.
const batch_size = 4096

// `positions` has, row by row, where each lattice point is in `points`, if there's room for it, and
// `spots` has the column and row for each of those positions.
type Lattice {
  columns: Int,
  rows: Int,
  steps: List<(Int, Int)>,
  positions: List<Size?> = [],
  spots: Map<Size, (Int, Int)> = Map(),
}

pub fn Network.links_from(self, point: Int) -> (Size, Size) {
  (@first_link[point], @first_link[point + 1])
}

pub fn Network.owners_under(self, link: Int) -> [u32] {
  @owners[@first_owner[link]..@first_owner[link + 1]]
}

pub fn Network.new(land: Site, asked: Terms, layout: Layout) -> Network {
  Layout { main, finer } = layout
  var points: List<Point> = [asked.start, asked.end]
  lattices = ([main] + finer).map(patch => Lattice(land, asked, patch, edit points))
  var network = Network { area: main.area, spacing: main.spacing, points: copy points }
  views = [start, end].map(
    from => parallel.filled_by(points.size, to => look(land, asked, points, from, to))
  )
  for from, sights in views { network.add_links(from, sights) }

  for first in end + 1..points.size by batch_size {
    found = parallel.filled_by(min(batch_size, points.size - first), i => {
      from = first + i
      neighbours = Set.of(lattices.flat_map(lattice => lattice.neighbours(from)))
      neighbours.map(to => look(land, asked, points, from, to))
        + [start, end].map(to => views[to][from].map(sight => Sight { ..sight, to }))
    })

    for i, sights in found { network.add_links(first + i, sights) }
  }

  network
}

// A point that can be reached in a straight line, and what's on the way.
type Sight { to: Size, survey: Survey, is_short: Bool }

fn look(land: Site, asked: Terms, points: [Point], from: Size, to: Size) -> Sight? {
  if points[from] == points[to] { return none }
  Sight {
    to,
    survey: try Survey(land, Leg { from: points[from], to: points[to], width: asked.width }),
    is_short: from != start and from != end and not asked.allows_span(points[from], points[to]),
  }
}

// Has to be called for each point in turn.
fn Network.add_links(edit self, from: Size, sights: [Sight?]) {
  for maybe in sights {
    sight = maybe else continue
    (here, there) = (@points[from], @points[sight.to])
    bearing = F64(there.y - here.y).atan2(F64(there.x - here.x)).to_degrees()
    @links.push(Link {
      from: u32(from),
      to: u32(sight.to),
      bearing: F32(bearing),
      ground_cost: F32(sight.survey.ground_cost),
      is_short: sight.is_short,
    })

    @owners.extend(sight.survey.owners)
    @first_owner.push(@owners.size)
  }

  @first_link.push(@links.size)
}

// Adds its points to `points`, apart from those that another lattice has put there.
fn Lattice.new(land: Site, asked: Terms, patch: Patch, edit points: List<Point>) -> Lattice {
  Patch { area, spacing } = patch
  (west, south) = (area.west / spacing, area.south / spacing)
  (columns, rows) = (area.east / spacing - west + 1, area.north / spacing - south + 1)
  shifts = shifts_within(spacing, land.frame.half_cell())
  placed = parallel.filled_by(columns * rows, i => {
    (x, y) = ((west + i % columns) * spacing, (south + i / columns) * spacing)
    place_near(land, asked.width, x, y, shifts)
  })

  var known = Map<Point, Size>()
  for position in end + 1..points.size { known[points[position]] = position }

  var lattice = Lattice {
    columns,
    rows,
    steps: steps_for(asked, spacing),
    positions: List.filled(placed.size, none),
  }

  for i, place in placed {
    point = place else continue
    position = known.get(point) else points.size
    if position == points.size { points.push(point) }
    lattice.positions[i] = position
    lattice.spots[position] = (i % columns, i / columns)
  }

  lattice
}

fn Lattice.neighbours(self, position: Size) -> List<Size> {
  spot = @spots.get(position) else return []
  @steps.filter_map(((east, north)) => {
    (column, row) = (spot.0 + east, spot.1 + north)
    if 0 <= column < @columns and 0 <= row < @rows {
      @positions[row * @columns + column]
    } else {
      none
    }
  })
}

// A lattice point with no room moves aside, so that a gap between two rows of points isn't missed.
fn place_near(land: Site, width: Width, x: Int, y: Int, shifts: [(Int, Int)]) -> Point? {
  for (east, north) in shifts {
    if land.frame.point(x + east, y + north) is some(point)
        and survey.has_room(land, point, width) {
      return point
    }
  }

  none
}

// The moves that keep a point nearest to its own place in the lattice, smallest first.
fn shifts_within(spacing: Width, half: Width) -> List<(Int, Int)> {
  step = spacing.ceil_div(16 * half) * half
  most = spacing / 2 / step
  var shifts = List<(Int, Int)>()
  for east in -most..=most {
    for north in -most..=most { shifts.push((east * step, north * step)) }
  }

  shifts.sorted_by(((east, north)) => east * east + north * north)
}

// In each direction, the shortest step that the least span allows, and the shortest of all to go on
// with. A lower limit on bends needs more directions, or the line couldn't turn at all.
fn steps_for(asked: Terms, spacing: Width) -> List<(Int, Int)> {
  var reach = usual_reach
  while reach < max_reach and (1.0 / F64(reach)).atan().to_degrees() > asked.max_bend { reach += 1 }

  var steps = List<(Int, Int)>()
  for east in -reach..=reach {
    for north in -reach..=reach {
      if east.gcd(north) != 1 { continue }
      length = F64(east).hypot(F64(north)) * F64(spacing)
      times = max(strip.whole((F64(asked.min_span) / length).ceil()), 1)
      steps.push((east * times, north * times))
      if times > 1 { steps.push((east, north)) }
    }
  }

  steps
}
