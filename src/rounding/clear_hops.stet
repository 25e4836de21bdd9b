// Finds the hops that a rounded route may be made of, and what each would disturb. This is the only
// part of the search for a rounding that looks at the ground.
import ../footprint { Trespass }
import ../geometry { Leg, Point }
import ../route { Route }
import ../site { Site }
import ../terms { Terms }

// A place that a point of the route may go. `flips` counts the coordinates that aren't at their
// nearest multiple.
pub data Spot { point: Point, flips: Int = 0, is_unrounded: Bool = false }

// How much a line disturbs the route. Each field outranks the ones after it.
pub data Upset { unrounded: Int = 0, owners_added: Int = 0, moved: F64 = 0.0, flips: Int = 0 }

pub fn Upset.rank(self) -> (Int, Int, F64, Int) { (@unrounded, @owners_added, @moved, @flips) }

// A clear way from a spot of one point to the spot at position `pick` among the next point's.
// `upset` is that spot's, and doesn't count the `new_owners`, since other hops may share them.
pub data Hop { leg: Leg, pick: Size, upset: Upset, new_owners: List<Size> }

// Returns a group of hops for each of the route's legs. The `spots` are given point by point.
pub fn find(land: Site, asked: Terms, found: Route, spots: [List<Spot>]) -> List<List<Hop>> {
  List.filled_by(spots.size - 1, i => hops_to(land, asked, found, spots, i + 1))
}

// The hops to the point at position `next`.
fn hops_to(land: Site, asked: Terms, found: Route, spots: [List<Spot>], next: Size) -> List<Hop> {
  var hops = List<Hop>()
  for here in spots[next - 1] {
    for pick, there in spots[next] {
      leg = Leg { from: here.point, to: there.point, width: asked.width }
      owners = owners_touched(land, leg) catch _ { continue }
      hops.push(Hop {
        leg,
        pick,
        upset: Upset {
          unrounded: Int(there.is_unrounded),
          moved: found.points[next].distance(there.point),
          flips: there.flips,
        },
        new_owners: owners.filter(owner => not found.owners.has(owner)),
      })
    }
  }

  hops
}

// The owners whose land the leg's strip touches, each once. Fails if the strip isn't clear.
fn owners_touched(land: Site, leg: Leg) -> List<Size> {
  if not land.frame.has_room_for(leg) { fail Trespass { cover: none } }

  var owners = Set<Size>()
  footprint.cells_in_reach(land.frame, leg).each_cell((column, row) => {
    if not leg.touches(land.frame.rect(column, row)) { return }
    cell = land.cell(column, row)
    if cell.cover.is_forbidden { fail Trespass { cover: cell.cover } }
    owners.add(land.owner_of(cell))
  })

  owners.keys()
}
