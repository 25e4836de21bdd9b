// A quick look at the ground under one leg, for the search, which tries millions of them.
import ./geometry { Leg, Point, Width }
import ./site { Site }
import ./strip { Strip, whole }

// `ground_cost` is an estimate, and `owners` names each owner once.
pub data Survey { ground_cost: F64, owners: List<u32> }

// In centimetres. It keeps a rounding error from blocking a strip that just fits.
const slack = 1e-5

// The weight of a cell that the strip only grazes.
const least_weight = 0.01

// Returns none if the strip leaves the grid or touches forbidden ground.
pub fn Survey.new(land: Site, leg: Leg) -> Survey? {
  if not land.frame.has_room_for(leg) { return none }

  size = F64(land.frame.cell_size)
  band = Strip(leg)
  var owners = List<u32>(), last_parcel = -1, cost = 0.0, weights = 0.0
  for row in whole((band.south() + slack) / size)..=whole((band.north() - slack) / size) {
    south = F64(row) * size
    span = band.reach(south, south + size)
    for column in whole((span.west + slack) / size)..=whole((span.east - slack) / size) {
      cell = land.cell(column, row)
      if cell.cover.is_forbidden { return none }
      if cell.parcel != last_parcel { owners.push_unique(u32(land.owner_of(cell))) }
      last_parcel = cell.parcel

      // A cell counts by about how much of it is covered.
      depth = band.depth((F64(column) + 0.5) * size, south + 0.5 * size)
      weight = (0.5 + depth / size).clamp(least_weight, 1.0)
      cost += weight * F64(cell.cost)
      weights += weight
    }
  }

  Survey { ground_cost: cost / weights * leg.length() * F64(leg.width) / 10_000.0, owners }
}

// Whether the line could pass through this point at all.
pub fn has_room(land: Site, point: Point, width: Width) -> Bool {
  Survey(land, Leg { from: point, to: point, width }) is not none
}
