// A corridor that has passed every rule, with its measures. Only `Route.new` can make one.
import ./footprint
import ./geometry { Point, Width }
import ./line
import ./site { Site }
import ./strip
import ./terms { Terms }

// `parcel` is a position in the site's parcels, and `area` is in square metres.
pub data Taking { parcel: Size, area: Int }

// In whole units of the user's currency.
pub data Costs { ground: Int, line: Int, bends: Int, negotiation: Int }

pub fn Costs.total(self) -> Int { @ground + @line + @bends + @negotiation }

// What routes are compared by, just as the user sees it. `length` is in whole metres.
pub data Measures { cost: Int, length: Int, bends: Int, owners: Int }

// `owners` has positions in the site's owners.
pub type Route {
  pub readonly points: List<Point>,
  pub readonly takings: List<Taking>,
  pub readonly owners: List<Size>,
  pub readonly costs: Costs,
  pub readonly measures: Measures,
}

// The route joins the two ends, within the limit on bends and with no loop, and its strip is clear.
pub spec fn is_allowed(land: Site, asked: Terms, points: [Point]) -> Bool {
  asked.is_good_shape(points)
    and asked.allows_legs(points)
    and footprint.is_clear(land, points, asked.width)
}

// The strip touches a parcel of this owner's.
pub spec fn needs_owner(land: Site, points: [Point], width: Width, owner: Int) -> Bool {
  any parcel in 0..land.parcels.size {
    land.parcels[parcel].owner == owner and footprint.needs_parcel(land, points, width, parcel)
  }
}

// A spec needs a value for every input, but the code never adds up an owner who isn't listed.
pub spec fn total_fees(land: Site, owners: [Size]) -> Int {
  owners.sum(owner => if owner < land.owners.size { land.owners[owner].fee } else { 0 })
}

// The route lists just the owners whose land it touches, once each, and its cost has each one's
// fee.
pub spec fn Route.pays_owners_once(self, land: Site, width: Width) -> Bool {
  every owner: Size {
    @owners.has(owner) == needs_owner(land, @points, width, owner)
  }
    and every i in 0..@owners.size {
      every j in 0..i { @owners[i] != @owners[j] }
    }
    and @costs.negotiation == total_fees(land, @owners)
}

// All four measures that routes are compared by are the route's own.
pub spec fn Route.has_true_measures(self) -> Bool {
  @measures.cost == @costs.ground + @costs.line + @costs.bends + @costs.negotiation
    and (line.sum_of_legs(@points) / 100.0).round().to_int() == @measures.length
    and @measures.bends == @points.size - 2
    and @measures.owners == @owners.size
}

// The route lists just the parcels that its strip touches, once each, and none with no area.
pub spec fn Route.lists_parcels_once(self, land: Site, width: Width) -> Bool {
  every taking in @takings { taking.parcel < land.parcels.size and taking.area >= 1 }
    and every parcel in 0..land.parcels.size {
      @takings.count(taking => taking.parcel == parcel)
        == if footprint.needs_parcel(land, @points, width, parcel) { 1 } else { 0 }
    }
}

pub spec fn Route.keeps_rules(self, land: Site, asked: Terms) -> Bool {
  is_allowed(land, asked, @points)
    and asked.is_clear_of_itself(@points)
    and @pays_owners_once(land, asked.width)
    and @lists_parcels_once(land, asked.width)
    and @has_true_measures()
}

// An idle point would be charged as a bend, and then dropped when the saved route was read back.
pub spec fn Route.is_fit_to_offer(self, land: Site, asked: Terms) -> Bool {
  @keeps_rules(land, asked) and line.has_no_idle_points(@points)
}

// Returns none if the corridor through `points` breaks a rule.
pub fn Route.new(land: Site, asked: Terms, points: [Point]) -> Route? {
  claim (result is not none) == is_allowed(land, asked, points)
  claim if result is some(route) { route.points == points and route.keeps_rules(land, asked) }

  if not asked.allows_shape(points) or not asked.allows_legs(points) { return none }
  touched = footprint.touched_parcels(land, points, asked.width) catch _ { return none }
  owners = owners_of(land, touched)
  prove every owner: Size {
    owners.has(owner) == needs_owner(land, points, asked.width, owner)
  }

  (areas, ground_cost) = measure_ground(land, points, asked.width)
  takings = takings_of(touched, areas)
  metres = line.length(points) / 100.0
  angles = line.turns(points)
  costs = Costs {
    ground: rounded(ground_cost),
    line: rounded(metres * asked.prices.per_metre),
    bends: rounded(angles.sum(angle => asked.prices.per_bend + angle * asked.prices.per_degree)),
    negotiation: negotiation_cost(land, owners),
  }

  measures = Measures {
    cost: costs.total(),
    length: whole_metres(points),
    bends: angles.size,
    owners: owners.size,
  }

  Route { points, takings, owners, costs, measures }
}

pub fn whole_metres(points: [Point]) -> Int { rounded(line.length(points) / 100.0) }

fn owners_of(land: Site, touched: [Bool]) -> List<Size> {
  require touched.size == land.parcels.size
  claim every owner: Size {
    result.has(owner)
      == any parcel in 0..touched.size { touched[parcel] and land.parcels[parcel].owner == owner }
  }

  claim every i in 0..result.size {
    every j in 0..i { result[i] != result[j] }
  }

  var owners = List<Size>()
  for parcel, is_touched in touched {
    if is_touched { owners.push_unique(land.parcels[parcel].owner) }
  }

  owners
}

fn takings_of(touched: [Bool], areas: [F64]) -> List<Taking> {
  claim every taking in result { taking.parcel < touched.size and taking.area >= 1 }
  claim every parcel in 0..touched.size {
    result.count(taking => taking.parcel == parcel) == if touched[parcel] { 1 } else { 0 }
  }

  // A sliver still needs its owner's consent, so it's never listed as nothing.
  var takings = List<Taking>()
  for parcel, is_touched in touched {
    if is_touched {
      takings.push(Taking { parcel, area: max(rounded(areas[parcel]), 1) })
    }
  }

  takings
}

fn negotiation_cost(land: Site, owners: [Size]) -> Int {
  claim result == total_fees(land, owners)

  var total = 0
  for owner in owners { total += land.owners[owner].fee }

  total
}

// Returns the area that's needed from each of the site's parcels, and the cost of all that ground.
fn measure_ground(land: Site, points: [Point], width: Width) -> (List<F64>, F64) {
  var areas = List.filled(land.parcels.size, 0.0), cost = 0.0
  legs = List.filled_by(points.size - 1, i => footprint.leg_to(points, i + 1, width))
  strip.each_piece(land.frame, legs, (column, row, area) => {
    cell = land.cell(column, row)
    areas[cell.parcel] += area
    cost += area * F64(cell.cost)
  })

  (areas, cost)
}

fn rounded(x: F64) -> Int {
  x.round().to_int() else panic("a site's measurements fit in an Int")
}
