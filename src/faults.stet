// Every way in which a line breaks a route's rules. Legs and bends are numbered from 1.
import ./frame { Frame, Metres, short }
import ./geometry { Leg, Point }
import ./site { Cover, Site }
import ./footprint
import ./terms { Terms }

pub type Fault =
  | trespass(leg: Int, cover: Cover, centre: Point)
  | over_edge(leg: Int)
  | sharp_bend(bend: Int)
  | close_bends(first: Int)
  | near_legs(first: Int, second: Int)

// Returns the faults in the order that they're reported.
pub fn find(land: Site, asked: Terms, points: [Point]) -> List<Fault> {
  ground_faults(land, asked, points)
    + sharp_bends(asked, points)
    + close_bends(asked, points)
    + near_legs(asked, points)
}

fn ground_faults(land: Site, asked: Terms, points: [Point]) -> List<Fault> {
  var faults = List<Fault>()
  for i in 1..points.size {
    faults.append(leg_faults(land, footprint.leg_to(points, i, asked.width), i))
  }

  faults
}

fn leg_faults(land: Site, leg: Leg, number: Int) -> List<Fault> {
  var faults = List<Fault>()
  for cover in [Cover.home, :wetland, :unsurveyed] {
    if nearest_touched(land, leg, cover) is some(centre) {
      faults.push(:trespass(number, cover, centre))
    }
  }

  if not land.frame.has_room(leg.from, leg.width) or not land.frame.has_room(leg.to, leg.width) {
    faults.push(:over_edge(number))
  }

  faults
}

// Of the cells with this cover that the leg touches, returns the centre that's nearest its start.
// Ties go to the first that's found, which is the furthest south, and then west.
fn nearest_touched(land: Site, leg: Leg, cover: Cover) -> Point? {
  size = land.frame.cell_size
  (west, east) = cells_in_reach(leg.from.x, leg.to.x, leg.width, size, land.frame.columns)
  (south, north) = cells_in_reach(leg.from.y, leg.to.y, leg.width, size, land.frame.rows)
  var nearest: Point? = none
  for row in south..north {
    for column in west..east {
      if land.cell(column, row).cover != cover or not leg.touches(land.frame.rect(column, row)) {
        continue
      }

      centre = Point { x: column * size + size / 2, y: row * size + size / 2 }
      if nearest is some(best)
          and leg.from.squared_distance(best) <= leg.from.squared_distance(centre) {
        continue
      }

      nearest = centre
    }
  }

  nearest
}

// Along one axis of `count` cells, the first that a leg's strip may reach and the one after the
// last.
fn cells_in_reach(from: Int, to: Int, width: Int, size: Int, count: Int) -> (Int, Int) {
  (max(min(from, to) - width, 0) / size, min((max(from, to) + width) / size + 1, count))
}

fn sharp_bends(asked: Terms, points: [Point]) -> List<Fault> {
  var faults = List<Fault>()
  for i in 2..points.size {
    if not asked.allows_turn(points[i - 2], points[i - 1], points[i]) {
      faults.push(:sharp_bend(i - 1))
    }
  }

  faults
}

fn close_bends(asked: Terms, points: [Point]) -> List<Fault> {
  var faults = List<Fault>()
  for i in 3..points.size {
    if not asked.allows_span(points[i - 2], points[i - 1]) { faults.push(:close_bends(i - 2)) }
  }

  faults
}

fn near_legs(asked: Terms, points: [Point]) -> List<Fault> {
  var faults = List<Fault>()
  for first in 1..points.size {
    for second in first + 2..points.size {
      if not asked.allows_leg(points[first - 1..first + 1], points[second - 1], points[second]) {
        faults.push(:near_legs(first, second))
      }
    }
  }

  faults
}

pub fn Fault.sentence(self, grid: Frame, asked: Terms) -> Text {
  match self {
    :trespass(leg, cover, centre) =>
      "Leg {leg} touches {cover.label} at {grid.easting(centre)},{grid.northing(centre)}."
    :over_edge(leg) => "Leg {leg} goes over the edge of the grid."
    :sharp_bend(bend) => "Bend {bend} turns more than {asked.max_bend}°."
    :close_bends(first) =>
      "Bends {first} and {first + 1} are less than {short(Metres.units(asked.min_span))} m apart."
    :near_legs(first, second) => "Legs {first} and {second} come too near each other."
  }
}
