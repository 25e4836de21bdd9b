// Every way in which a line breaks a route's rules. Legs and bends are numbered from 1.
import ./footprint
import ./frame { Frame, Metres, short }
import ./geometry { Leg, Point, Width }
import ./line
import ./route
import ./site { Cover, Site }
import ./terms { Terms }

pub type Fault =
  | trespass(leg: Int, cover: Cover, centre: Point)
  | over_edge(leg: Int)
  | sharp_bend(bend: Int)
  | close_bends(first: Int)
  | near_legs(first: Int, second: Int)

// Returns the faults in the order that they're reported.
pub fn find(land: Site, asked: Terms, points: [Point]) -> List<Fault> {
  claim if points.size >= 2 and line.has_no_idle_points(points) and asked.has_ends_of(points) {
    result.is_empty() == route.is_allowed(land, asked, points)
  }

  ground_faults(land, asked, points)
    + sharp_bends(asked, points)
    + close_bends(asked, points)
    + near_legs(asked, points)
}

spec fn touches_cover(land: Site, leg: Leg, cover: Cover, column: Int, row: Int) -> Bool {
  0 <= column < land.frame.columns
    and 0 <= row < land.frame.rows
    and land.cells[row * land.frame.columns + column].cover == cover
    and leg.touches(land.frame.rect(column, row))
}

spec fn avoids(land: Site, leg: Leg, cover: Cover) -> Bool {
  every row in 0..land.frame.rows { avoids_in_row(land, leg, cover, row) }
}

spec fn avoids_in_row(land: Site, leg: Leg, cover: Cover, row: Int) -> Bool {
  every column in 0..land.frame.columns { not touches_cover(land, leg, cover, column, row) }
}

spec fn is_leg_clear(land: Site, leg: Leg) -> Bool {
  avoids(land, leg, :home)
    and avoids(land, leg, :wetland)
    and avoids(land, leg, :unsurveyed)
    and land.frame.has_room(leg.from, leg.width)
    and land.frame.has_room(leg.to, leg.width)
}

fn ground_faults(land: Site, asked: Terms, points: [Point]) -> List<Fault> {
  claim if points.size >= 2 {
    result.is_empty() == footprint.is_clear(land, points, asked.width)
  }

  var faults = List<Fault>()
  for i in 1..points.size {
    invariant if i <= points.size {
      faults.is_empty()
        == every j in 1..i { is_leg_clear(land, footprint.leg_to(points, j, asked.width)) }
    }

    faults.append(leg_faults(land, footprint.leg_to(points, i, asked.width), i))
  }

  proof clear_leg_by_leg(land, points, asked.width)
  faults
}

proof fn clear_leg_by_leg(land: Site, points: [Point], width: Width) {
  claim if points.size >= 2 {
    footprint.is_clear(land, points, width)
      == every i in 1..points.size { is_leg_clear(land, footprint.leg_to(points, i, width)) }
  }

  if footprint.is_clear(land, points, width) {
    prove every i in 1..points.size { is_leg_clear(land, footprint.leg_to(points, i, width)) } by {
      leg = footprint.leg_to(points, i, width)
      prove every cover in [Cover.home, :wetland, :unsurveyed] { avoids(land, leg, cover) } by {
        prove every row in 0..land.frame.rows { avoids_in_row(land, leg, cover, row) } by {
          prove every column in 0..land.frame.columns {
            not touches_cover(land, leg, cover, column, row)
          } by {
            prove not (footprint.touches_cell(land.frame, points, width, column, row)
              and land.cell(column, row).cover.is_forbidden)
          }
        }
      }
    }
  }
}

fn leg_faults(land: Site, leg: Leg, number: Int) -> List<Fault> {
  claim result.is_empty() == is_leg_clear(land, leg)

  var faults = List<Fault>()
  for cover in [Cover.home, :wetland, :unsurveyed] {
    if nearest_touched(land, leg, cover) is some(centre) {
      faults.push(:trespass(number, cover, centre))
    }
  }

  if not land.frame.has_room_for(leg) { faults.push(:over_edge(number)) }

  faults
}

// Of the cells with this cover that the leg touches, returns the centre that's nearest its start.
// Ties go to the first that's found, which is the furthest south, and then west.
fn nearest_touched(land: Site, leg: Leg, cover: Cover) -> Point? {
  claim (result is none) == avoids(land, leg, cover)

  size = land.frame.cell_size
  var nearest: Point? = none
  footprint.cells_in_reach(land.frame, leg).each_cell((column, row) => {
    invariant if nearest is none {
      every y in 0..land.frame.rows {
        every x in 0..land.frame.columns {
          if y < row or (y == row and x < column) { not touches_cover(land, leg, cover, x, y) }
        }
      }
    } else {
      not avoids(land, leg, cover)
    }

    if land.cell(column, row).cover != cover or not leg.touches(land.frame.rect(column, row)) {
      return
    }

    prove touches_cover(land, leg, cover, column, row)
    centre = Point { x: column * size + size / 2, y: row * size + size / 2 }
    if nearest is some(best)
        and leg.from.squared_distance(best) <= leg.from.squared_distance(centre) {
      return
    }

    nearest = centre
  })

  nearest
}

fn sharp_bends(asked: Terms, points: [Point]) -> List<Fault> {
  claim result.is_empty() == every i in 2..points.size {
    geometry.bend_angle(points[i - 2], points[i - 1], points[i]) <= asked.max_bend
  }

  var faults = List<Fault>()
  for i in 2..points.size {
    if not asked.allows_turn(points[i - 2], points[i - 1], points[i]) {
      faults.push(:sharp_bend(i - 1))
    }
  }

  faults
}

fn close_bends(asked: Terms, points: [Point]) -> List<Fault> {
  claim result.is_empty()
    == every i in 3..points.size { asked.allows_span(points[i - 2], points[i - 1]) }

  var faults = List<Fault>()
  for i in 3..points.size {
    if not asked.allows_span(points[i - 2], points[i - 1]) { faults.push(:close_bends(i - 2)) }
  }

  faults
}

fn near_legs(asked: Terms, points: [Point]) -> List<Fault> {
  claim result.is_empty() == asked.allows_legs(points)

  var faults = List<Fault>()
  for first in 1..points.size {
    invariant if first <= points.size {
      faults.is_empty() == every i in 1..first {
        every j in i + 2..points.size { are_legs_apart(asked, points, i, j) }
      }
    }

    spec had_none = faults.is_empty()
    for second in first + 2..points.size {
      invariant faults.is_empty()
        == (had_none and every j in first + 2..second { are_legs_apart(asked, points, first, j) })

      if not are_legs_apart(asked, points, first, second) { faults.push(:near_legs(first, second)) }
    }
  }

  faults
}

fn are_legs_apart(asked: Terms, points: [Point], first: Int, second: Int) -> Bool {
  asked.allows_pair(points[first - 1], points[first], points[second - 1], points[second])
}

pub fn Fault.sentence(self, grid: Frame, asked: Terms) -> Text {
  match self {
    :trespass(leg, cover, centre) =>
      "Leg {leg} touches {cover.label} at {grid.easting(centre)},{grid.northing(centre)}."
    :over_edge(leg) => "Leg {leg} goes over the edge of the grid."
    :sharp_bend(bend) => "Bend {bend} turns more than {asked.max_bend}°."
    :close_bends(first) =>
      "Bends {first} and {first + 1} are less than {short(Metres.units(asked.min_span))} m apart."
    :near_legs(first, second) => "Legs {first} and {second} come too near each other."
  }
}
