// Exactly which ground a corridor touches. Whatever the search believes, this decides.
import ./frame { Frame }
import ./geometry { Leg, Point, Width }
import ./site { Site }

// `cover` is the kind of forbidden ground that the corridor touches, or none if it leaves the grid.
pub data Trespass { cover: site.Cover? }

pub fn leg_to(points: [Point], index: Int, width: Width) -> Leg {
  Leg { from: points[index - 1], to: points[index], width }
}

pub fn touches_cell(frame: Frame, points: [Point], width: Width, column: Int, row: Int) -> Bool {
  rect = frame.rect(column, row)
  any i in 1..points.size { leg_to(points, i, width).touches(rect) }
}

// Returns, for each of the site's parcels, whether the corridor through `points` touches it.
pub fn touched_parcels(land: Site, points: [Point], width: Width) -> List<Bool> {
  if not points.all(point => land.frame.has_room(point, width)) { fail Trespass { cover: none } }
  var touched = List.filled(land.parcels.size, false)
  for row in 0..land.frame.rows {
    for column in 0..land.frame.columns {
      if not touches_cell(land.frame, points, width, column, row) { continue }
      cell = land.cell(column, row)
      if cell.cover.is_forbidden { fail Trespass { cover: cell.cover } }
      touched[cell.parcel] = true
    }
  }

  touched
}
