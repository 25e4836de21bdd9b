// Exactly which ground a corridor touches. Whatever the search believes, this decides.
import ./frame { Frame }
import ./geometry { Leg, Point, Rect, Width }
import ./site { Site }

// `cover` is the kind of forbidden ground that the corridor touches, or none if it leaves the grid.
pub data Trespass { cover: site.Cover? }

pub fn leg_to(points: [Point], index: Int, width: Width) -> Leg {
  Leg { from: points[index - 1], to: points[index], width }
}

pub fn touches_cell(frame: Frame, points: [Point], width: Width, column: Int, row: Int) -> Bool {
  rect = frame.rect(column, row)
  any i in 1..points.size { leg_to(points, i, width).touches(rect) }
}

// The strip is on the grid, and touches no forbidden cell.
pub spec fn is_clear(land: Site, points: [Point], width: Width) -> Bool {
  every point in points { land.frame.has_room(point, width) } and every row in 0..land.frame.rows {
    is_row_clear(land, points, width, row, land.frame.columns)
  }
}

// The strip touches a cell of this parcel.
pub spec fn needs_parcel(land: Site, points: [Point], width: Width, parcel: Int) -> Bool {
  any row in 0..land.frame.rows {
    row_needs(land, points, width, parcel, row, land.frame.columns)
  }
}

spec fn is_row_clear(land: Site, points: [Point], width: Width, row: Int, columns: Int) -> Bool {
  every column in 0..columns {
    not (touches_cell(land.frame, points, width, column, row)
      and land.cell(column, row).cover.is_forbidden)
  }
}

spec fn row_needs(
  land: Site,
  points: [Point],
  width: Width,
  parcel: Int,
  row: Int,
  columns: Int,
) -> Bool {
  any column in 0..columns {
    touches_cell(land.frame, points, width, column, row) and land.cell(column, row).parcel == parcel
  }
}

// Returns, for each of the site's parcels, whether the corridor through `points` touches it.
pub fn touched_parcels(land: Site, points: [Point], width: Width) -> List<Bool> {
  claim succeeds == is_clear(land, points, width)
  claim if succeeds {
    result.size == land.parcels.size and every parcel in 0..result.size {
      result[parcel] == needs_parcel(land, points, width, parcel)
    }
  }

  if not points.all(point => land.frame.has_room(point, width)) { fail Trespass { cover: none } }
  var touched = List.filled(land.parcels.size, false)
  for row in 0..land.frame.rows { mark_row(land, points, width, row, edit touched) }

  touched
}

fn mark_row(land: Site, points: [Point], width: Width, row: Int, edit touched: [Bool]) {
  claim succeeds == is_row_clear(land, points, width, row, land.frame.columns)
  claim if succeeds {
    every parcel in 0..touched.size {
      touched[parcel]
        == ((old touched)[parcel]
          or row_needs(land, points, width, parcel, row, land.frame.columns))
    }
  }

  for column in 0..land.frame.columns {
    if not touches_cell(land.frame, points, width, column, row) { continue }
    cell = land.cell(column, row)
    if cell.cover.is_forbidden { fail Trespass { cover: cell.cover } }
    touched[cell.parcel] = true
  }
}

// A point of the centre line and a point of the ground, in `scale`ths of a centimetre. The first is
// `along / scale` of the way down the leg that ends at point number `leg`. The second is (x, y),
// and lies in the cell at `column` and `row`.
pub spec data Sighting { leg: Int, scale: Int, along: Int, x: Int, y: Int, column: Int, row: Int }

// The sighting shows that the strip covers some of its cell.
pub spec fn Sighting.is_under_strip(self, frame: Frame, points: [Point], width: Width) -> Bool {
  size = frame.cell_size * @scale
  1 <= @leg < points.size
    and @scale > 0
    and 0 <= @along <= @scale
    and 0 <= @column < frame.columns
    and 0 <= @row < frame.rows
    and @column * size <= @x <= (@column + 1) * size
    and @row * size <= @y <= (@row + 1) * size
    and not geometry.is_half_width_away(
      Leg { from: points[@leg - 1], to: points[@leg], width },
      @scale,
      @along,
      @x,
      @y,
    )
}

// What `is_clear` and `needs_parcel` mean on the ground, said without the code that they call.
// Whatever is nearer than half the width to a clear line is open ground or a road, and its parcel
// is needed.
pub proof fn ground_under_a_clear_strip(land: Site, points: [Point], width: Width, seen: Sighting) {
  require land.cells.size == land.frame.columns * land.frame.rows
  require is_clear(land, points, width), seen.is_under_strip(land.frame, points, width)
  claim land.cells[seen.row * land.frame.columns + seen.column].cover is :open | :road
  claim needs_parcel(
    land,
    points,
    width,
    land.cells[seen.row * land.frame.columns + seen.column].parcel,
  )

  geometry.untouched_is_clear(
    leg_to(points, seen.leg, width),
    land.frame.rect(seen.column, seen.row),
    seen.scale,
    seen.along,
    seen.x,
    seen.y,
  )
  prove touches_cell(land.frame, points, width, seen.column, seen.row)
}
