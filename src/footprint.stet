// Exactly which ground a corridor touches. Whatever the search believes, this decides.
import ./block { Block }
import ./frame { Frame }
import ./geometry { Leg, Point, Rect, Width }
import ./site { Site }

// `cover` is the kind of forbidden ground that the corridor touches, or none if it leaves the grid.
pub data Trespass { cover: site.Cover? }

pub fn leg_to(points: [Point], index: Int, width: Width) -> Leg {
  Leg { from: points[index - 1], to: points[index], width }
}

pub fn touches_cell(frame: Frame, points: [Point], width: Width, column: Int, row: Int) -> Bool {
  rect = frame.rect(column, row)
  any i in 1..points.size { leg_to(points, i, width).touches(rect) }
}

// The strip is on the grid, and touches no forbidden cell.
pub spec fn is_clear(land: Site, points: [Point], width: Width) -> Bool {
  every point in points { land.frame.has_room(point, width) } and every row in 0..land.frame.rows {
    is_row_clear(land, points, width, row, land.frame.columns)
  }
}

// The strip touches a cell of this parcel.
pub spec fn needs_parcel(land: Site, points: [Point], width: Width, parcel: Int) -> Bool {
  any row in 0..land.frame.rows {
    row_needs(land, points, width, parcel, row, land.frame.columns)
  }
}

spec fn is_row_clear(land: Site, points: [Point], width: Width, row: Int, columns: Int) -> Bool {
  every column in 0..columns {
    not (touches_cell(land.frame, points, width, column, row)
      and land.cell(column, row).cover.is_forbidden)
  }
}

spec fn row_needs(
  land: Site,
  points: [Point],
  width: Width,
  parcel: Int,
  row: Int,
  columns: Int,
) -> Bool {
  any column in 0..columns {
    touches_cell(land.frame, points, width, column, row) and land.cell(column, row).parcel == parcel
  }
}

// Returns, for each of the site's parcels, whether the corridor through `points` touches it.
pub fn touched_parcels(land: Site, points: [Point], width: Width) -> List<Bool> {
  claim succeeds == is_clear(land, points, width)
  claim if succeeds {
    result.size == land.parcels.size and every parcel in 0..result.size {
      result[parcel] == needs_parcel(land, points, width, parcel)
    }
  }

  if not points.all(point => land.frame.has_room(point, width)) { fail Trespass { cover: none } }
  var touched = List.filled(land.parcels.size, false)
  for row in 0..land.frame.rows { mark_row(land, points, width, row, edit touched) }

  touched
}

fn mark_row(land: Site, points: [Point], width: Width, row: Int, edit touched: [Bool]) {
  require 0 <= row < land.frame.rows
  claim succeeds == is_row_clear(land, points, width, row, land.frame.columns)
  claim if succeeds {
    every parcel in 0..touched.size {
      touched[parcel]
        == ((old touched)[parcel]
          or row_needs(land, points, width, parcel, row, land.frame.columns))
    }
  }

  (first, after) = columns_in_reach(land.frame, points, width, row)
  for column in first..after {
    invariant every parcel in 0..touched.size {
      touched[parcel]
        == ((old touched)[parcel]
          or row_needs(land, points, width, parcel, row, min(column, land.frame.columns)))
    }

    if not touches_cell(land.frame, points, width, column, row) { continue }
    cell = land.cell(column, row)
    if cell.cover.is_forbidden { fail Trespass { cover: cell.cover } }
    touched[cell.parcel] = true
  }
}

// The first column of the row that the strip may reach, and the one after the last.
fn columns_in_reach(grid: Frame, points: [Point], width: Width, row: Int) -> (Int, Int) {
  require 0 <= row < grid.rows
  claim result.0 >= 0 and result.1 <= grid.columns
  claim every column in 0..grid.columns {
    if touches_cell(grid, points, width, column, row) { result.0 <= column < result.1 }
  }

  var first: Int = grid.columns, after = 0
  for i in 1..points.size {
    invariant every j in 1..i {
      reach = cells_in_reach(grid, leg_to(points, j, width))
      if reach.has_row(row) { first <= reach.west and reach.east <= after }
    }

    reach = cells_in_reach(grid, leg_to(points, i, width))
    if reach.has_row(row) {
      (first, after) = (min(first, reach.west), max(after, reach.east))
    }
  }

  (first, after)
}

// The cells that a leg's strip may touch.
pub fn cells_in_reach(grid: Frame, leg: Leg) -> Block {
  claim result.west >= 0 and result.east <= grid.columns
  claim result.south >= 0 and result.north <= grid.rows
  claim every row in 0..grid.rows {
    every column in 0..grid.columns {
      if leg.touches(grid.rect(column, row)) { result.has(column, row) }
    }
  } by {
    geometry.touched_is_in_reach(leg, grid.rect(column, row))
  }

  Leg { from, to, width } = leg
  Block {
    west: max(min(from.x, to.x) - width, 0) / grid.cell_size,
    south: max(min(from.y, to.y) - width, 0) / grid.cell_size,
    east: min((max(from.x, to.x) + width) / grid.cell_size + 1, grid.columns),
    north: min((max(from.y, to.y) + width) / grid.cell_size + 1, grid.rows),
  }
}

// The rest says what `is_clear` and `needs_parcel` mean on the ground, without the code that they
// call.

// Some point of the cell is nearer than half the width to some point of the centre line.
pub spec fn covers_cell(
  frame: Frame,
  points: [Point],
  width: Width,
  column: Int,
  row: Int,
) -> Bool {
  if not (0 <= column < frame.columns and 0 <= row < frame.rows) { return false }
  size = frame.cell_size
  square = Rect {
    west: column * size,
    south: row * size,
    east: column * size + size,
    north: row * size + size,
  }

  any i in 1..points.size {
    geometry.covers_some(Leg { from: points[i - 1], to: points[i], width }, square)
  }
}

// A clear strip covers nothing but open ground and roads.
pub proof fn clear_is_off_forbidden_ground(
  land: Site,
  points: [Point],
  width: Width,
  column: Int,
  row: Int,
) {
  require land.cells.size == land.frame.columns * land.frame.rows
  require is_clear(land, points, width), covers_cell(land.frame, points, width, column, row)
  claim land.cells[row * land.frame.columns + column].cover is :open | :road

  touching_is_covering(land.frame, points, width, column, row)
}

// A parcel is needed just when the strip covers some of one of its cells.
pub proof fn needed_is_covered(land: Site, points: [Point], width: Width, parcel: Int) {
  require land.cells.size == land.frame.columns * land.frame.rows
  claim needs_parcel(land, points, width, parcel) == any row in 0..land.frame.rows {
    any column in 0..land.frame.columns {
      covers_cell(land.frame, points, width, column, row)
        and land.cells[row * land.frame.columns + column].parcel == parcel
    }
  }

  prove every row in 0..land.frame.rows {
    every column in 0..land.frame.columns {
      touches_cell(land.frame, points, width, column, row)
        == covers_cell(land.frame, points, width, column, row)
    }
  } by {
    touching_is_covering(land.frame, points, width, column, row)
  }
}

proof fn touching_is_covering(frame: Frame, points: [Point], width: Width, column: Int, row: Int) {
  require 0 <= column < frame.columns, 0 <= row < frame.rows
  claim touches_cell(frame, points, width, column, row)
    == covers_cell(frame, points, width, column, row)

  rect = frame.rect(column, row)
  prove every i in 1..points.size {
    leg_to(points, i, width).touches(rect) == geometry.covers_some(leg_to(points, i, width), rect)
  } by {
    geometry.touching_is_exact(leg_to(points, i, width), rect)
  }
}
