// Where a site's grid lies on the map, and how its cells are numbered: row by row, from the
// south-west corner.
import ./geometry { Distance, Leg, Point, Rect, Width, max_extent }

pub type Metres = Decimal(2)

// No map projection comes near a million kilometres, and sums of these can't overflow.
pub type Coordinate = Metres where -1_000_000_000 <= it <= 1_000_000_000

// A place in the map's own coordinates.
pub data Place { easting: Coordinate, northing: Coordinate }

pub Place is Shown {
  fn text(self) -> Text { "{short(@easting)},{short(@northing)}" }
}

pub Place is FromText {
  misfit = "must be an easting and a northing with at most two decimals, as in 500120,4100350.5"

  fn read(text: Str) -> Place? {
    (easting, northing) = text.cut(',')
    Place {
      easting: try Coordinate.of(try Metres.read(easting.trim())),
      northing: try Coordinate.of(try Metres.read((try northing).trim())),
    }
  }
}

pub fn short(length: Metres) -> Text { length.text().without_trailing_zeros() }

pub data Frame { columns: Width, rows: Width, cell_size: Width, corner: Place }
  where columns * cell_size <= max_extent, rows * cell_size <= max_extent

pub fn Frame.cell_count(self) -> Int { @columns * @rows }

pub fn Frame.width(self) -> Distance { @columns * @cell_size }

pub fn Frame.height(self) -> Distance { @rows * @cell_size }

pub fn Frame.half_cell(self) -> Width { @cell_size.ceil_div(2) }

pub fn Frame.cell(self, column: Int, row: Int) -> Int { row * @columns + column }

pub fn Frame.rect(self, column: Int, row: Int) -> Rect {
  Rect {
    west: column * @cell_size,
    south: row * @cell_size,
    east: (column + 1) * @cell_size,
    north: (row + 1) * @cell_size,
  }
}

pub fn Frame.bounds(self) -> Rect { Rect { west: 0, south: 0, east: @width(), north: @height() } }

// The part of the grid that's no more than `margin` beyond the box around two points.
pub fn Frame.around(self, a: Point, b: Point, margin: Int) -> Rect {
  Rect {
    west: max(min(a.x, b.x) - margin, 0),
    south: max(min(a.y, b.y) - margin, 0),
    east: min(max(a.x, b.x) + margin, @width()),
    north: min(max(a.y, b.y) + margin, @height()),
  }
}

// Returns none for a position that's off the grid.
pub fn Frame.point(self, x: Int, y: Int) -> Point? {
  if 0 <= x < @width() and 0 <= y < @height() { Point { x, y } } else { none }
}

// The same, for a position on the map. It needn't be a `Place`, since a grid may reach past the
// largest `Coordinate`, and so may a bend.
pub fn Frame.point_at(self, easting: Metres, northing: Metres) -> Point? {
  x = try easting.checked_sub(@corner.easting)
  y = try northing.checked_sub(@corner.northing)
  @point(x.units, y.units)
}

pub fn Frame.easting(self, point: Point) -> Metres { @corner.easting + Metres.units(point.x) }

pub fn Frame.northing(self, point: Point) -> Metres { @corner.northing + Metres.units(point.y) }

// Whether the point is at least half of `width` inside every edge of the grid.
pub fn Frame.has_room(self, point: Point, width: Width) -> Bool {
  2 * min(min(point.x, @width() - point.x), min(point.y, @height() - point.y)) >= width
}

// Whether the leg's whole strip is on the grid.
pub fn Frame.has_room_for(self, leg: Leg) -> Bool {
  @has_room(leg.from, leg.width) and @has_room(leg.to, leg.width)
}

// If both ends of a leg have room, so does the point that's `along / scale` of the way between
// them.
pub proof fn room_lasts_along_a_leg(frame: Frame, leg: Leg, scale: Int, along: Int) {
  require scale > 0, 0 <= along <= scale
  require frame.has_room(leg.from, leg.width), frame.has_room(leg.to, leg.width)
  claim leg.width * scale
    <= 2 * (leg.from.x * (scale - along) + leg.to.x * along)
    <= (2 * frame.columns * frame.cell_size - leg.width) * scale
  claim leg.width * scale
    <= 2 * (leg.from.y * (scale - along) + leg.to.y * along)
    <= (2 * frame.rows * frame.cell_size - leg.width) * scale
}
