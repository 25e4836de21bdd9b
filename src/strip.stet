// A leg's strip in floating point, for measuring. Whether a strip is allowed is decided exactly, by
// `Leg.touches`.
import ./frame { Frame }
import ./geometry { Leg }

// A stretch from west to east.
pub data Span { west: F64, east: F64 }

// (side_x, side_y) leads from the centre line straight to the strip's edge.
pub type Strip { x1: F64, y1: F64, x2: F64, y2: F64, radius: F64, side_x: F64, side_y: F64 }

// How finely `each_piece` slices a row of cells, and how finely at least it slices a thinner band.
const slices_per_row = 256.0
const min_slices = 128

pub fn Strip.new(leg: Leg) -> Strip {
  (x1, y1, x2, y2) = (F64(leg.from.x), F64(leg.from.y), F64(leg.to.x), F64(leg.to.y))
  radius = F64(leg.width) / 2.0
  scale = if leg.from == leg.to { 0.0 } else { radius / leg.length() }
  Strip { x1, y1, x2, y2, radius, side_x: (y1 - y2) * scale, side_y: (x2 - x1) * scale }
}

pub fn Strip.south(self) -> F64 { min(@y1, @y2) - @radius }

pub fn Strip.north(self) -> F64 { max(@y1, @y2) + @radius }

// Where the line at height y crosses the strip. If it misses, west is more than east.
fn Strip.cut(self, y: F64) -> Span {
  var span = Span { west: F64.infinity(), east: -F64.infinity() }
  for (end_x, end_y) in [(@x1, @y1), (@x2, @y2)] {
    squared = @radius * @radius - (y - end_y) * (y - end_y)
    if squared >= 0.0 { span.include(end_x, squared.sqrt()) }
  }

  if @y1 == @y2 { return span }
  for side in [-1.0, 1.0] {
    along = (y - @y1 - side * @side_y) / (@y2 - @y1)
    if 0.0 <= along <= 1.0 {
      span.include(@x1 + side * @side_x + along * (@x2 - @x1), 0.0)
    }
  }

  span
}

// How far west and east the strip reaches between two heights.
pub fn Strip.reach(self, south: F64, north: F64) -> Span {
  (low, high) = (@cut(south), @cut(north))
  var span = Span { west: min(low.west, high.west), east: max(low.east, high.east) }
  if south <= @y1 <= north { span.include(@x1, @radius) }
  if south <= @y2 <= north { span.include(@x2, @radius) }
  span
}

// How far inside the strip's sides (x, y) is, as if the leg had no ends.
pub fn Strip.depth(self, x: F64, y: F64) -> F64 {
  @radius - ((x - @x1) * @side_x + (y - @y1) * @side_y).abs() / @radius
}

fn Span.include(edit self, x: F64, reach: F64) {
  @west = min(@west, x - reach)
  @east = max(@east, x + reach)
}

// Slices the ground under `legs` into thin pieces, and passes `visit` each one's column, row and
// area in square metres. Ground under several legs is passed once. The strips have to be on the
// grid.
pub fn each_piece(frame: Frame, legs: [Leg], visit: fn(Int, Int, F64)) {
  size = F64(frame.cell_size)
  strips = legs.map(leg => Strip(leg))

  // No band crosses a row's edge or a strip's, so a leg that runs due east is measured exactly.
  var edges = List.filled_by(frame.rows + 1, row => F64(row) * size)
  for strip in strips {
    edges.extend([
      strip.y1 - strip.radius,
      strip.y1 + strip.radius,
      strip.y2 - strip.radius,
      strip.y2 + strip.radius,
    ])
  }

  edges.sort_by(y => y)
  edges.dedup()

  var spans = List<Span>()
  for band in 1..edges.size {
    (south, north) = (edges[band - 1], edges[band])
    crossing = strips.filter(strip => strip.south() < north and south < strip.north())
    if crossing.is_empty() { continue }
    row = whole((south + north) / 2.0 / size)
    slices = max(whole((north - south) / size * slices_per_row), min_slices)
    height = (north - south) / F64(slices)
    for slice in 0..slices {
      spans.clear()
      for strip in crossing { spans.push(strip.cut(south + (F64(slice) + 0.5) * height)) }
      each_length(
        frame,
        edit spans,
        (column, length) => visit(column, row, length * height / 10_000.0),
      )
    }
  }
}

// Passes `visit` each column under the spans, and how much of it they cover together.
fn each_length(frame: Frame, edit spans: [Span], visit: fn(Int, F64)) {
  size = F64(frame.cell_size)
  spans.sort_by(span => span.west)
  var done = 0.0
  for span in spans {
    west = max(span.west, done)
    if west >= span.east { continue }

    // A strip may end just on the grid's eastern edge.
    for column in whole(west / size)..min(whole(span.east / size) + 1, frame.columns) {
      visit(column, min(span.east, F64(column + 1) * size) - max(west, F64(column) * size))
    }

    done = span.east
  }
}

// Rounds down.
pub fn whole(x: F64) -> Int {
  x.floor().to_int() else panic("a site's measurements fit in an Int")
}
