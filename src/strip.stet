// A leg's strip in floating point, for measuring. Whether a strip is allowed is decided exactly, by
// `Leg.touches`.
import ./frame { Frame }
import ./geometry { Leg, Point }

// A stretch from west to east.
pub data Span { west: F64, east: F64 }

// (side_x, side_y) leads from the centre line straight to the strip's edge.
pub type Strip { x1: F64, y1: F64, x2: F64, y2: F64, radius: F64, side_x: F64, side_y: F64 }

// How finely `area_under` slices a band in which the edge of the strips curves or has a corner.
const curved_slices = 256

pub fn Strip.new(leg: Leg) -> Strip {
  radius = F64(leg.width) / 2.0
  Strip.between(F64(leg.from.x), F64(leg.from.y), F64(leg.to.x), F64(leg.to.y), radius)
}

fn Strip.between(x1: F64, y1: F64, x2: F64, y2: F64, radius: F64) -> Strip {
  length = ((x2 - x1) * (x2 - x1) + (y2 - y1) * (y2 - y1)).sqrt()
  scale = if length == 0.0 { 0.0 } else { radius / length }
  Strip { x1, y1, x2, y2, radius, side_x: (y1 - y2) * scale, side_y: (x2 - x1) * scale }
}

pub fn Strip.south(self) -> F64 { min(@y1, @y2) - @radius }

pub fn Strip.north(self) -> F64 { max(@y1, @y2) + @radius }

// Where the line at height y crosses the strip. If it misses, west is more than east.
fn Strip.cut(self, y: F64) -> Span {
  var span = Span { west: F64.infinity(), east: -F64.infinity() }
  for (end_x, end_y) in [(@x1, @y1), (@x2, @y2)] {
    squared = @radius * @radius - (y - end_y) * (y - end_y)
    if squared >= 0.0 { span.include(end_x, squared.sqrt()) }
  }

  if @y1 == @y2 { return span }
  for side in [-1.0, 1.0] {
    along = (y - @y1 - side * @side_y) / (@y2 - @y1)
    if 0.0 <= along <= 1.0 {
      span.include(@x1 + side * @side_x + along * (@x2 - @x1), 0.0)
    }
  }

  span
}

// How far west and east the strip reaches between two heights.
pub fn Strip.reach(self, south: F64, north: F64) -> Span {
  (low, high) = (@cut(south), @cut(north))
  var span = Span { west: min(low.west, high.west), east: max(low.east, high.east) }
  if south <= @y1 <= north { span.include(@x1, @radius) }
  if south <= @y2 <= north { span.include(@x2, @radius) }
  span
}

// How far inside the strip's sides (x, y) is, as if the leg had no ends.
pub fn Strip.depth(self, x: F64, y: F64) -> F64 {
  @radius - ((x - @x1) * @side_x + (y - @y1) * @side_y).abs() / @radius
}

fn Span.include(edit self, x: F64, reach: F64) {
  @west = min(@west, x - reach)
  @east = max(@east, x + reach)
}

// Passes `visit` the column and row of each cell under `legs`, and how many square metres of it
// they cover. Ground under several legs counts once. The strips have to be on the grid.
pub fn each_piece(frame: Frame, legs: [Leg], visit: fn(Int, Int, F64)) {
  size = F64(frame.cell_size)
  strips = legs.map(leg => Strip(leg))
  for row in 0..frame.rows {
    (south, north) = (F64(row) * size, F64(row + 1) * size)
    var by_column = Map<Int, List<Strip>>()
    for strip in strips {
      if north <= strip.south() or strip.north() <= south { continue }
      span = strip.reach(south, north)

      // A strip may end just on the grid's edge.
      first = max(whole(span.west / size), 0)
      last = min(whole(span.east / size), frame.columns - 1)
      for column in first..=last { by_column.get_or_insert(column, []).push(strip) }
    }

    for column, crossing in by_column {
      cell = Square { west: F64(column) * size, south, east: F64(column + 1) * size, north }
      visit(column, row, area_under(crossing, cell) / 10_000.0)
    }
  }
}

type Square { west: F64, south: F64, east: F64, north: F64 }

// Adds up slices that run from west to east. Under the straight part of one strip, each band holds
// a trapezium, which a single slice measures exactly.
fn area_under(strips: [Strip], cell: Square) -> F64 {
  is_straight =
    strips.any(strip => strip.fills(cell)) or (strips is [only] and not only.has_end_near(cell))
  slices = if is_straight { 1 } else { curved_slices }
  edges = band_edges(strips, cell)

  var area = 0.0
  for band in 1..edges.size {
    height = (edges[band] - edges[band - 1]) / F64(slices)
    for slice in 0..slices {
      y = edges[band - 1] + (F64(slice) + 0.5) * height
      area += height * length_covered(strips.map(strip => strip.cut(y)), cell.west, cell.east)
    }
  }

  area
}

// Divides the cell at each height where a round end stops, or a strip's side enters or leaves it.
fn band_edges(strips: [Strip], cell: Square) -> List<F64> {
  var edges: List<F64> = [cell.south, cell.north]
  for strip in strips {
    Strip { x1, y1, x2, y2, radius, side_x, side_y } = strip
    for side in [-1.0, 1.0] {
      edges.extend([y1 + side * radius, y2 + side * radius])
      if x1 == x2 { continue }
      for x in [cell.west, cell.east] {
        edges.push(y1 + side * side_y + (x - x1 - side * side_x) / (x2 - x1) * (y2 - y1))
      }
    }
  }

  edges.filter(y => cell.south <= y <= cell.north).sorted_by(y => y)
}

fn Strip.fills(self, cell: Square) -> Bool {
  [@cut(cell.south), @cut(cell.north)].all(
    span => span.west <= cell.west and cell.east <= span.east
  )
}

// Whether the cell overlaps the square around either round end.
fn Strip.has_end_near(self, cell: Square) -> Bool {
  [(@x1, @y1), (@x2, @y2)].any(((x, y)) => {
    cell.west - @radius < x < cell.east + @radius
      and cell.south - @radius < y < cell.north + @radius
  })
}

// How much of the way between two different points is at least `radius` from the `other` line.
pub fn length_outside(from: Point, to: Point, other: [Point], radius: F64) -> F64 {
  (dx, dy, length) = (to.x - from.x, to.y - from.y, from.distance(to))

  // Turn the map so that the way runs due east from the origin.
  turned = other.map(point => {
    (x, y) = (point.x - from.x, point.y - from.y)
    (F64(x * dx + y * dy) / length, F64(y * dx - x * dy) / length)
  })

  var near = List<Span>()
  for i in 1..turned.size {
    ((x1, y1), (x2, y2)) = (turned[i - 1], turned[i])
    strip = Strip.between(x1, y1, x2, y2, radius)
    if strip.south() < 0.0 < strip.north() { near.push(strip.cut(0.0)) }
  }

  // Rounding can make the parts add up to more than the whole.
  max(length - length_covered(near, 0.0, length), 0.0)
}

// How much of the stretch from `west` to `east` the spans cover together.
fn length_covered(take spans: List<Span>, west: F64, east: F64) -> F64 {
  spans.sort_by(span => span.west)
  var length = 0.0, done = west
  for span in spans {
    (start, end) = (max(span.west, done), min(span.east, east))
    if start >= end { continue }
    length += end - start
    done = end
  }

  length
}

// Rounds down.
pub fn whole(x: F64) -> Int {
  x.floor().to_int() else panic("a site's measurements fit in an Int")
}
