// Reads an Esri ASCII grid, which every GIS can export: a few header lines, and then a number for
// each cell, row by row from the north.
import decimal
import ./frame { Coordinate, Frame, Metres, Place }
import ./geometry { Width, max_extent }
import ./problem { Problem }

// `cells` is in the frame's order, which starts in the south.
pub data Raster<T> { frame: Frame, cells: List<T> }

// A number in a grid, as it's written and as the nearest float.
pub type Number { text: Str, pub readonly value: F64 }

fn Number.new(text: Str) -> Number? {
  Number { text, value: try (text.to_float() else text.to_inf_or_nan()) }
}

// Returns none if there's a fraction. A float would round a long id to its neighbour's.
pub fn Number.whole(self) -> Int? { decimal.read(@text, 0) }

// A float layer's usual mark for no data is an F32's limit, which is printed to any length.
const near_f32_limit = 3.4e38

fn Number.is_same_mark(self, other: Number) -> Bool {
  if @value.is_nan() { return other.value.is_nan() }
  if @value <= -near_f32_limit { return other.value <= -near_f32_limit }
  if @value >= near_f32_limit { return other.value >= near_f32_limit }
  @value == other.value and @whole() == other.whole()
}

// The format's mark for no data, if the header gives none.
const default_no_data = "-9999"

const header_keys: List<Text> = [
  "ncols", "nrows", "xllcorner", "yllcorner", "xllcenter", "yllcenter", "cellsize", "nodata_value",
]

type Header { values: Map<Text, Text> = Map() }

// `convert` is given a finite number, or none for a cell with no data. It returns none to refuse a
// value, and then the problem says what was `expected`.
pub fn parse<T: Plain>(text: Str, expected: Str, convert: fn(Number?) -> T?) -> Raster<T> {
  (header, body) = split_header(text.trim_prefix("\u{feff}"))
  frame = header.frame()
  no_data = header.values.get("nodata_value") else default_no_data
  no_data_number = Number(no_data)

  var cells = List<T>()
  for word in body.words() {
    number = Number(word)
    is_missing = word == no_data
      or (no_data_number is some(mark) and number is some(found) and mark.is_same_mark(found))
    cell = if is_missing {
      convert(none)
    } else if number is some(found) and found.value.is_finite() {
      convert(found)
    } else {
      none
    }

    cells.push(cell else {
      (row, column) = (cells.size / frame.columns + 1, cells.size % frame.columns + 1)
      fail Problem { message: "row {row}, column {column}: expected {expected}, but found {word}" }
    })
  }

  if cells.size != frame.cell_count() {
    fail Problem { message: "expected {frame.cell_count()} cells, but found {cells.size}" }
  }

  // Reversing it all and then each row puts the southern row first.
  cells.reverse()
  for row in 0..frame.rows { cells[frame.cell(0, row)..frame.cell(0, row + 1)].reverse() }
  Raster { frame, cells }
}

fn split_header(text: Str) -> (Header, Str) {
  var header = Header {}, rest = text.trim_start()
  loop {
    (line, after) = rest.cut('\n')
    key = (line.words().first() else break).lower_ascii()
    if not header_keys.has(key) { break }
    [_, value] = line.words().list() else fail Problem { message: "{key} needs one value" }
    if header.values.has(key) { fail Problem { message: "{key} is given twice" } }
    header.values[key] = value
    rest = (after else "").trim_start()
  }

  (header, rest)
}

fn Header.frame(self) -> Frame {
  columns = @count("ncols")
  rows = @count("nrows")
  cell_size = @cell_size()
  if max(columns, rows) * cell_size > max_extent {
    fail Problem { message: "the grid is more than 1,000 km across" }
  }

  corner = Place { easting: @edge("x", cell_size), northing: @edge("y", cell_size) }
  Frame { columns, rows, cell_size, corner }
}

fn Header.number(self, key: Str) -> F64 {
  text = @values.get(key) else fail Problem { message: "the header has no {key}" }
  text.to_float() else fail Problem { message: "{key} must be a number" }
}

fn Header.count(self, key: Str) -> Width {
  number = @number(key)
  if number.to_int(1, max_extent) is some(count) and F64(count) == number { return count }
  fail Problem { message: "{key} must be a whole number from 1 to {max_extent.with_commas()}" }
}

// Rounding the size would shift the far cells, so only a float's own error is forgiven.
fn Header.cell_size(self) -> Width {
  centimetres = @number("cellsize") * 100.0
  if centimetres.round().to_int(1, max_extent) is some(size)
      and (F64(size) - centimetres).abs() < 1e-7 {
    return size
  }

  fail Problem {
    message: "cellsize must be in metres, from 0.01 to 1,000,000, with at most two decimals",
  }
}

// The grid's western or southern edge. A header may give the corner cell's centre in its place.
fn Header.edge(self, axis: Str, cell_size: Width) -> Coordinate {
  (corner, centre) = ("{axis}llcorner", "{axis}llcenter")
  if @values.has(corner) and @values.has(centre) {
    fail Problem { message: "the header has both {corner} and {centre}" }
  }

  metres = if @values.has(centre) {
    @number(centre) - F64(cell_size) / 200.0
  } else {
    @number(corner)
  }

  if Metres.from_float(metres, :half_even) is some(rounded)
      and Coordinate.of(rounded) is some(edge) {
    return edge
  }

  fail Problem { message: "{corner} is out of range" }
}
