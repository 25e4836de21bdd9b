// The site as SVG shapes, measured in cells, with y counting northward.
import markup
import ./site { Cell, Cover, Site }

pub table Paint | color: Str | label: Str {
  dear_ground   | "#a8875a"  | "dearer ground"
  road          | "#8d8d8d"  | "road"
  wetland       | "#6db3d9"  | "wetland"
  home          | "#7b2d8e"  | "home"
  no_data       | "#333333"  | "no data"
  parcel        | "#ffd23f"  | "parcel needed"
  corridor      | "#e0301e"  | "corridor"
}

// Shading is only a backdrop, so a large grid is sampled, to keep the file small.
const max_shaded_across = 250
const shades = 5

pub fn shading(land: Site) -> List<Html> {
  var low = F32.infinity(), high = F32(0)
  for cell in land.cells {
    if not cell.cover.is_forbidden { (low, high) = (min(low, cell.cost), max(high, cell.cost)) }
  }

  stride = max(land.frame.columns, land.frame.rows).ceil_div(max_shaded_across)
  var layers = List<Html>()
  for shade in 1..=shades {
    threshold = low + (high - low) * F32(shade) / F32(shades + 1)
    outline = area_path(land, stride, cell => not cell.cover.is_forbidden and cell.cost > threshold)
    layers.push("<path d='{outline}' fill='{Paint.dear_ground.color}' fill-opacity='0.16'/>")
  }

  layers
}

// Every cell is drawn, so that the map shows truly how near a corridor comes to forbidden ground.
pub fn features(land: Site) -> List<Html> {
  var layers = List<Html>()
  for (cover, paint) in [
    (Cover.road, Paint.road),
    (:wetland, :wetland),
    (:home, :home),
    (:unsurveyed, :no_data),
  ] {
    layers.push(
      "<path d='{area_path(land, 1, cell => cell.cover == cover)}' fill='{paint.color}'/>"
    )
  }

  layers
}

// A rectangle for each run of wanted cells, looking at every `stride`th cell in both directions.
pub fn area_path(land: Site, stride: Int, is_wanted: fn(Cell) -> Bool) -> Text {
  var path = ""
  for row in 0..land.frame.rows by stride {
    height = min(stride, land.frame.rows - row)
    each_run(
      land.frame.columns,
      stride,
      column => is_wanted(land.cell(column, row)),
      (west, east) => { path.add("M{west} {row}H{east}v{height}H{west}z") },
    )
  }

  path
}

pub fn property_lines(land: Site) -> Text {
  var path = ""
  for row in 1..land.frame.rows {
    each_run(
      land.frame.columns,
      1,
      column => land.is_property_line(column, row - 1, column, row),
      (west, east) => { path.add("M{west} {row}H{east}") },
    )
  }

  for column in 1..land.frame.columns {
    each_run(
      land.frame.rows,
      1,
      row => land.is_property_line(column - 1, row, column, row),
      (south, north) => { path.add("M{column} {south}V{north}") },
    )
  }

  path
}

// Passes `visit` the start and the end of each stretch of 0..count where `holds` is true.
fn each_run(count: Int, stride: Int, holds: fn(Int) -> Bool, visit: fn(Int, Int)) {
  var start: Int? = none
  for at in 0..count by stride {
    if holds(at) { start = start else at } else if start.take() is some(first) { visit(first, at) }
  }

  if start is some(first) { visit(first, count) }
}

// For each parcel that has any usable ground, the column and row of its cell that's nearest its
// middle.
pub fn label_spots(land: Site) -> List<(Int, Int)?> {
  var sums = List.filled(land.parcels.size, (0, 0, 0))
  each_usable_cell(land, (column, row, parcel) => {
    (columns, rows, count) = sums[parcel]
    sums[parcel] = (columns + column, rows + row, count + 1)
  })

  var spots: List<(Int, Int)?> = List.filled(land.parcels.size, none)
  var distances = List.filled(land.parcels.size, Int.max_value())
  each_usable_cell(land, (column, row, parcel) => {
    (columns, rows, count) = sums[parcel]
    distance = (column - columns / count).abs() + (row - rows / count).abs()
    if distance < distances[parcel] {
      (spots[parcel], distances[parcel]) = ((column, row), distance)
    }
  })

  spots
}

fn each_usable_cell(land: Site, visit: fn(Int, Int, u32)) {
  for row in 0..land.frame.rows {
    for column in 0..land.frame.columns {
      cell = land.cell(column, row)
      if not cell.cover.is_forbidden { visit(column, row, cell.parcel) }
    }
  }
}
