// One SVG sheet, with a map to scale for each line and route, and the areas that it needs below it.
import markup
import printf
import ./frame { Metres, short }
import ./geometry { Point, Width }
import ./own_line { OwnLine }
import ./route { Measures, Route, Taking }
import ./site { Site }
import ./strip
import ./svg_land { Paint }

// In pixels.
const margin = 20
const map_width = 960
const max_map_height = 720
const line_height = 18

const list_columns = 3

// `zoom` is the number of pixels to a cell.
type Sheet {
  land: read Site,
  width: Width,
  zoom: F64,
  map_height: Int,
  label_spots: List<(Int, Int)?>,
}

type Panel { title: Text, points: List<Point>, takings: List<Taking> }

pub fn draw(land: Site, width: Width, lines: [OwnLine], routes: [Route]) -> Text {
  zoom = min(F64(map_width) / F64(land.frame.columns), F64(max_map_height) / F64(land.frame.rows))
  map_height = strip.whole((zoom * F64(land.frame.rows)).ceil())
  sheet = Sheet { land, width, zoom, map_height, label_spots: svg_land.label_spots(land) }

  var contents = lines.map(line_panel)
  for index, one in routes { contents.push(route_panel("Route {index + 1}", one)) }

  var panels = List<Html>(), top = 3 * margin
  for one in contents {
    panels.push("<g transform='translate({margin} {top})'>{sheet.panel(one)}</g>")
    top += map_height + (one.takings.size.ceil_div(list_columns) + 4) * line_height
  }

  page: Html = """
    <svg xmlns="http://www.w3.org/2000/svg" viewBox="0 0 {map_width + 2 * margin} {top}" font-family="sans-serif" font-size="13">
    <title>Corridor options</title>
    <defs>
    <g id="ground"><rect width="{land.frame.columns}" height="{land.frame.rows}" fill="#f4f1e6"/>{svg_land.shading(land)}</g>
    <g id="features">{svg_land.features(land)}<path d="{svg_land.property_lines(land)}" fill="none" stroke="#5c5546" stroke-width="{0.8 / zoom}"/></g>
    </defs>
    <rect width="{map_width + 2 * margin}" height="{top}" fill="white"/>
    {legend()}{sheet.scale_bar()}
    {panels}
    </svg>

    """
  page.xml()
}

fn line_panel(own: OwnLine) -> Panel {
  name = "Line {printf.replace_control_chars(own.name)}"
  match own.standing {
    :sound(one) => route_panel(name, one)
    :faulty(found) => Panel {
      title: "{name}: faulty, with {found.size.with_noun("fault", "faults")}",
      points: own.points,
      takings: [],
    }
  }
}

fn route_panel(name: Str, one: Route) -> Panel {
  Measures { cost, length, bends, owners } = one.measures
  title = "{name}: cost {cost.with_commas()}, {length.with_commas()} m, "
    + "{bends.with_noun("bend", "bends")}, {owners.with_noun("owner", "owners")}"
  Panel { title, points: one.points, takings: one.takings }
}

fn legend() -> List<Html> {
  var entries = List<Html>(), x = margin
  for paint in Paint.all {
    entries.push(
      "<rect x='{x}' y='18' width='14' height='14' fill='{paint.color}'/><text x='{x + 19}' y='30'>{paint.label}</text>"
    )
    x += 34 + 7 * paint.label.size
  }

  entries
}

// The longest round distance that fits in 150 pixels.
fn Sheet.scale_bar(self) -> Html {
  var power = 1, length = 1
  while @pixels(power) <= 150.0 {
    for factor in [1, 2, 5] {
      if @pixels(factor * power) <= 150.0 { length = factor * power }
    }

    power *= 10
  }

  right = margin + map_width
  "<path d='M{right} 32v5h-{@pixels(length)}v-5' fill='none' stroke='black'/><text x='{right}' y='26' text-anchor='end'>{short(Metres.units(length))} m, north is up</text>"
}

fn Sheet.pixels(self, centimetres: Int) -> F64 {
  F64(centimetres) / F64(@land.frame.cell_size) * @zoom
}

fn Sheet.position(self, point: Point) -> (Text, Text) {
  (@pixels(point.x).to_fixed(2), (F64(@map_height) - @pixels(point.y)).to_fixed(2))
}

fn Sheet.panel(self, one: Panel) -> Html {
  var is_needed = List.filled(@land.parcels.size, false)
  for taking in one.takings { is_needed[taking.parcel] = true }
  needed =
    svg_land.area_path(@land, 1, cell => not cell.cover.is_forbidden and is_needed[cell.parcel])
  """
    <text y="10" font-size="16" font-weight="bold">{one.title}</text>
    <g transform="translate(0 {line_height})">
    <g transform="translate(0 {@map_height}) scale({@zoom} {-@zoom})" shape-rendering="crispEdges"><use href="#ground"/><path d="{needed}" fill="{Paint.parcel.color}" fill-opacity="0.35"/><use href="#features"/></g>
    {@corridor(one.points)}{@takings(one)}
    </g>

    """
}

// Round ends and joins give just the shape that was checked. The centre line keeps a thin strip
// visible.
fn Sheet.corridor(self, points: [Point]) -> List<Html> {
  positions = points.map(point => @position(point))
  path = positions.map(((x, y)) => "{x},{y}").join(" ")
  var shapes: List<Html> = [
    "<polyline points='{path}' fill='none' stroke='{Paint.corridor.color}' stroke-opacity='0.6' stroke-width='{@pixels(@width)}' stroke-linecap='round' stroke-linejoin='round'/>",
    "<polyline points='{path}' fill='none' stroke='#7a1208' stroke-width='1.2'/>",
  ]
  for index, (x, y) in positions {
    fill = if index == 0 or index == positions.size - 1 { "#7a1208" } else { "white" }
    shapes.push("<circle cx='{x}' cy='{y}' r='4' fill='{fill}' stroke='#7a1208'/>")
  }

  shapes
}

// Each parcel's number on the map, and its line in the list below.
fn Sheet.takings(self, one: Panel) -> List<Html> {
  var labels = List<Html>()
  size = @land.frame.cell_size
  for index, taking in one.takings {
    parcel = @land.parcels[taking.parcel]
    (column, row) = @label_spots[taking.parcel] else panic("a corridor only touches usable ground")
    (x, y) = @position(Point { x: column * size + size / 2, y: row * size + size / 2 })
    labels.push(
      "<text x='{x}' y='{y}' dy='4' font-size='11' text-anchor='middle'>{parcel.number}</text>"
    )

    left = index % list_columns * map_width / list_columns
    baseline = @map_height + (index / list_columns + 1) * line_height
    owner = printf.replace_control_chars(@land.owners[parcel.owner].name)
    labels.push(
      "<text x='{left}' y='{baseline}'>{parcel.number} {owner}: {taking.area.with_commas()} m²</text>"
    )
  }

  labels
}
