// A sketch of a route for the terminal, with north at the top.
import ./frame { Frame, Metres, short }
import ./geometry { Point }
import ./site { Cover, Site }

const max_columns = 96
const max_rows = 60

const legend = """
  A start  B end  O bend  * line  . property line  = road  H home  ~ wetland  ? no data
  """

// The land without a route. Each character stands for `scale` cells across and twice as many down,
// since characters are about twice as tall as they're wide. `rows` starts in the south.
pub type Backdrop { frame: Frame, scale: Int, rows: List<List<u8>> }

pub fn Backdrop.new(land: Site) -> Backdrop {
  scale = max(land.frame.columns.ceil_div(max_columns), land.frame.rows.ceil_div(2 * max_rows))
  rows = List.filled_by(land.frame.rows.ceil_div(2 * scale), row => {
    List.filled_by(
      land.frame.columns.ceil_div(scale),
      column => symbol(land, column * scale, row * 2 * scale, scale),
    )
  })

  Backdrop { frame: land.frame, scale, rows }
}

// A feature shows if it has enough cells to run across the character, so a lone home on a large
// site doesn't hide everything around it.
fn symbol(land: Site, west: Int, south: Int, scale: Int) -> u8 {
  east = min(west + scale, land.frame.columns)
  north = min(south + 2 * scale, land.frame.rows)
  var counts = List.filled(Cover.all.size, 0)
  for row in south..north {
    for column in west..east { counts[Int(land.cell(column, row).cover)] += 1 }
  }

  for (cover, mark) in [(Cover.home, u8('H')), (:wetland, '~'), (:unsurveyed, '?'), (:road, '=')] {
    if counts[Int(cover)] >= east - west { return mark }
  }

  is_boundary = land.is_property_line(west, south, east, south)
    or land.is_property_line(west, south, west, north)
  if is_boundary { '.' } else { ' ' }
}

pub fn Backdrop.with_route(self, points: [Point]) -> Text {
  (across, down) = (@scale * @frame.cell_size, 2 * @scale * @frame.cell_size)
  var rows = copy @rows
  for i in 1..points.size {
    (from, to) = (points[i - 1], points[i])
    steps = max((to.x - from.x).abs() / across, (to.y - from.y).abs() / down) + 1
    for step in 0..steps {
      rows[(from.y + (to.y - from.y) * step / steps) / down][
        (from.x + (to.x - from.x) * step / steps) / across
      ] = '*'
    }
  }

  for point in points { rows[point.y / down][point.x / across] = 'O' }
  for (point, mark) in [(points[0], u8('A')), (points[points.size - 1], u8('B'))] {
    rows[point.y / down][point.x / across] = mark
  }

  border = "+{"-".repeat(rows[0].size)}+\n"
  var out = copy border
  for row in reverse rows { out.add("|{row.utf8_lossy()}|\n") }
  out.add(
    "{border}{legend}\nNorth is up. Each character is {short(Metres.units(across))} m wide and {short(Metres.units(down))} m tall.\n"
  )
  out
}
