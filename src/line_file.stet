// The CSV file of named lines, which `--lines` reads and `--save` writes.
import csv
import unicode
import ./frame { Frame, Metres }
import ./geometry { Point }
import ./line
import ./problem { Problem }
import ./register
import ./route { Route }

// A line as the user drew it, which may break any of a route's rules.
pub type Drawn { pub readonly name: Text, pub readonly points: List<Point> }
  claim @points.size >= 2 and line.has_no_idle_points(@points)

// The numbers are read later, so that a mistake in one can name its line.
data Row { line: Text, easting: Text, northing: Text }
Row is csv.Csv

// What's trimmed from each cell as it's read.
const padding = ascii_set(" \t")

pub fn Drawn.new(name: Str, points: [Point]) -> Drawn {
  claim succeeds == (line.simplified(points).size >= 2)
  claim if succeeds { result.points == line.simplified(points) }

  kept = line.simplified(points)
  if kept.size < 2 {
    fail Problem { message: "line {name} has fewer than two points" }
  }

  Drawn { name, points: kept }
}

pub fn Drawn.start(self) -> Point { @points[0] }

pub fn Drawn.end(self) -> Point { @points[@points.size - 1] }

// Names are compared by their keys, as owners' names are.
pub fn parse(contents: Str, grid: Frame) -> List<Drawn> {
  rows = register.decode<Row>(without_blank_rows(contents))
  if rows.is_empty() { fail Problem { message: "there are no lines" } }

  var groups = Map<Text, List<Row>>(), last_key = ""
  for row in rows {
    key = unicode.name_key(row.line)
    if key.is_empty() { fail Problem { message: "a line has no name" } }
    if key != last_key and groups.has(key) {
      fail Problem { message: "line {row.line} returns after another line" }
    }

    groups.get_or_insert(key, []).push(row)
    last_key = key
  }

  groups.map((_, group) => Drawn(group[0].line, group.map(row => row.point(grid))))
}

// Each row of empty cells under the heading becomes an empty line, so the others keep their
// numbers. The library's `skip_empty_rows` would miss one with spaces, or with too few or too many
// cells.
fn without_blank_rows(contents: Str) -> Text {
  var lines = contents.split('\n').list(), rows = csv.reader(contents, ',')
  {
    _ = rows.next()
    while rows.next() {
      if rows.row.all(cell => cell.trim_chars(padding).is_empty()) { lines[rows.line - 1] = "" }
    }
  } catch e {
    fail Problem { message: "{e}" }
  }

  lines.join("\n")
}

fn Row.point(self, grid: Frame) -> Point {
  (some(easting), some(northing)) = (@easting.to_float(), @northing.to_float()) else fail Problem {
    message: "line {@line}: expected two numbers, but found {@easting},{@northing}",
  }

  point_to_the_centimetre(grid, easting, northing)
    else fail Problem { message: "line {@line}: {@easting},{@northing} is off the grid" }
}

// Returns none if that's off the grid.
fn point_to_the_centimetre(grid: Frame, easting: F64, northing: F64) -> Point? {
  grid.point_at(
    try Metres.from_float(easting, :half_even),
    try Metres.from_float(northing, :half_even),
  )
}

// The routes are named by their numbers in the report.
pub fn text(grid: Frame, routes: [Route]) -> Text {
  var out = "line,easting,northing\n"
  for index, one in routes {
    for point in one.points {
      out.add("{index + 1},{grid.easting(point)},{grid.northing(point)}\n")
    }
  }

  out
}
