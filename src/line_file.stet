// The CSV file of named lines, which `--save` writes.
import ./frame { Frame }
import ./route { Route }

// The routes are named by their numbers in the report.
pub fn text(grid: Frame, routes: [Route]) -> Text {
  var out = "line,easting,northing\n"
  for index, one in routes {
    for point in one.points {
      out.add("{index + 1},{grid.easting(point)},{grid.northing(point)}\n")
    }
  }

  out
}
