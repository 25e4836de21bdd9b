// The ground near the routes that are already chosen, which a search for another one avoids.
import ./geometry { Point, Rect, Width }
import ./line
import ./strip { whole }

// A coarse grid of squares over the `area` that's searched, `spacing` on a side, row by row.
pub type Crowding { area: Rect, spacing: F64, columns: Int, is_crowded: List<Bool> }

// A square is crowded if any of it may be nearer than `separation` to one of the lines.
pub fn Crowding.new(area: Rect, spacing: Width, lines: [List<Point>], separation: Int) -> Crowding {
  size = F64(spacing)
  columns = (area.east - area.west) / spacing + 1
  reach = F64(separation) + size * F64(0.5).sqrt()
  is_crowded = List.filled_by(columns * ((area.north - area.south) / spacing + 1), i => {
    x = F64(area.west) + (F64(i % columns) + 0.5) * size
    y = F64(area.south) + (F64(i / columns) + 0.5) * size
    lines.any(points => line.distance_from(points, x, y) < reach)
  })

  Crowding { area, spacing: size, columns, is_crowded }
}

// About what share of the way between two points is crowded.
pub fn Crowding.share(self, from: Point, to: Point) -> F64 {
  samples = whole(from.distance(to) / @spacing) + 1
  var crowded = 0
  for sample in 0..samples {
    (x, y) = line.between(from, to, (F64(sample) + 0.5) / F64(samples))
    crowded += Int(@is_crowded_at(x, y))
  }

  F64(crowded) / F64(samples)
}

// Polishing may take a line out of the area, and the nearest square then stands for that ground.
fn Crowding.is_crowded_at(self, x: F64, y: F64) -> Bool {
  east = (x - F64(@area.west)).clamp(0.0, F64(@area.east - @area.west))
  north = (y - F64(@area.south)).clamp(0.0, F64(@area.north - @area.south))
  @is_crowded[whole(north / @spacing) * @columns + whole(east / @spacing)]
}
