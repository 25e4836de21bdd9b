// The ground near the routes that are already chosen, which a search for another one avoids.
import ./frame { Frame }
import ./geometry { Point, Width }
import ./line
import ./strip { whole }

// A coarse grid of squares, `spacing` on a side, row by row.
pub type Crowding { spacing: F64, columns: Int, is_crowded: List<Bool> }

// A square is crowded if any of it may be nearer than `separation` to one of the lines.
pub fn Crowding.new(
  frame: Frame,
  spacing: Width,
  lines: [List<Point>],
  separation: Int,
) -> Crowding {
  size = F64(spacing)
  columns = frame.width() / spacing + 1
  reach = F64(separation) + size * F64(0.5).sqrt()
  is_crowded = List.filled_by(columns * (frame.height() / spacing + 1), i => {
    (x, y) = ((F64(i % columns) + 0.5) * size, (F64(i / columns) + 0.5) * size)
    lines.any(points => line.distance_from(points, x, y) < reach)
  })

  Crowding { spacing: size, columns, is_crowded }
}

// About what share of the way between two points is crowded.
pub fn Crowding.share(self, from: Point, to: Point) -> F64 {
  samples = whole(from.distance(to) / @spacing) + 1
  var crowded = 0
  for sample in 0..samples {
    (x, y) = line.between(from, to, (F64(sample) + 0.5) / F64(samples))
    crowded += Int(@is_crowded[whole(y / @spacing) * @columns + whole(x / @spacing)])
  }

  F64(crowded) / F64(samples)
}
