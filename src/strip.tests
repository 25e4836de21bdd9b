import math { pi }
import random
import ./frame { Place }
import ./geometry { Point, Width }

type Inside = Int where 15 <= it <= 45

// 60 m square, in cells of 10 m.
const square = Frame {
  columns: 6,
  rows: 6,
  cell_size: 1000,
  corner: Place { easting: 0, northing: 0 },
}

fn leg(x1: Int, y1: Int, x2: Int, y2: Int, width: Width) -> Leg {
  Leg { from: Point { x: x1 * 100, y: y1 * 100 }, to: Point { x: x2 * 100, y: y2 * 100 }, width }
}

fn cell_areas(legs: [Leg]) -> List<F64> {
  var areas = List.filled(square.cell_count(), 0.0)
  each_piece(square, legs, (column, row, area) => areas[square.cell(column, row)] += area)
  areas
}

fn distance_to(leg: Leg, x: F64, y: F64) -> F64 {
  (dx, dy) = (F64(leg.to.x - leg.from.x), F64(leg.to.y - leg.from.y))
  (px, py) = (x - F64(leg.from.x), y - F64(leg.from.y))
  along = ((px * dx + py * dy) / (dx * dx + dy * dy)).clamp(0.0, 1.0)
  (px - along * dx).hypot(py - along * dy)
}

test "a leg that runs east takes an exact share of each cell" {
  areas = cell_areas([leg(10, 31, 50, 31, 733)])
  expect areas[square.cell(2, 2)].is_near(26.65, 1e-9)
  expect areas[square.cell(2, 3)].is_near(46.65, 1e-9)
}

test "a leg's area is a rectangle's and a circle's" (
  x1: Inside,
  y1: Inside,
  x2: Inside,
  y2: Inside,
) {
  if (x1, y1) == (x2, y2) { return }
  only = leg(x1, y1, x2, y2, each(100, 1250, 3000))
  width = F64(only.width) / 100.0
  expected = only.length() / 100.0 * width + pi * width * width / 4.0
  expect (cell_areas([only]).sum() - expected).abs() < 0.001 * expected
}

test "ground under two legs counts once" {
  there = leg(10, 10, 50, 40, 1200)
  back = leg(50, 40, 10, 10, 1200)
  expect (cell_areas([there, back]).sum() - cell_areas([there]).sum()).abs() < 1e-6
}

// The model counts the points of a 25 cm mesh, so it can be out by a square metre or so.
test "each cell's area agrees with a count of points" (x: Inside, y: Inside) {
  legs = [leg(8, 9, x, y, 1100), leg(x, y, 52, 12, 1100), leg(52, 12, 9, 50, 1100)]
  var counts = List.filled(36, 0)
  for i in 0..240 {
    for j in 0..240 {
      (east, north) = (F64(i) * 25.0 + 12.5, F64(j) * 25.0 + 12.5)
      if legs.any(one => distance_to(one, east, north) < 550.0) { counts[j / 40 * 6 + i / 40] += 1 }
    }
  }

  for cell, area in cell_areas(legs) { expect (area - F64(counts[cell]) / 16.0).abs() < 2.5 }
}

// A band that's crossed from side to side holds a parallelogram of the strip.
test "each column or row that a leg crosses has its true area, at any slant and scale" (seed: u64) {
  var rng = random.new(seed)
  cell_size = 100 + rng.below(30_000)
  width = 1 + (rng.below(2 * cell_size) >> rng.below(8))
  start = cell_size + rng.below(cell_size)
  (run, drift) = (38 * cell_size, rng.below(37 * cell_size) >> rng.below(14))
  is_eastward = each(true, false)
  [from, to] = [(cell_size, start), (cell_size + run, start + drift)].map(
    ((x, y)) => if is_eastward { Point { x, y } } else { Point { x: y, y: x } }
  ) else panic("that's two ends")

  var areas = List.filled(40, 0.0)
  each_piece(
    Frame { ..square, columns: 40, rows: 40, cell_size },
    [Leg { from, to, width }],
    (column, row, area) => areas[if is_eastward { column } else { row }] += area,
  )

  expected = F64(cell_size * width) * F64(run).hypot(F64(drift)) / F64(run) / 10_000.0
  for area in areas[2..38] { expect area.is_near(expected, 1e-6 * expected) }
}
