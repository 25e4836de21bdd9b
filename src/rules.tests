// Plans routes across generated sites, and checks the spec's rules by plain arithmetic of its own.
import random
import ./frame { Frame }
import ./geometry { Point }
import ./line_file
import ./model
import ./offers { Difference }
import ./own_line { OwnLine }
import ./plan { Request }
import ./route { Route }
import ./site { Cell, Site }
import ./sketch { at, site_of, terms_of }
import ./terms { Terms }

type StripWidth = Int where 1 <= it <= 16
type BendLimit = Int where 0 <= it <= 179

const request = Request { count: 3, difference: Difference { separation: 1500, percent: 30 } }

// 120 m by 80 m, with parcels of 20 m square, and obstacles everywhere but at the sides.
fn random_site(seed: u64) -> Site {
  var rng = random.new(seed), drawing = ""
  parcels = List.filled_by(24, _ => "abcdABCD".bytes[rng.below(8)])
  for row in 0..8 {
    for column in 0..12 {
      is_blocked = 2 <= column < 10 and rng.below(9) == 0
      drawing.push_char(
        Char(if is_blocked { "#~?".bytes[rng.below(3)] } else { parcels[row / 2 * 6 + column / 2] })
      )
    }

    drawing.add("\n")
  }

  site_of(drawing, fee: 300)
}

fn routes_across(land: Site, asked: Terms) -> List<Route> {
  plan.propose(land, asked, request) catch _ { [] }
}

// The cells that come nearer than half the width, less `margin`, to a point of the centre line. The
// points are at most 7 cm apart, and the cells include a ring around the grid.
fn cells_near(points: [Point], width: Int, margin: F64) -> Set<(Int, Int)> {
  var cells = Set<(Int, Int)>()
  for i in 1..points.size {
    for step in 0..=2000 {
      x = F64(points[i - 1].x) + F64((points[i].x - points[i - 1].x) * step) / 2000.0
      y = F64(points[i - 1].y) + F64((points[i].y - points[i - 1].y) * step) / 2000.0
      (own_column, own_row) = (x.to_int_clamped() / 1000, y.to_int_clamped() / 1000)
      for column in own_column - 1..=own_column + 1 {
        for row in own_row - 1..=own_row + 1 {
          east = x - x.clamp(F64(column * 1000), F64(column * 1000 + 1000))
          north = y - y.clamp(F64(row * 1000), F64(row * 1000 + 1000))
          if east.hypot(north) < F64(width) / 2.0 - margin { cells.add((column, row)) }
        }
      }
    }
  }

  cells
}

fn owners_in(land: Site, cells: Set<(Int, Int)>) -> Set<Int> {
  Set.of(
    cells
      .filter(((column, row)) => 0 <= column < 12 and 0 <= row < 8)
      .map(((column, row)) => Int(land.cells[row * 12 + column].parcel) % 8)
  )
}

fn keeps_clear(asked: Terms, points: [Point]) -> Bool {
  nearest = model.nearest_approach(points)
  nearest > 0.0 and nearest >= F64(min(asked.width, asked.min_span)) - 1e-9
}

fn expect_allowed(land: Site, asked: Terms, one: Route) {
  expect one.points.first() == asked.start and one.points.last() == asked.end
  expect model.angles(one.points).all(angle => 0.0 < angle <= asked.max_bend + 1e-9)
  for i in 3..one.points.size {
    expect model.gap(one.points[i - 2], one.points[i - 1]) >= F64(asked.min_span) - 1e-9
  }

  expect keeps_clear(asked, one.points)
  surely_under = cells_near(one.points, asked.width, 1e-6)
  for (column, row) in surely_under {
    expect 0 <= column < 12 and 0 <= row < 8
    expect land.cells[row * 12 + column].cover == :open
  }

  listed = Set.of(one.owners.map(owner => Int(owner)))
  expect listed.has_all(owners_in(land, surely_under))
  expect owners_in(land, cells_near(one.points, asked.width, -4.0)).has_all(listed)
  expect one.measures.owners == listed.size and one.costs.negotiation == 300 * listed.size
}

// A figure may be out by its rounding, and by 0.2% for the slices and the model's squares.
fn is_close(listed: Int, modelled: F64) -> Bool {
  F64(listed).is_near(modelled, 0.6 + 0.002 * modelled)
}

fn expect_true_areas(land: Site, width: Int, one: Route) {
  side = F64(land.frame.cell_size)
  var areas = List.filled(land.parcels.size, 0.0), ground_cost = 0.0
  for i, cell in land.cells {
    area = model.area_under(one.points, width, F64(i % 12) * side, F64(i / 12) * side, side)
    areas[cell.parcel] += area
    ground_cost += area * F64(cell.cost)
  }

  for parcel, area in areas {
    listed = one.takings.filter(taking => taking.parcel == parcel)

    expect if listed is [taking] { is_close(taking.area, max(area, 1.0)) } else { area < 1e-9 }
  }

  expect is_close(one.costs.ground, ground_cost)
}

// The prices are the sketch's: 3 a metre, 100 a bend and 2 a degree.
fn expect_true_measures(one: Route) {
  (metres, angles) = (model.metres(one.points), model.angles(one.points))
  expect F64(one.measures.length).is_near(metres, 0.500_001) and one.measures.bends == angles.size
  expect F64(one.costs.line).is_near(3.0 * metres, 0.500_001)
  expect F64(one.costs.bends).is_near(100.0 * F64(angles.size) + 2.0 * angles.sum(), 0.500_001)
}

fn expect_fit_to_offer(land: Site, asked: Terms, routes: [Route]) {
  expect routes.size <= 3
  for i, one in routes {
    expect_allowed(land, asked, one)
    expect_true_areas(land, asked.width, one)
    expect_true_measures(one)
    for j, other in routes {
      // The model samples each leg, so it can be out by a few hundredths of a percent.
      expect i == j or model.percent_apart(one.points, other.points, 1500) >= 29.95
      (a, b) = (one.measures, other.measures)
      expect a == b
        or a.cost < b.cost
        or a.length < b.length
        or a.bends < b.bends
        or a.owners < b.owners
    }
  }
}

test "every offered route keeps the rules" (seed: u64, width: StripWidth, limit: BendLimit) {
  set_time_limit(120s)
  land = random_site(seed)
  asked = terms_of(at(10, 23), at(110, 52), width, F64(limit))
  expect_fit_to_offer(land, asked, routes_across(land, asked))
}

test "every rounded route keeps the rules" (seed: u64, width: StripWidth, limit: BendLimit) {
  set_time_limit(120s)
  land = random_site(seed)
  asked = terms_of(at(10, 23), at(110, 52), width, F64(limit))
  step = [1, 70, 250, 400, 1000, 3000][Int(seed % 6)]
  routes = plan.propose(land, asked, Request { ..request, step }) catch _ { return }
  expect_fit_to_offer(land, asked, routes)
}

test "a saved route reads back sound, with the same areas and costs" (
  seed: u64,
  width: StripWidth,
  limit: BendLimit,
) {
  set_time_limit(120s)
  land = random_site(seed)
  asked = terms_of(at(10, 23), at(110, 52), width, F64(limit))
  routes = routes_across(land, asked)
  if routes.is_empty() { return }
  drawn = line_file.parse(line_file.text(land.frame, routes), land.frame)
  expect own_line.rivals(drawn.map(one => OwnLine(land, asked, one))) == routes
}

// The lines are the planner's own first route, and a few with one bend, from either end.
test "every offered route adds something to the user's lines" (seed: u64, width: StripWidth) {
  set_time_limit(120s)
  var rng = random.new(seed)
  land = random_site(seed)
  asked = terms_of(at(10, 23), at(110, 52), width)
  var rivals = plan.propose(land, asked, Request { ..request, count: 1 }) catch _ { return }
  for _ in 0..10 {
    (from, to) = if rng.below(2) == 0 { (asked.start, asked.end) } else { (asked.end, asked.start) }
    bend = at(20 + rng.below(80), rng.below(80))
    if Route(land, terms_of(from, to, width), [from, bend, to]) is some(one) { rivals.push(one) }
  }

  for one in plan.propose(land, asked, Request { ..request, count: 2 }, rivals) {
    for rival in rivals {
      (a, b) = (one.measures, rival.measures)
      expect a == b
        or a.cost < b.cost
        or a.length < b.length
        or a.bends < b.bends
        or a.owners < b.owners
      expect a.cost < b.cost
        or (model.percent_apart(one.points, rival.points, 1500) >= 29.95
          and model.percent_apart(rival.points, one.points, 1500) >= 29.95)
    }
  }
}

// The planner seldom offers a line that doubles back, so these are drawn freely. With no least
// span, their strips may overlap anywhere. A line that meets itself is drawn again.
test "any line is measured truly, whatever the size of the cells" (seed: u64) {
  set_time_limit(120s)
  var rng = random.new(seed)
  cell_size = 200 + rng.below(1800)
  var land = site_of("aaaaaaaaaaaa\n".repeat(8))
  land.frame = Frame { ..land.frame, cell_size }
  for edit cell in land.cells {
    cell = Cell { cover: :open, cost: F32(rng.below(40)) / 4.0, parcel: u32(rng.below(16)) }
  }

  count = 2 + rng.below(5)
  var points = List<Point>()
  while points.is_empty() or model.nearest_approach(points) == 0.0 {
    points = List.filled_by(count, _ => {
      Point { x: cell_size + rng.below(10 * cell_size), y: cell_size + rng.below(6 * cell_size) }
    })
  }

  asked = Terms {
    ..terms_of(points[0], points[points.size - 1], max_bend: 179.999_999_999),
    width: 50 + rng.below(2 * cell_size - 50),
    min_span: 0,
  }

  one = Route(land, asked, points) else return
  expect_true_areas(land, asked.width, one)
  expect_true_measures(one)
}

// The search only estimates the ground's cost, so it may be a little out.
test "no route with one bend on the lattice is much cheaper than the first" (
  seed: u64,
  width: StripWidth,
) {
  set_time_limit(120s)
  land = random_site(seed)
  asked = terms_of(at(10, 23), at(110, 52), width)
  cheapest = routes_across(land, asked).first()?.measures.cost
  for x in 0..120 by 10 {
    for y in 0..80 by 5 {
      rival = Route(land, asked, [asked.start, at(x, y), asked.end]) else continue
      expect cheapest is some(cost) and 100 * cost <= 105 * rival.measures.cost
    }
  }
}

// The middle leg follows the lattice, and there's a home on every cell that the route doesn't need.
test "a route with two bends is found, whatever its middle leg and the least span" (seed: u64) {
  set_time_limit(120s)
  var rng = random.new(seed)
  (east, north) = (rng.below(7) - 3, rng.below(7) - 3)
  steps = 1 + rng.below(50 / max(max(east.abs(), north.abs()), 1))
  bends = [at(300, 300), at(300 + 5 * east * steps, 300 + 5 * north * steps)]
  start = at(10 + rng.below(580), 10 + rng.below(280))
  end = at(10 + rng.below(580), 310 + rng.below(280))
  asked = Terms {
    ..terms_of(start, end, width: 1 + rng.below(16), max_bend: 150.0),
    min_span: rng.below(model.gap(bends[0], bends[1]).to_int_clamped() + 1),
  }

  var land = site_of("{"a".repeat(60)}\n".repeat(60))
  planted = Route(land, asked, [start, bends[0], bends[1], end]) else return
  needed = cells_near(planted.points, asked.width, -20.0)
  for i in 0..land.cells.size {
    if not needed.has((i % 60, i / 60)) { land.cells[i] = Cell { cover: :home } }
  }

  sharpest = model.angles(planted.points).max() else panic("it has two bends")
  expect not routes_across(land, Terms { ..asked, max_bend: sharpest + 0.01 }).is_empty()
}

// A road from the west meets one that leads north, and there's a field beyond the corner. Each of
// the other three quarters is a wetland or a dear farm, with a few homes.
fn random_junction(edit rng: random.Rng) -> Site {
  quarters = List.filled_by(3, _ => "~bc".bytes[rng.below(3)])
  var drawing = ""
  for row in 0..14 {
    for column in 0..14 {
      is_public = row == 6 or column == 6 or (row > 6 and column > 6)
      quarter = if row < 6 { Int(column > 6) } else { 2 }
      drawing.push_char(
        Char(if is_public { 'a' } else if rng.below(8) == 0 { '#' } else { quarters[quarter] })
      )
    }

    drawing.add("\n")
  }

  site_of(drawing, fee: 100_000)
}

test "no route at a junction comes near itself" (seed: u64) {
  set_time_limit(120s)
  var rng = random.new(seed)
  land = random_junction(edit rng)
  (west, north) = (at(5 + rng.below(50), 75), at(65, 135 - rng.below(50)))
  (start, end) = if rng.below(2) == 0 { (west, north) } else { (north, west) }
  asked = Terms {
    ..terms_of(start, end, width: 4 + rng.below(7), max_bend: F64(30 + rng.below(60))),
    min_span: 500 * rng.below(5),
  }

  for one in routes_across(land, asked) { expect keeps_clear(asked, one.points) }
}

// The road from the west, a farm and a field, whose west side has a marsh in it. The marsh is in
// the way of a line that comes over the farm, so that has to use the same ground as a loop would.
fn farm_and_field(seed: u64, road: Str) -> Site {
  var rng = random.new(seed)
  (farm, marsh) = (1 + rng.below(3), 1 + rng.below(3))
  lane = "b".repeat(farm).pad_end(6, '~')
  site_of(
    "~~~~~~a~~~~~~~\n".repeat(6)
      + "{road}aaaaaaaa\n"
      + "{lane}aaaaaaaa\n".repeat(2 + rng.below(3))
      + "{lane}{"~".repeat(marsh).pad_end(8, 'a')}\n"
      + "bbbbbbaaaaaaaa\n".repeat(3),
    fee: 100_000,
  )
}

fn has_route(land: Site, asked: Terms) -> Bool {
  _ = plan.propose(land, asked, Request { ..request, count: 1 }) catch _ { return false }
  true
}

// Opening the road only adds ground, and a loop.
test "a route that's found where no loop can come up is also found where one can" (seed: u64) {
  set_time_limit(120s)
  var rng = random.new(seed)
  layout = u64(rng.below(1000))
  (closed, open) = (farm_and_field(layout, "aaa~~~"), farm_and_field(layout, "aaaaaa"))
  north = Point { x: 6500, y: open.frame.height() - 500 }
  west = Point { x: 500, y: north.y - 6000 }
  (start, end) = each((west, north), (north, west))
  asked = terms_of(start, end, width: 8 + rng.below(3), max_bend: F64(30 + rng.below(40)))
  expect not has_route(closed, asked) or has_route(open, asked)
}
