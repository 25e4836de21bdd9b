// Compares `rounding.round` with a model that tries every choice, on lines that are drawn at
// random.
import random
import ../frame { Frame, Metres, Place }
import ../geometry { Point }
import ../line
import ../model
import ../register { Owner, Parcel }
import ../rounding
import ../route { Route }
import ../site { Cell, Site }
import ../sketch { allowed_route, at, site_of, terms_of }
import ../terms { Terms }

// The multiples that are less than a step away.
fn multiples_around(coordinate: Int, step: Int) -> List<Int> {
  List
    .filled_by(5, i => (coordinate / step - 2 + i) * step)
    .filter(n => (n - coordinate).abs() < step)
}

type Choice { bends: List<Point>, unrounded: Int, moved: F64 }

fn every_choice(grid: Frame, step: Int, bends: [Point]) -> List<Choice> {
  bend = bends.last() else return [Choice { bends: [], unrounded: 0, moved: 0.0 }]
  (west, south) = (grid.corner.easting.units, grid.corner.northing.units)
  var choices = List<Choice>()
  for before in every_choice(grid, step, bends[..bends.size - 1]) {
    choices.push(Choice { ..before, bends: before.bends + [bend], unrounded: before.unrounded + 1 })
    for easting in multiples_around(west + bend.x, step) {
      for northing in multiples_around(south + bend.y, step) {
        point = grid.point(easting - west, northing - south) else continue
        choices.push(Choice {
          bends: before.bends + [point],
          unrounded: before.unrounded,
          moved: before.moved + model.gap(bend, point),
        })
      }
    }
  }

  choices
}

// There's more than one if they tie.
fn best_routes(land: Site, asked: Terms, step: Int, found: Route) -> List<Route> {
  bends = found.points[1..found.points.size - 1]
  var best = List<Route>(), least = (bends.size + 1, 0, 0.0)
  for choice in every_choice(land.frame, step, bends).sorted_by(one => (one.unrounded, one.moved)) {
    is_farther = choice.moved > least.2 + 1e-6
    if choice.unrounded > least.0 or (not best.is_empty() and least.1 == 0 and is_farther) { break }
    points = line.simplified([asked.start] + choice.bends + [asked.end])
    one = Route(land, asked, points) else continue
    new_owners = Set.of(one.owners).difference(Set.of(found.owners)).size
    if best.is_empty() or new_owners < least.1 {
      (best, least) = ([one], (choice.unrounded, new_owners, choice.moved))
    } else if new_owners == least.1 and not is_farther {
      best.push(one)
    }
  }

  best
}

// 80 m square, with its corner near the map's origin. Some cells are wetlands, and others are among
// the 60 parcels of 20 owners.
fn random_site(edit rng: random.Rng) -> Site {
  symbols = "~" + "b".repeat(2 + rng.below(30)) + "a".repeat(5 + rng.below(40))
  rows = List.filled_by(
    8,
    _ => List.filled_by(8, _ => "{Char(symbols[rng.below(symbols.size)])}").join(""),
  )
  var land = site_of(rows.join("\n"))
  land.parcels = List.filled_by(60, number => Parcel { number, owner: number % 20 })
  land.owners = List.filled_by(20, number => Owner { name: "{number}", fee: rng.below(1000) })
  for edit cell in land.cells {
    if cell.parcel != 0 { cell.parcel = u32(rng.below(60)) }
  }

  corner = Place {
    easting: Metres.units(50 * rng.below(200) - 8000),
    northing: Metres.units(-rng.below(8000)),
  }

  land.frame = Frame { ..land.frame, corner }
  land
}

// Its limits are often just what it needs, as a route's are once it's polished.
fn random_route(edit rng: random.Rng, land: Site) -> (Terms, Route)? {
  var points: List<Point> = [at(20 + rng.below(40), 20 + rng.below(40))]
  reach = 5 + rng.below(25)
  for _ in 0..2 + rng.below(6) {
    last = points[points.size - 1]
    (east, north) = (rng.below(4 * reach) - 2 * reach, rng.below(4 * reach) - 2 * reach)
    points.push(try land.frame.point(last.x + 50 * east, last.y + 50 * north))
  }

  points = line.simplified(points)
  if points.size < 3 or points[0] == points[points.size - 1] { return none }
  sharpest = model.angles(points).max() else panic("it has a bend")
  asked = Terms {
    ..terms_of(points[0], points[points.size - 1], width: 1 + rng.below(6)),
    max_bend: min(sharpest + 0.001 + F64(rng.below(20)), 179.0),
    min_span: min(model.nearest_approach(points), 2000.0).to_int_clamped() / (1 + rng.below(2)),
  }

  (asked, try Route(land, asked, points))
}

test "no other way to round a route is better" (seed: u64) {
  set_time_limit(120s)
  var rng = random.new(seed), tried = 0
  while tried < 20 {
    land = random_site(edit rng)
    (asked, found) = random_route(edit rng, land) else continue
    step = [100, 250, 333, 500, 1000, 2500][rng.below(6)]
    expect best_routes(land, asked, step, found).has(rounding.round(land, asked, step, found))
    tried += 1
  }
}

// No cell is a wetland, and few have the same owner, so a coarse step can seldom spare them all.
test "no other way to round a route brings in fewer owners" (seed: u64) {
  set_time_limit(120s)
  var rng = random.new(seed), tried = 0
  while tried < 20 {
    var land = random_site(edit rng)
    for edit cell in land.cells { cell = Cell { cover: :open, parcel: u32(rng.below(60)) } }
    (asked, found) = random_route(edit rng, land) else continue
    step = 1500 + rng.below(1500)
    expect best_routes(land, asked, step, found).has(rounding.round(land, asked, step, found))
    tried += 1
  }
}

// A zigzag to the east, which comes back a little to the north. Some cells are other owners'.
fn random_hairpin(edit rng: random.Rng) -> (Site, Terms, Route) {
  (bends, gap) = (10 + rng.below(20), 12 + rng.below(20))
  var land = site_of("{"a".repeat(7 * bends + 10)}\n".repeat(16))
  land.parcels = List.filled_by(60, number => Parcel { number, owner: number })
  land.owners = List.filled_by(60, number => Owner { name: "{number}", fee: 1 })
  for edit cell in land.cells {
    if rng.below(4) == 0 { cell.parcel = u32(rng.below(60)) }
  }

  out = List.filled_by(bends, i => at(21 + 70 * i + rng.below(9), 43 + 25 * (i % 2) + rng.below(9)))
  points = out + out.reversed().map(point => Point { ..point, y: point.y + 100 * gap })
  asked = terms_of(points[0], points[points.size - 1], width: 8, max_bend: 130.0)
  (land, asked, allowed_route(land, asked, points))
}

// The warning for an unrounded bend says that rounding it would break a rule.
test "any long route is rounded in good time, and no bend is needlessly unrounded" (seed: u64) {
  set_time_limit(120s)
  var rng = random.new(seed)
  (land, asked, found) = random_hairpin(edit rng)
  step = 500 + rng.below(6000)
  points = rounding.round(land, asked, step, found).points
  for i in 1..points.size - 1 {
    if rounding.is_round(land.frame, step, points[i]) { continue }
    for choice in every_choice(land.frame, step, [points[i]]) {
      moved = line.simplified(points[..i] + choice.bends + points[i + 1..])
      expect choice.unrounded == 1 or Route(land, asked, moved) is none
    }
  }
}
