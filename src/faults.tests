import random
import ./frame { Place }
import ./line
import ./model
import ./route { Route }
import ./sketch { at, site_of, terms_of }

fn sentences(land: Site, asked: Terms, points: [Point]) -> List<Text> {
  find(land, asked, points).map(fault => fault.sentence(land.frame, asked))
}

test "a leg's faults come by kind, and name the cell that's nearest its start" {
  land = site_of("aaaaaaa\n?~#a?~#")
  asked = terms_of(at(4, 5), at(65, 5))
  expect sentences(land, asked, [asked.start, asked.end]) == [
    "Leg 1 touches a home at 25.00,5.00.",
    "Leg 1 touches a wetland at 15.00,5.00.",
    "Leg 1 touches ground with no data at 5.00,5.00.",
    "Leg 1 goes over the edge of the grid.",
  ]
  expect sentences(land, asked, [asked.end, asked.start])[0]
    == "Leg 1 touches a home at 65.00,5.00."
}

test "ties go south, and then west" {
  asked = terms_of(at(25, 25), at(25, 26), width: 20)
  for (middle, place) in [
    ("a###a\na#a#a\na#a#a", "15.00,25.00"),
    ("aa#aa\na#aaa\naa#aa", "25.00,15.00"),
  ] {
    expect sentences(site_of("aaaaa\n{middle}\naaaaa"), asked, [asked.start, asked.end])
      == ["Leg 1 touches a home at {place}."]
  }
}

test "a centre is rounded down, even below zero" {
  var land = site_of("aaa\na~a\naaa")
  land.frame = Frame { ..land.frame, cell_size: 5, corner: Place { easting: -1, northing: 1 } }
  asked = Terms { ..terms_of(Point { x: 2, y: 7 }, Point { x: 12, y: 7 }), width: 2 }
  expect sentences(land, asked, [asked.start, asked.end])
    == ["Leg 1 touches a wetland at -0.93,1.07."]
}

test "the limits are given as they were asked for" {
  asked = Terms { ..terms_of(at(5, 5), at(5, 20), max_bend: 89.5), min_span: 1550 }
  expect sentences(site_of("aaaa\naaaa\naaaa"), asked, [at(5, 5), at(30, 5), at(30, 20), at(5, 20)])
    == [
      "Bend 1 turns more than 89.5°.",
      "Bend 2 turns more than 89.5°.",
      "Bends 1 and 2 are less than 15.5 m apart.",
    ]
}

// The least distance from a leg to a cell of 10 m. Unless the leg starts inside, it's to a side.
fn distance_to_cell(from: Point, to: Point, west: Int, south: Int) -> F64 {
  if west <= from.x <= west + 1000 and south <= from.y <= south + 1000 { return 0.0 }
  corners = [(0, 0), (1000, 0), (1000, 1000), (0, 1000)].map(((x, y)) => Point {
    x: west + x,
    y: south + y,
  })

  List.filled_by(4, i => model.nearest_approach([from, to, corners[i], corners[(i + 1) % 4]])).min()
    else panic("a cell has sides")
}

// Every fault, in the order that they're reported, on a site of 80 m by 60 m.
fn modelled_faults(land: Site, asked: Terms, points: [Point]) -> List<Fault> {
  var faults = List<Fault>()
  radius = F64(asked.width) / 2.0 - 1e-9
  for leg in 1..points.size {
    (from, to) = (points[leg - 1], points[leg])
    for cover in [Cover.home, :wetland, :unsurveyed] {
      centres = List
        .filled_by(48, i => Point { x: i % 8 * 1000 + 500, y: i / 8 * 1000 + 500 })
        .filter(centre => land.cells[centre.y / 1000 * 8 + centre.x / 1000].cover == cover)
        .filter(centre => distance_to_cell(from, to, centre.x - 500, centre.y - 500) < radius)
        .sorted_by(
          centre => ((centre.x - from.x).pow(2) + (centre.y - from.y).pow(2), centre.y, centre.x)
        )
      if centres.first() is some(centre) { faults.push(:trespass(leg, cover, centre)) }
    }

    if [from, to].any(
      end => [end.x, end.y, 8000 - end.x, 6000 - end.y].any(gap => F64(gap) < radius)
    ) {
      faults.push(:over_edge(leg))
    }
  }

  for i, angle in model.angles(points) {
    if angle > asked.max_bend + 1e-9 { faults.push(:sharp_bend(i + 1)) }
  }

  for bend in 1..points.size - 2 {
    if model.gap(points[bend], points[bend + 1]) < F64(asked.min_span) - 1e-9 {
      faults.push(:close_bends(bend))
    }
  }

  for first in 1..points.size {
    for second in first + 2..points.size {
      gap = model.nearest_approach(points[first - 1..first + 1] + points[second - 1..second + 1])
      if gap == 0.0 or gap < F64(min(asked.width, asked.min_span)) - 1e-9 {
        faults.push(:near_legs(first, second))
      }
    }
  }

  faults
}

// The points are on a 5 m lattice, so many lines are just at a limit.
test "the faults are a model's, and a line has none just when it could be a route" (seed: u64) {
  var rng = random.new(seed)
  rarity = 4 + rng.below(100)
  var land = site_of("aaaaaaaa\n".repeat(6))
  for edit cell in land.cells {
    cell.cover = [Cover.home, :wetland, :unsurveyed].get(rng.below(rarity)) else :open
  }

  for _ in 0..20 {
    points = line.simplified(
      List.filled_by(2 + rng.below(5), _ => at(5 * rng.below(16), 5 * rng.below(12)))
    )
    if points.size < 2 { continue }
    asked = Terms {
      ..terms_of(points[0], points[points.size - 1], max_bend: F64(45 * rng.below(4))),
      width: [1, 500, 1000, 1001, 2000][rng.below(5)],
      min_span: 500 * rng.below(5),
    }

    faults = find(land, asked, points)
    expect faults == modelled_faults(land, asked, points)
    expect faults.is_empty() == (Route(land, asked, points) is not none)
  }
}
