import ./sketch { allowed_route, at, site_of, terms_of }

fn route_of(drawing: Str, points: [Point], width: Int = 10, max_bend: F64 = 90.0) -> Route? {
  Route(site_of(drawing), terms_of(points[0], points[points.size - 1], width, max_bend), points)
}

test "an owner is paid once, for two parcels and three crossings" {
  asked = terms_of(at(5, 5), at(75, 5))
  route = allowed_route(site_of("aabAAbaa"), asked, [asked.start, asked.end])
  expect route.owners == [0, 1]
  expect route.takings == [
    Taking { parcel: 0, area: 379 },
    Taking { parcel: 1, area: 200 },
    Taking { parcel: 8, area: 200 },
  ]
  expect route.costs == Costs { ground: 979, line: 210, bends: 0, negotiation: 2000 }
  expect route.measures == Measures { cost: 3189, length: 70, bends: 0, owners: 2 }
}

test "an owner counts if the strip's edge touches their land" {
  points = [at(15, 15), at(45, 15)]
  expect route_of("bbbbbb\naaaaaa\naaaaaa", points, width: 10)?.owners == [0]
  expect route_of("bbbbbb\naaaaaa\naaaaaa", points, width: 11)?.owners == [0, 1]
}

test "a sliver is listed as a square metre" {
  asked = terms_of(at(5, 5), Point { x: 2501, y: 500 })
  route = allowed_route(site_of("aaab"), asked, [asked.start, asked.end])
  expect route.takings[1] == Taking { parcel: 1, area: 1 }
}

test "the whole width has to be off forbidden ground" {
  drawing = "aa{each("#", "~", "?")}aaa\naaaaaa\naaaaaa"
  expect route_of(drawing, [at(15, 15), at(45, 15)], width: 10) is not none
  expect route_of(drawing, [at(15, 15), at(45, 15)], width: 11) is none
}

test "the whole width has to be on the grid" {
  expect route_of("aaaa", [at(5, 5), at(35, 5)], width: 11) is none
  expect route_of("aaaa", [at(5, 5), at(36, 5)]) is none
}

test "a bend may equal the limit, and is priced by its angle" {
  points = [at(5, 5), at(25, 5), at(35, 15)]
  expect route_of("aaaa\naaaa", points, max_bend: 45.0)?.costs.bends == 190
  expect route_of("aaaa\naaaa", points, max_bend: 44.999) is none
}

test "a sharp turn can't pass as two bends that are close together" {
  drawing = "aaaa\naaaa\naaaa"
  expect route_of(drawing, [at(5, 5), at(25, 5), at(26, 6), at(26, 25)], max_bend: 45.0) is none
  expect route_of(drawing, [at(5, 5), at(25, 5), at(25, 5), at(25, 25)], max_bend: 45.0) is none
  expect route_of(drawing, [at(5, 5), at(25, 5), at(33, 13), at(33, 25)], max_bend: 45.0)
    is not none
}

test "a route has to join the two ends" {
  asked = terms_of(at(5, 5), at(35, 5))
  expect Route(site_of("aaaa"), asked, [at(5, 5), at(25, 5)]) is none
  expect Route(site_of("aaaa"), asked, [at(15, 5), at(35, 5)]) is none
  expect Route(site_of("aaaa"), asked, []) is none
}

// The cells are 250 m, and the line drifts 240 m north in 98 km.
test "a thin strip that runs nearly east takes its true area from each parcel" {
  var land = site_of("{"a".repeat(200)}bcdefgh{"a".repeat(193)}\n".repeat(3))
  land.frame.cell_size = 25_000
  asked = terms_of(at(750, 250), at(99_250, 490), width: 6)
  route = allowed_route(land, asked, [asked.start, asked.end])
  expect route.takings[1..].map(taking => taking.area) == List.filled(7, 6 * 250)
}
