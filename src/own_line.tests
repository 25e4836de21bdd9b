import ./sketch { at, own_line_of, site_of }

// Each line is given by how far north it bends, and 25 is straight. There's a home at 5.
fn verdicts(line_norths: [Int], route_norths: [Int]) -> List<Verdict> {
  land = site_of("aaaaaaaaaa\n".repeat(5) + "aaaa##aaaa")
  lines = line_norths.map(north => bent_at(land, north))
  routes = rivals(route_norths.map(north => bent_at(land, north)))
  lines.map(own => own.verdict(lines, routes))
}

fn bent_at(land: Site, north: Int) -> OwnLine {
  own_line_of(land, "{north}", [at(5, 25), at(50, north), at(95, 25)])
}

test "a line is beaten by the first sound line that beats it, before any route" {
  expect verdicts([50, 5, 40, 30], [25])
    == [:beaten_by_line(2), :faults(2), :beaten_by_line(3), :beaten_by_route(0)]
  expect verdicts([40], [50, 35, 25]) == [:beaten_by_route(1)]
}

test "a faulty line beats nothing, and neither does a tie" {
  expect verdicts([5, 55], []) == [:faults(2), :sound]
  expect verdicts([30, 20, 30], [30]) == [:sound, :sound, :sound]
}

test "a line is only beaten by one that joins the same ends, either way round" {
  land = site_of("aaaaaaaaaa\n".repeat(6))
  (west, east, middle) = (at(5, 25), at(95, 25), at(50, 25))
  lines = [
    own_line_of(land, "from the start", [west, middle]),
    own_line_of(land, "to the end", [middle, east]),
    own_line_of(land, "nearly", [west, Point { ..east, x: east.x - 1 }]),
    own_line_of(land, "back", [east, west]),
    bent_at(land, 40),
  ]
  expect lines.map(own => own.verdict(lines, []))
    == [:sound, :sound, :sound, :sound, :beaten_by_line(3)]
}
