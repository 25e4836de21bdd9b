import ./frame { Place }
import ./sketch { allowed_route, at, site_of, terms_of }

expect [1249, 1250, 1251, 1500, 1750, -1250, -1251, -1750, -250].map(cm => nearest(cm, 500))
  == [1000, 1000, 1500, 1500, 2000, -1000, -1500, -2000, 0]

expect [4, 5, -4, -5].map(cm => nearest(cm, 3)) == [3, 6, -3, -6]

fn field() -> Site { site_of("aaaaaaaaaaaa\n".repeat(8)) }

// The strip is 2 m wide, and the step is 10 m.
fn rounded(land: Site, points: [Point], max_bend: F64 = 90.0) -> List<Point> {
  asked = terms_of(points[0], points[points.size - 1], width: 2, max_bend)
  round(land, asked, 1000, allowed_route(land, asked, points)).points
}

test "the bends go to the nearest multiples, and the ends stay" {
  expect rounded(field(), [at(3, 13), at(44, 56), at(75, 45), at(117, 12)])
    == [at(3, 13), at(40, 60), at(80, 40), at(117, 12)]
}

test "the multiples are the map's, wherever the grid's corner is" {
  var land = field()
  land.frame = Frame { ..land.frame, corner: Place { easting: -103, northing: 2012 } }
  expect rounded(land, [at(3, 13), at(48, 53), at(117, 12)]) == [at(3, 13), at(43, 48), at(117, 12)]
}

test "a bend is dropped if it repeats a point next to it, or the line runs straight on" {
  (start, end) = (at(10, 10), at(110, 10))
  expect rounded(field(), [start, at(58, 31), at(63, 31), end]) == [start, at(60, 30), end]
  expect rounded(field(), [start, at(12, 13), at(60, 30), at(108, 13), end])
    == [start, at(60, 30), end]
  expect rounded(field(), [start, at(41, 13), at(79, 14), end]) == [start, end]
}

test "a bend stays where it is if every round point would put the strip on forbidden ground" {
  lane = site_of("~~~~a\n~~~~a\naaaaa")
  points = [at(5, 5), at(45, 5), at(45, 25)]
  expect rounded(lane, points) == points
}

// The route's bend is at 64,44, and the cell that's given lies south-west of its nearest point.
fn past(cell: Str) -> List<Point> {
  land = site_of("aaaaaaaaaaaa\n".repeat(4) + "aaaaa{cell}aaaaaa\n" + "aaaaaaaaaaaa\n".repeat(3))
  rounded(land, [at(5, 42), at(64, 44), at(115, 5)])
}

test "a coordinate goes the other way to keep off a new owner's land, or forbidden ground" {
  expect past(each("b", "~")) == [at(5, 42), at(60, 50), at(115, 5)]
}

test "another parcel of an owner who's needed anyway is no reason to go the other way" {
  expect past("A") == [at(5, 42), at(60, 40), at(115, 5)]
}

test "the nearest points stand if the other ways break a rule, or bring in an owner too" {
  beyond = each("~", "c").repeat(12)
  land = site_of("{beyond}\n" + "aaaaaaaaaaaa\n" + "aaaaabbaaaaa\n" + "aaaaaaaaaaaa\n")
  expect rounded(land, [at(5, 22), at(62, 24), at(115, 22)]) == [at(5, 22), at(60, 20), at(115, 22)]
}

test "a coordinate goes the other way to keep within the limit on bends" {
  points = [at(10, 10), at(60, 36), at(110, 10)]
  expect rounded(field(), points, max_bend: 62.0) == [at(10, 10), at(60, 40), at(110, 10)]
  expect rounded(field(), points, max_bend: 61.0) == [at(10, 10), at(60, 30), at(110, 10)]
}

test "the other bends are rounded even if one can't be" {
  land = site_of("aaaaaaaaaaaa\n".repeat(4) + "~~~~a~~~~~~~\n".repeat(2) + "aaaaa~~~~~~~")
  expect rounded(land, [at(5, 5), at(45, 5), at(46, 43), at(115, 65)])
    == [at(5, 5), at(45, 5), at(50, 40), at(115, 65)]
}

// The northing has to go up. The easting is halfway, so either way would move the bend as far.
test "a coordinate that's halfway stays on the even multiple if another goes the other way" {
  land = site_of("aaaaaaaaaaaa\n".repeat(4) + "aaaaabbbbaaa\n" + "aaaaaaaaaaaa\n".repeat(3))
  (found, even) = each((65, 60), (75, 80))
  expect rounded(land, [at(5, 42), at(found, 44), at(115, 42)])[1] == at(even, 50)
}

// The first bend could keep off b's land, but the last is hemmed in by c's.
test "a new owner is avoided even if another can't be" {
  land = site_of("""
    aaaaaaaaaaaaaaaaaaaa
    aaaaaaaaaaaaaaaacccc
    aaaaaaaaaaaaaaaaaaaa
    aabaaaaaaaaaaaaacccc
    aaaaaaaaaaaaaaaaaaaa
    """)
  expect rounded(land, [
    at(5, 25),
    at(30, 24),
    at(60, 30),
    at(90, 20),
    at(120, 30),
    at(170, 24),
    at(195, 25),
  ]) == [at(5, 25), at(30, 30), at(60, 30), at(90, 20), at(120, 30), at(170, 20), at(195, 25)]
}

// The last leg but one is in a lane that's just as wide as the strip, so every choice for the bends
// before it is tried in vain.
test "the work doesn't multiply with each bend" {
  land = site_of(
    "{"a".repeat(200)}~~~\n".repeat(2) + "{"a".repeat(203)}\n" + "{"a".repeat(200)}~~a\n".repeat(3)
  )
  zigzag = List.filled_by(60, i => at(41 + 30 * i, 21 + 13 * (i % 2)))
  points = [at(5, 35)] + zigzag + [at(1951, 35), at(2025, 35), at(2025, 5)]
  asked = terms_of(at(5, 35), at(2025, 5))
  found = allowed_route(land, asked, points)
  rounded = round(land, asked, 400, found).points
  expect rounded.filter(point => point.x % 400 != 0 or point.y % 400 != 0)
    == points.first_items(1) + points.last_items(3)
}
