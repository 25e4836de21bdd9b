import ./detours { norths_of, routes_by }
import ./sketch { allowed_route, at, site_of, terms_of }

const usual = Request { count: 4, difference: Difference { separation: 2000, percent: 30 } }

test "a wall with no gap cuts the ends off, even where its cells only share a corner" {
  expect propose(
    site_of("aa~aa\naaa~a"),
    terms_of(at(5, 5), at(45, 5), width: 1),
    usual,
  ) fails :cut_off
}

test "a gap that's too narrow isn't called a wall" {
  land = site_of("aa~aa\naaaaa\naa~aa")
  expect propose(land, terms_of(at(10, 15), at(40, 15), width: 11), usual) fails :not_found(500)
}

test "a spacing that's given is used, and isn't refined" {
  land = site_of("aa~aa\naaaaa\naa~aa")
  asked = terms_of(at(10, 15), at(40, 15), width: 11)
  expect propose(land, asked, Request { ..usual, spacing: 2000 }) fails :not_found(2000)
}

fn lake() -> Site {
  site_of("""
    aaaaaaaaaaaaaaaaaaaa
    aaaaaaaaaaaaaaaaaaaa
    aaaaaaaaaaaaaaaaaaaa
    aaaaaaaa~~~~aaaaaaaa
    aaaaaaaa~~~~aaaaaaaa
    aaaaaaaa~~~~aaaaaaaa
    aaaaaaaa~~~~aaaaaaaa
    aaaaaaaabbccaaaaaaaa
    aaaaaaaabbccaaaaaaaa
    aaaaaaaabbccaaaaaaaa
    """)
}

test "both ways round a lake are offered, if each has something to offer" {
  land = lake()
  [north, south] =
    propose(land, terms_of(at(5, 40), at(195, 40)), usual) else panic("expected two routes")
  expect north.owners == [0] and north.points[1].y > 7000
  expect south.owners == [0, 1, 2] and south.measures.length < north.measures.length
}

test "a route that the user has already isn't offered" {
  asked = terms_of(at(5, 40), at(195, 40))
  [north, south] = propose(lake(), asked, usual) else panic("expected two routes")
  expect propose(lake(), asked, usual, [north]) == [south]
  expect propose(lake(), asked, usual, [south, north]) == []
}

// With one route to find, only the user's line makes the search look for an alternative.
test "the search looks for an alternative to the user's line" {
  asked = terms_of(at(5, 40), at(195, 40))
  [north, south] = propose(lake(), asked, usual) else panic("expected two routes")
  expect propose(lake(), asked, Request { ..usual, count: 1 }, [north]) == [south]
}

test "a poor line doesn't hide the better route beside it" {
  asked = terms_of(at(5, 40), at(195, 40))
  poor = allowed_route(lake(), asked, [asked.start, at(100, 15), asked.end])
  [north, south] = propose(lake(), asked, usual) else panic("expected two routes")
  expect propose(lake(), asked, usual, [north, poor]) == [south]
}

test "a dearer route is offered for having fewer owners" {
  land = site_of(
    drawing: """
      aaaaaaaAAAAAAaaaaaaa
      aaaaaaaAAAAAAaaaaaaa
      aaaaaaabbccddaaaaaaa
      aaaaaaabbccddaaaaaaa
      aaaaaaabbccddaaaaaaa
      aaaaaaabbccddaaaaaaa
      """,
    fee: 1,
  )
  expect propose(land, terms_of(at(5, 5), at(195, 5)), usual).map(one => one.measures.owners)
    == [4, 1]
}

test "plain ground has just one route worth offering" {
  land = site_of("aaaaaaaaaaaa\n".repeat(8))
  expect propose(land, terms_of(at(5, 15), at(115, 65)), usual).map(one => one.points.size) == [2]
}

// At the pond, b's ground is the cheaper way. The two ways then join in a narrow gap, and only
// after that does it turn out that h has to be paid anyway.
test "an owner who will be needed later is preferred to one who won't" {
  drawing = """
    aaaaHHHHaaaaa#####aahhaa
    aaaaHHHHaaaaa#####aahhaa
    aaaa~~~~aaaaa#####aahhaa
    aaaa~~~~aaaaaaaaaaaahhaa
    aaaa~~~~aaaaa#####aahhaa
    aaaabbbbaaaaa#####aahhaa
    aaaabbbbaaaaa#####aahhaa
    """
  asked = terms_of(at(5, 25), at(235, 65))
  routes = propose(site_of(drawing, fee: 5000), asked, Request { ..usual, count: 1 })
  expect routes.map(one => one.owners.sorted()) == [[0, 7]]
}

// The site is large enough that its usual lattice is coarser than half a cell.
test "the lattice is refined before giving up, but not for a strip that dwarfs it" {
  land = site_of(
    "{"a".repeat(120)}\n".repeat(30)
      + "{"a".repeat(60)}#{"a".repeat(59)}\n"
      + "{"a".repeat(120)}\n".repeat(30)
  )
  expect scope.usual_spacing(land) == 1000
  narrow = terms_of(at(100, 305), at(1100, 305), width: 10, max_bend: 0.0)
  expect propose(land, Terms { ..narrow, min_span: 1_000_000 }, usual) fails :not_found(500)
  expect propose(
    land,
    Terms { ..narrow, min_span: 1_000_000, width: 8000 },
    usual,
  ) fails :not_found(1000)
}

// The lane is three times the width, and its middle leg has to be from 100 to 141 m long.
test "a leg may be longer than the least span, and not just a multiple of it" {
  land = site_of("###aaaaaa\n".repeat(3) + "###aaa###\n".repeat(9) + "aaaaaa###\n".repeat(3))
  asked = Terms { ..terms_of(at(5, 15), at(85, 135)), min_span: 8000 }
  expect propose(land, asked, usual).map(one => one.measures.bends) == [2]
}

// The cheapest way into the field is along the road, but from there the line can only leave across
// itself. The way over b's farm has to use the same field.
test "a route isn't hidden by a loop that shares its ground" {
  land = site_of(
    "~~~~~~a~~~~~~~\n".repeat(6)
      + "aaaaaaaaaaaaaa\n"
      + "bb~~~~aaaaaaaa\n".repeat(3)
      + "bb~~~~~aaaaaaa\n"
      + "bbbbbbaaaaaaaa\n".repeat(3),
    fee: 100_000,
  )
  (west, north) = (at(5, 75), at(65, 135))
  (start, end) = each((west, north), (north, west))
  expect propose(land, terms_of(start, end, max_bend: 60.0), usual).map(one => one.owners)
    == [[0, 1]]
}

fn offered(
  norths: [Int],
  step: Width?,
  separation: Size,
  rivals: [Int] = [],
  count: Int = 2,
) -> List<Int> {
  difference = Difference { separation, percent: 30 }
  lines = routes_by(rivals)
  criteria = Criteria { count, difference, rivals: lines }
  norths_of(offer(detours.land(), detours.eastward, criteria, step, routes_by(norths)))
}

test "a route that's beaten once it's rounded gives its place to another" {
  expect offered([66, 24, 45], step: none, separation: 500) == [66, 24]
  expect offered([66, 24], step: 2000, separation: 500) == [60]
  expect offered([66, 24, 45], step: 2000, separation: 500) == [60, 45]
}

test "a route that's a near copy once it's rounded is left out" {
  expect offered([69, 45], step: none, separation: 1500) == [69, 45]
  expect offered([69, 45], step: 2000, separation: 1500) == [60]
}

test "a route that adds nothing to the user's lines once it's rounded is left out" {
  expect offered([58], step: none, separation: 500, rivals: [59]) == [58]
  expect offered([58], step: 2000, separation: 500, rivals: [59]) == []
  expect offered([58, 22, 45], step: 2000, separation: 500, rivals: [59]) == [45]
}

// With a step of 16 m, 71 would go to 64, where it would be the cheaper.
test "if they fill every place, the routes that are rounded are the ones that would be offered" {
  expect offered([71, 20], step: none, separation: 500) == [20]
  expect offered([71, 20], step: 1600, separation: 500, count: 1) == [16]
}

test "while a place is empty, a route gives way to one that beats it once they're rounded" {
  expect offered([71, 20], step: 1600, separation: 500) == [64]
}

// The line is cheaper than the route that was found, but not once that's rounded to 60.
test "a route that only adds to the user's lines once it's rounded is offered" {
  expect offered([66], step: none, separation: 500, rivals: [62]) == []
  expect offered([66], step: 2000, separation: 500, rivals: [62]) == [60]
}
