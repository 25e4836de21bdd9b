import random
import ./detours { norths_of, routes_by }
import ./model
import ./sketch { allowed_route, at, site_of, terms_of }

const usual = Difference { separation: 1000, percent: 30 }

fn offered(norths: [Int], count: Int = 9, difference: Difference = usual) -> List<Int> {
  norths_of(choose(routes_by(norths), count, difference))
}

fn added(norths: [Int], rivals: [Int]) -> List<Int> {
  norths_of(worth_adding(routes_by(norths), routes_by(rivals), usual))
}

test "a route that a line beats adds nothing, but a distinct one that ties does" {
  expect added([5, 20, 45, 85], rivals: [70]) == [20, 45]
}

test "a near copy of a line only adds something if it's cheaper" {
  expect added([70, 68], rivals: [70]) == [68]
  expect added([45], rivals: [58]) == [] and added([58], rivals: [45]) == [58]
}

test "a line's own course adds nothing, either way round, even if no difference is asked for" {
  rivals = each(routes_by([45]), routes_by([45], detours.westward))
  expect worth_adding(routes_by([45]), rivals, Difference { separation: 0, percent: 0 }) == []
}

test "routes that trade one measure for another are all offered, cheapest first" {
  expect offered([45, 70]) == [70, 45]
  expect offered([45, 70], count: 1) == [70]
  expect offered([]) == []
}

test "places go to the cheapest, then fewest owners, fewest bends and least length" {
  land = site_of(
    drawing: """
      aaaaaaaaacdaaaaaaaaa
      aaaaaaaaaaaaaaaaaaaa
      aaaaaaaaAAAAaaaaaaaa
      aaaaaaaaaaaaaaaaaaaa
      aaaaaaaEEEFFFaaaaaaa
      aaaaaaaaaaaaaaaaaaaa
      aaaaaaaaabbaaaaaaaaa
      aaaaaaaaaaaaaaaaaaaa
      """,
    fee: 100,
  )
  asked = terms_of(at(5, 35), at(195, 35))
  [shortest, fewest_bends, fewest_owners, cheapest] = [36, 75, 55, 15].map(north => {
    bends: List<Point> = if north == 75 { [at(100, 75)] } else { [at(70, north), at(130, north)] }
    allowed_route(land, asked, [asked.start] + bends + [asked.end])
  }) else panic("that's four routes")

  any_difference = Difference { separation: 0, percent: 0 }
  found = [shortest, fewest_bends, fewest_owners, cheapest]
  expect Aim.all.filter_map(aim => found.min_by(one => aim.rank(one.measures))?.points)
    == [cheapest, fewest_owners, fewest_bends, shortest].map(one => one.points)
  expect choose(found, 1, any_difference) == [cheapest]
  expect choose(found, 2, any_difference) == [cheapest, fewest_owners]
  expect choose(found, 3, any_difference) == [cheapest, fewest_bends, fewest_owners]
  expect choose(found, 4, any_difference) == [cheapest, fewest_bends, fewest_owners, shortest]
}

test "a route that's beaten isn't offered, however different it is" {
  expect offered([5, 70, 45]) == [70, 45]
}

test "routes that tie on every measure are both offered" { expect offered([70, 20]) == [70, 20] }

test "a near copy isn't offered" {
  expect offered([45, 58]) == [58]
  expect offered([45, 58], difference: Difference { separation: 500, percent: 30 }) == [58, 45]
  expect offered([70, 70], difference: Difference { separation: 0, percent: 0 }) == [70]
}

test "the share that's apart is measured along the line" {
  straight = [at(0, 0), at(80, 0)]
  expect share_apart([at(0, 0), at(40, 30), at(80, 0)], straight, 1200.0).is_near(0.6, 1e-9)
  expect share_apart(straight, straight, 1.0) == 0.0
}

// 73% of the spike is 10 m or more from the straight line, but only 10% of that from the spike.
test "each of two routes has to be apart from the other" {
  straight = [at(0, 0), at(100, 0)]
  spike = [at(0, 0), at(35, 0), at(50, 130), at(65, 0), at(100, 0)]
  expect not are_distinct(straight, spike, usual) and not are_distinct(spike, straight, usual)
  lenient = Difference { ..usual, percent: 9 }
  expect are_distinct(straight, spike, lenient) and are_distinct(spike, straight, lenient)
}

// Up to three bends, anywhere in 100 m by 60 m.
fn random_line(edit rng: random.Rng) -> List<Point> {
  bends = List.filled_by(rng.below(4), _ => Point { x: 1 + rng.below(9999), y: rng.below(6000) })
  [at(0, 30)] + bends + [at(100, 30)]
}

test "the share that's apart agrees with a model" (seed: u64) {
  var rng = random.new(seed)
  (a, b) = (random_line(edit rng), random_line(edit rng))
  separation = 1 + rng.below(2000)
  expect (100.0 * share_apart(a, b, F64(separation))).is_near(
    model.percent_apart(a, b, separation),
    0.05,
  )
  expect share_apart(a, b, 0.0) == 1.0
  expect 0.0 <= share_apart(a, a, F64(separation)) < 1e-12
}

// Its legs are on a 10 m lattice, so they often run along another line's, or just 10 m from them.
fn stepped_line(edit rng: random.Rng) -> List<Point> {
  (east, north) = (10 + 10 * rng.below(9), 10 + 10 * rng.below(3))
  [at(0, 0), at(0, north), at(east, north), at(east, 0), at(100, 0)]
}

test "a leg that's just the separation away is apart" (seed: u64) {
  var rng = random.new(seed)
  (a, b) = (stepped_line(edit rng), stepped_line(edit rng))
  separation = each(0, 1000, 2000)
  expect (100.0 * share_apart(a, b, F64(separation))).is_near(
    model.percent_apart(a, b, separation),
    0.05,
  )
}

test "with no separation, all of a route is apart from another" {
  expect offered([45, 70], difference: Difference { separation: 0, percent: 100 }) == [70, 45]
}

// Only 29.93% of the straight way is this far from the other.
test "a route that's just short of the difference isn't offered" {
  expect offered([45, 70], difference: Difference { separation: 1694, percent: 30 }) == [70]
}
