// Chooses which of the routes that were found to offer.
import ./geometry { Point }
import ./line
import ./route { Measures, Route }
import ./site { Percent }
import ./strip

// Two routes are distinct if `percent` of each one's length is at least `separation` from the
// other.
pub data Difference { separation: Size, percent: Percent }

// Up to `count` routes are wanted, which differ from each other and add something to the `rivals`.
// Those are the user's sound lines.
pub data Criteria { count: Int, difference: Difference, rivals: [Route] }

// What a route can be best at.
pub type Aim = cheapest | fewest_owners | fewest_bends | shortest

// The spec's words, from the user's side.
pub spec fn is_worse_on_every_measure(a: Measures, b: Measures) -> Bool {
  a.cost > b.cost and a.length > b.length and a.bends > b.bends and a.owners > b.owners
}

// A route that isn't just as good as another is better than it at something.
pub spec fn has_an_edge(a: Measures, b: Measures) -> Bool {
  a == b or a.cost < b.cost or a.length < b.length or a.bends < b.bends or a.owners < b.owners
}

pub spec fn is_fair_choice(routes: [Route]) -> Bool {
  every a in routes {
    every b in routes {
      has_an_edge(a.measures, b.measures) and not is_worse_on_every_measure(a.measures, b.measures)
    }
  }
}

// The lines are the same, either way round, or one has too little of its length away from the
// other.
pub spec fn is_near_copy(a: Route, b: Route, difference: Difference) -> Bool {
  separation = F64(difference.separation)
  not (a.points != b.points
    and a.points != b.points.reversed()
    and 100.0 * share_apart(a.points, b.points, separation) >= F64(difference.percent)
    and 100.0 * share_apart(b.points, a.points, separation) >= F64(difference.percent))
}

pub spec fn has_no_near_copies(routes: [Route], difference: Difference) -> Bool {
  every i in 0..routes.size {
    every j in 0..routes.size { i == j or not is_near_copy(routes[i], routes[j], difference) }
  }
}

// The route is a near copy of an offered one, which may be itself, or is worse than one of them and
// better at nothing.
spec fn is_needless(one: Route, offered: [Route], difference: Difference) -> Bool {
  any other in offered {
    is_near_copy(one, other, difference) or not has_an_edge(one.measures, other.measures)
  }
}

// The rival doesn't beat the route, and if they're near copies then the route is cheaper.
pub spec fn adds_to(one: Route, rival: Route, difference: Difference) -> Bool {
  has_an_edge(one.measures, rival.measures)
    and (one.measures.cost < rival.measures.cost or not is_near_copy(one, rival, difference))
}

pub spec fn adds_something(one: Route, rivals: [Route], difference: Difference) -> Bool {
  every rival in rivals { adds_to(one, rival, difference) }
}

// The route adds something to the user's lines, and nothing that's offered makes it needless.
pub spec fn deserves_a_place(
  one: Route,
  offered: [Route],
  rivals: [Route],
  difference: Difference,
) -> Bool {
  adds_something(one, rivals, difference) and not is_needless(one, offered, difference)
}

// The routes to offer, of those that were found.
pub fn Criteria.select(self, found: [Route]) -> List<Route> {
  choose(worth_adding(found, @rivals, @difference), @count, @difference)
}

pub fn worth_adding(found: [Route], rivals: [Route], difference: Difference) -> List<Route> {
  claim every one in result { found.has(one) and adds_something(one, rivals, difference) }
  claim every one in found {
    if adds_something(one, rivals, difference) { result.has(one) }
  }

  found.filter(one => rivals.all(rival => adds_to_users_line(one, rival, difference)))
}

// Returns up to `count` routes, cheapest first. The aims take turns to pick their best route that
// can still be offered, and once each has had a turn, cost alone decides.
pub fn choose(found: [Route], count: Int, difference: Difference) -> List<Route> {
  claim is_fair_choice(result)
  claim has_no_near_copies(result, difference)
  claim every one in result { found.has(one) }
  claim if count > 0 {
    result.size <= count and result.is_empty() == found.is_empty()
  }

  claim every i in 1..result.size { result[i - 1].measures.cost <= result[i].measures.cost }

  // Nothing is held back: the cheapest route comes first, and a place is only left empty if every
  // route is needless.
  claim if count > 0 {
    every one in found { result[0].measures.cost <= one.measures.cost }
  }

  claim if result.size < count {
    every one in found { is_needless(one, result, difference) }
  }

  var offered = List<Route>()
  while offered.size < count {
    // No route is left out for beating an offered one, since it would have been picked first.
    invariant every one in found {
      fits_without_displacing(offered, one, difference) or is_needless(one, offered, difference)
    }

    aim = Aim.all.get(offered.size) else :cheapest
    next = found
        .filter(candidate => fits_without_displacing(offered, candidate, difference))
        .min_by(candidate => aim.rank(candidate.measures))
      else break
    offered.push(next)
  }

  offered.sort_by(one => Aim.cheapest.rank(one.measures))
  offered
}

// The `offered` routes, which were chosen together, and as many of the `spares` as can join them.
// While a place is still empty, a route gives way to a spare that beats it.
pub fn fill_up(
  offered: [Route],
  spares: [Route],
  count: Int,
  difference: Difference,
) -> List<Route> {
  claim is_fair_choice(result) and has_no_near_copies(result, difference)
  claim every one in result { offered.has(one) or spares.has(one) }
  claim if count > 0 {
    result.size <= count and (offered.is_empty() or result.size >= 1)
  }

  claim if result.size < count {
    every one in spares { is_needless(one, result, difference) }
  }

  // Only the spares compete for the free places, so that none takes an offered route's place.
  fitting = spares.filter(spare => fits_without_displacing(offered, spare, difference))
  newcomers = choose(fitting, count - offered.size, difference)

  // These all fit together, so choosing again drops none. It sorts them, and proves that they fit.
  var filled = choose(offered + newcomers, count, difference)

  // A route that gives way stays beaten from then on, so this ends.
  while filled.size < count {
    next = spares
        .filter(spare => not is_beaten_or_too_like(filled, spare, difference))
        .min_by(spare => Aim.cheapest.rank(spare.measures))
      else break
    filled = choose(filled + [next], count, difference)
  }

  filled
}

// Every measure breaks ties, so a route is never picked before one that beats it.
pub fn Aim.rank(self, measures: Measures) -> (Int, Int, Int, Int) {
  Measures { cost, length, bends, owners } = measures
  match self {
    :cheapest => (cost, owners, bends, length)
    :fewest_owners => (owners, cost, bends, length)
    :fewest_bends => (bends, cost, owners, length)
    :shortest => (length, cost, owners, bends)
  }
}

// A line of the user's stays whatever is offered, so a route may beat it, or be a cheaper copy.
fn adds_to_users_line(one: Route, rival: Route, difference: Difference) -> Bool {
  not beats(rival.measures, one.measures)
    and (one.measures.cost < rival.measures.cost
      or are_distinct(one.points, rival.points, difference))
}

// The candidate is distinct from each offered route, and neither of the two beats the other.
fn fits_without_displacing(offered: [Route], candidate: Route, difference: Difference) -> Bool {
  offered.all(
    other => not beats(other.measures, candidate.measures)
      and not beats(candidate.measures, other.measures)
      and are_distinct(other.points, candidate.points, difference)
  )
}

// Unlike `fits_without_displacing`, this has nothing against a candidate that beats an offered
// route.
fn is_beaten_or_too_like(offered: [Route], candidate: Route, difference: Difference) -> Bool {
  offered.any(
    other => beats(other.measures, candidate.measures)
      or not are_distinct(candidate.points, other.points, difference)
  )
}

pub fn beats(a: Measures, b: Measures) -> Bool {
  a != b
    and a.cost <= b.cost
    and a.length <= b.length
    and a.bends <= b.bends
    and a.owners <= b.owners
}

fn are_distinct(a: [Point], b: [Point], difference: Difference) -> Bool {
  a != b
    and a != b.reversed()
    and is_enough_apart(a, b, difference)
    and is_enough_apart(b, a, difference)
}

fn is_enough_apart(points: [Point], other: [Point], difference: Difference) -> Bool {
  100.0 * share_apart(points, other, F64(difference.separation)) >= F64(difference.percent)
}

// The share of the line's length that's at least `separation` from the other line.
fn share_apart(points: [Point], other: [Point], separation: F64) -> F64 {
  var apart = 0.0
  for i in 1..points.size {
    apart += strip.length_outside(points[i - 1], points[i], other, separation)
  }

  apart / line.length(points)
}
