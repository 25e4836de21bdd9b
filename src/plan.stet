// Runs the searches, and returns the routes to offer.
import parallel
import ./explore
import ./footprint
import ./geometry { Point, Width }
import ./offers { Criteria, Difference }
import ./rounding
import ./route { Route }
import ./scope { Scope }
import ./site { Site }
import ./terms { Terms }

// `spacing` is the lattice's. If it's none, the lattices are chosen to suit the site and the ends.
// The bends are rounded to multiples of `step`, if there is one.
pub data Request { count: Int, difference: Difference, spacing: Width? = none, step: Width? = none }

// What came of a search for up to `wanted` routes.
pub data Proposal { asked: Terms, routes: List<Route>, wanted: Int }

// `cut_off` means that no route exists. After `not_found`, one still may, on a finer lattice.
pub type NoRoute = cut_off | not_found(spacing: Width)

spec fn as_offered(land: Site, asked: Terms, step: Width?, found: Route) -> Route {
  if step is some(size) { rounding.round(land, asked, size, found) } else { found }
}

spec fn holds_none_back(
  land: Site,
  asked: Terms,
  step: Width?,
  difference: Difference,
  rivals: [Route],
  found: [Route],
  offered: [Route],
) -> Bool {
  every one in found {
    not offers.deserves_a_place(as_offered(land, asked, step, one), offered, rivals, difference)
  }
}

// There are no routes if nothing was searched.
pub fn routes_of(proposal: Proposal?) -> List<Route> { proposal?.routes else [] }

// The `rivals` are the user's sound lines. Returns no routes if none that was found adds to them.
pub fn propose(land: Site, asked: Terms, request: Request, rivals: [Route] = []) -> List<Route> {
  claim if succeeds {
    every one in result { one.is_fit_to_offer(land, asked) }
  }

  claim if succeeds { offers.is_fair_choice(result) }
  claim if succeeds { offers.has_no_near_copies(result, request.difference) }
  claim if succeeds and request.count > 0 { result.size <= request.count }
  claim if succeeds and request.count > 0 and rivals.is_empty() { result.size >= 1 }
  claim if succeeds {
    every one in result { offers.adds_something(one, rivals, request.difference) }
  }

  // A place is only left empty if no route that was found deserves it, once it's rounded.
  claim if succeeds and result.size < request.count {
    last explore.find_routes returned found
      and holds_none_back(land, asked, request.step, request.difference, rivals, found, result)
  }

  claim if succeeds and result.size < request.count {
    last explore.find_nearby returned found
      and holds_none_back(land, asked, request.step, request.difference, rivals, found, result)
  }

  // Nobody is told that there's no route when the straight line is clear.
  claim if asked.start != asked.end
      and footprint.is_clear(land, [asked.start, asked.end], asked.width) {
    succeeds
  }

  straight = Route(land, asked, [asked.start, asked.end])
  if straight is none and not are_connected(land, asked.start, asked.end) { fail NoRoute.cut_off }
  Scope { close_ups, spacings } = Scope(land, asked, request.spacing)
  criteria = Criteria { count: request.count, difference: request.difference, rivals }
  nearby = explore.find_nearby(land, asked, close_ups, criteria)

  // With a straight line to fall back on, the lattice isn't refined. A route nearby is no reason to
  // stop refining, since a better one may swing far out.
  tried = if straight is none { spacings[..] } else { spacings[..1] }
  var found = explore.find_across(land, asked, tried, criteria) + nearby

  // The search only estimates what's clear, so the exact check may have refused its line.
  if straight is some(one) and offers.worth_adding(found, rivals, request.difference).is_empty() {
    found.push(one)
  }

  if found.is_empty() { fail NoRoute.not_found(tried[tried.size - 1]) }
  offer(land, asked, criteria, request.step, found)
}

// Rounding changes the chosen routes' measures and how far apart they are, so they're compared
// again. If a place is then empty, all the others that were found get their turn.
fn offer(
  land: Site,
  asked: Terms,
  criteria: Criteria,
  step: Width?,
  found: [Route],
) -> List<Route> {
  proved require every one in found { one.is_fit_to_offer(land, asked) }
  claim every one in result {
    one.is_fit_to_offer(land, asked)
      and offers.adds_something(one, criteria.rivals, criteria.difference)
  }

  claim offers.is_fair_choice(result) and offers.has_no_near_copies(result, criteria.difference)
  claim if criteria.count > 0 { result.size <= criteria.count }
  claim if criteria.count > 0 and criteria.rivals.is_empty() and found.size >= 1 {
    result.size >= 1
  }

  claim if result.size < criteria.count {
    holds_none_back(land, asked, step, criteria.difference, criteria.rivals, found, result)
  }

  chosen = criteria.select(found)
  size = step else return chosen
  rounded = round_all(land, asked, size, chosen)
  kept = criteria.select(rounded)
  Criteria { count, difference, rivals } = criteria
  if kept.size == count { return kept }

  spares = round_all(land, asked, size, found.filter(one => not chosen.has(one)))
  all = rounded + spares
  prove every one in found { all.has(as_offered(land, asked, size, one)) }
  offers.fill_up(kept, offers.worth_adding(all, rivals, difference), count, difference)
}

fn round_all(land: Site, asked: Terms, step: Width, routes: [Route]) -> List<Route> {
  claim result.size == routes.size and every one in result { one.is_fit_to_offer(land, asked) }
  claim every one in routes { result.has(as_offered(land, asked, step, one)) }

  parallel.map(routes, one => rounding.round(land, asked, step, one))
}

// Whether allowed cells join the two points. No strip can pass where two cells only share a corner.
fn are_connected(land: Site, start: Point, end: Point) -> Bool {
  size = land.frame.cell_size
  var seen = List.filled(land.cells.size, false), waiting = Deque<(Int, Int)>()
  waiting.push_back((start.x / size, start.y / size))
  while waiting.pop_front() is some((column, row)) {
    if not (0 <= column < land.frame.columns and 0 <= row < land.frame.rows) { continue }
    if replace(edit seen[land.frame.cell(column, row)], true) { continue }
    if land.cell(column, row).cover.is_forbidden { continue }
    if (column, row) == (end.x / size, end.y / size) { return true }
    for (east, north) in [(1, 0), (0, 1), (-1, 0), (0, -1)] {
      waiting.push_back((column + east, row + north))
    }
  }

  false
}
