// Gathers routes to choose from, by searching a network with many different weights.
import parallel
import ./crowding { Crowding }
import ./geometry { Point, Width }
import ./line
import ./network { Layout, Network }
import ./offers { Aim, Criteria }
import ./polish { polish }
import ./route { Measures, Route }
import ./scope
import ./search
import ./site { Site }
import ./terms { Terms }
import ./weights { Weights }

// How hard a search leans toward its aim: enough to find a compromise, or at almost any price.
const mild = 0.1
const strong = 2.0

// How hard searches are pushed away from the routes that are already chosen.
const pushes = [0.2, 1.0, 5.0]

// The most searches in one round of `shed_owners`.
const max_groups = 8

type Explorer { land: read Site, asked: Terms, net: read Network }

// The routes in all of the close-ups around the ends.
pub fn find_nearby(
  land: Site,
  asked: Terms,
  close_ups: [Layout],
  criteria: Criteria,
) -> List<Route> {
  claim every one in result { one.is_fit_to_offer(land, asked) }

  var found = List<Route>()
  for close_up in close_ups { found.append(find_routes(land, asked, close_up, criteria)) }

  found
}

// The routes across the whole site, at the first of the spacings that has any.
pub fn find_across(land: Site, asked: Terms, spacings: [Width], criteria: Criteria) -> List<Route> {
  claim every one in result { one.is_fit_to_offer(land, asked) }
  claim if spacings.size >= 1 { last find_routes returned found and found == result }

  for spacing in spacings {
    found = find_routes(land, asked, scope.whole_site(land, spacing), criteria)
    if not found.is_empty() { return found }
  }

  []
}

// Returns no routes if the layout's network has none.
pub fn find_routes(land: Site, asked: Terms, layout: Layout, criteria: Criteria) -> List<Route> {
  claim every one in result { one.is_fit_to_offer(land, asked) }

  net = Network(land, asked, layout)
  explorer = Explorer { land, asked, net }
  real = Weights.real(land, asked)
  var found = List<Route>()
  explorer.try_all([real], edit found)
  typical = (found.first() else return []).measures

  steered = Aim.all.filter(aim => aim != :cheapest)
  explorer.try_all(
    steered.flat_map(aim => {
      [mild, strong].map(strength => real.favouring(aim, strength, typical))
    }),
    edit found,
  )

  explorer.shed_owners(:cheapest, real, edit found)
  explorer.shed_owners(:fewest_owners, real.favouring(:fewest_owners, strong, typical), edit found)

  // A better route may run beside a poor line of the user's, so at first their lines are ignored.
  explorer.seek_alternatives(Criteria { ..criteria, rivals: [] }, typical, edit found)
  if not criteria.rivals.is_empty() { explorer.seek_alternatives(criteria, typical, edit found) }

  found
}

// Each round looks for one more route, away from the rivals and the routes that would be offered
// before it.
fn Explorer.seek_alternatives(
  self,
  criteria: Criteria,
  typical: Measures,
  edit found: List<Route>,
) {
  proved require every one in found { one.is_fit_to_offer(@land, @asked) }
  claim every one in found { one.is_fit_to_offer(@land, @asked) }

  real = Weights.real(@land, @asked)
  for taken in 0..criteria.count {
    chosen = Criteria { ..criteria, count: taken }.select(found)
    if chosen.size < taken { break }
    lines = (chosen + criteria.rivals).map(one => one.points)
    if lines.is_empty() { continue }
    crowded = Crowding(@net.area, @net.spacing, lines, criteria.difference.separation)
    @try_all(
      Aim.all.flat_map(aim => pushes.map(push => {
        real.favouring(aim, mild, typical).avoiding(crowded, push, typical)
      })),
      edit found,
    )
  }
}

// A search can't tell which owners it will have to pay further on. So take the aim's best route,
// and search again as if its owners were paid already, all but a few. That finds a way to do
// without those few, by using more of the others' land.
fn Explorer.shed_owners(self, aim: Aim, weighing: Weights, edit found: List<Route>) {
  proved require every one in found { one.is_fit_to_offer(@land, @asked) }
  claim every one in found { one.is_fit_to_offer(@land, @asked) }

  loop {
    owners = best_owners(found, aim)
    groups = min(owners.size, max_groups)
    @try_all(
      List.filled_by(groups, group => {
        var trial = weighing
        for i, owner in owners {
          if i % groups != group { trial.fees[owner] = 0.0 }
        }

        trial
      }),
      edit found,
    )

    // The best route's rank only ever falls, so this ends.
    if Set.of(best_owners(found, aim)) == Set.of(owners) { return }
  }
}

fn best_owners(found: [Route], aim: Aim) -> List<Size> {
  best = found.min_by(one => aim.rank(one.measures)) else panic("the first search found a route")
  best.owners
}

// Searches with each of the weights, and keeps each new line that passes the exact check.
fn Explorer.try_all(self, trials: [Weights], edit found: List<Route>) {
  proved require every one in found { one.is_fit_to_offer(@land, @asked) }
  claim every one in found { one.is_fit_to_offer(@land, @asked) }

  lines = @new_lines(trials, found)
  for checked in parallel.map(lines, points => Route(@land, @asked, line.simplified(points))) {
    invariant every one in found { one.is_fit_to_offer(@land, @asked) }

    if checked is some(one) { found.push(one) }
  }
}

fn Explorer.new_lines(self, trials: [Weights], found: [Route]) -> List<List<Point>> {
  var lines = List<List<Point>>()
  for results in parallel.map(trials, weighing => @lines_for(weighing)) {
    for points in results {
      if not found.any(known => known.points == points) { lines.push_unique(points) }
    }
  }

  lines
}

// Loops seldom come up, so they're only avoided after one has. Even then, a cheap way that can only
// end in a loop may take the links that a good line needs. That line usually gets to them first
// from the other end, so both are tried.
fn Explorer.lines_for(self, weighing: Weights) -> List<List<Point>> {
  lines = @lines_from(:quick, weighing)
  if lines.all(points => @asked.allows_legs(points)) { return lines }
  lines + @lines_from(:forward, weighing) + @lines_from(:backward, weighing)
}

// A line that was pushed aside also comes as it settles once the push is gone, which is better if
// an obstacle keeps it apart from the others.
fn Explorer.lines_from(self, pass: search.Pass, weighing: Weights) -> List<List<Point>> {
  rough = search.find_line(@net, @asked, weighing.for_lattice(), pass) else return []
  points = polish(@land, @asked, weighing, rough, @net.spacing, pass.avoids_loops)
  if weighing.avoided is none { return [points] }
  unpushed = Weights { ..weighing, avoided: none }
  [polish(@land, @asked, unpushed, points, @net.spacing, pass.avoids_loops), points]
}
