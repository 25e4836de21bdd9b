// Gathers routes to choose from, by searching one network with many different weights.
import parallel
import ./crowding { Crowding }
import ./geometry { Point }
import ./network { Network }
import ./offers { Aim, Difference }
import ./polish { polish }
import ./route { Measures, Route }
import ./search
import ./site { Site }
import ./terms { Terms }
import ./weights { Weights }

// How hard a search leans toward its aim: enough to find a compromise, or at almost any price.
const mild = 0.1
const strong = 2.0

// How hard searches are pushed away from the routes that are already chosen.
const pushes = [0.2, 1.0, 5.0]

// The most searches in one round of `shed_owners`.
const max_groups = 8

type Explorer { land: read Site, asked: Terms, net: read Network, found: List<Route> = [] }

// Returns no routes if the network has none.
pub fn find_routes(
  land: Site,
  asked: Terms,
  net: Network,
  count: Int,
  difference: Difference,
) -> List<Route> {
  var explorer = Explorer { land, asked, net }
  real = Weights.real(land, asked)
  explorer.try_all([real])
  typical = (explorer.found.first() else return []).measures

  steered = Aim.all.filter(aim => aim != :cheapest)
  explorer.try_all(
    steered.flat_map(aim => [mild, strong].map(strength => real.favouring(aim, strength, typical)))
  )

  explorer.shed_owners(:cheapest, real)
  explorer.shed_owners(:fewest_owners, real.favouring(:fewest_owners, strong, typical))

  // Each round looks for one more route, away from those that would be offered before it.
  for taken in 1..count {
    chosen = offers.choose(explorer.found, taken, difference)
    if chosen.size < taken { break }
    crowded =
      Crowding(land.frame, net.spacing, chosen.map(one => one.points), difference.separation)
    explorer.try_all(Aim.all.flat_map(aim => pushes.map(push => {
      real.favouring(aim, mild, typical).avoiding(crowded, push, typical)
    })))
  }

  explorer.found
}

// A search can't tell which owners it will have to pay further on. So take the aim's best route,
// and search again as if its owners were paid already, all but a few. That finds a way to do
// without those few, by using more of the others' land.
fn Explorer.shed_owners(edit self, aim: Aim, weighing: Weights) {
  loop {
    best = @best_for(aim)
    groups = min(best.owners.size, max_groups)
    @try_all(List.filled_by(groups, group => {
      var trial = weighing
      for i, owner in best.owners {
        if i % groups != group { trial.fees[owner] = 0.0 }
      }

      trial
    }))

    // The best route's rank only ever falls, so this ends.
    if Set.of(@best_for(aim).owners) == Set.of(best.owners) { return }
  }
}

fn Explorer.best_for(self, aim: Aim) -> Route {
  @found.min_by(one => aim.rank(one.measures)) else panic("the first search found a route")
}

// Searches with each of the weights, and keeps each new line that passes the exact check.
fn Explorer.try_all(edit self, trials: [Weights]) {
  var lines = List<List<Point>>()
  for points in parallel
      .map(trials, weighing => @lines_for(weighing))
      .flat_map(some_lines => some_lines) {
    if not @found.any(known => known.points == points) { lines.push_unique(points) }
  }

  routes = parallel.map(lines, points => Route(@land, @asked, points))
  @found.append(routes.filter_map(maybe => maybe))
}

// A line that was pushed aside also comes as it settles once the push is gone, which is better if
// an obstacle keeps it apart from the others.
fn Explorer.lines_for(self, weighing: Weights) -> List<List<Point>> {
  rough = search.find_line(@net, @asked, weighing.for_lattice()) else return []
  points = polish(@land, @asked, weighing, rough, @net.spacing)
  if weighing.avoided is none { return [points] }
  [polish(@land, @asked, Weights { ..weighing, avoided: none }, points, @net.spacing), points]
}
