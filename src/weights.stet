// What one search tries to keep low. It starts as the real prices, and other weights steer the
// search toward other routes. The routes that it finds are always priced for real afterward.
import ./crowding { Crowding }
import ./geometry { Point }
import ./offers { Aim }
import ./route { Measures }
import ./site { Site }
import ./terms { Terms }

// `fees` has an entry for each of the site's owners.
pub data Weights {
  per_metre: F64,
  per_bend: F64,
  per_degree: F64,
  fees: List<F64>,
  avoided: Avoided? = none,
}

pub data Avoided { ground: Crowding, per_metre: F64 }

pub fn Weights.real(land: Site, asked: Terms) -> Weights {
  Weights {
    per_metre: asked.prices.per_metre,
    per_bend: asked.prices.per_bend,
    per_degree: asked.prices.per_degree,
    fees: land.owners.map(owner => F64(owner.fee)),
  }
}

// Adds `strength` times the cost of a `typical` route to each owner, to each bend, or to each tenth
// of that route's length. So the steering works the same in any currency and at any scale.
pub fn Weights.favouring(take self, aim: Aim, strength: F64, typical: Measures) -> Weights {
  match aim {
    :cheapest => {}
    :fewest_owners => for edit fee in @fees { fee += strength * whole_cost(typical) }
    :fewest_bends => @per_bend += strength * whole_cost(typical)
    :shortest => @per_metre += 10.0 * strength * cost_per_metre(typical)
  }

  self
}

// Makes a crowded metre dearer by `strength` times what a metre of a `typical` route costs.
pub fn Weights.avoiding(
  take self,
  take ground: Crowding,
  strength: F64,
  typical: Measures,
) -> Weights {
  @avoided = Avoided { ground, per_metre: strength * cost_per_metre(typical) }
  self
}

// The lattice has to zigzag to follow most bearings, and polishing takes those bends out again. At
// their full price, the search would pass over good routes that only look crooked.
pub fn Weights.for_lattice(self) -> Weights {
  Weights { ..self, per_bend: 0.4 * @per_bend, per_degree: 0.6 * @per_degree }
}

// Never 0, so that there's something to steer with even if everything is free.
fn whole_cost(typical: Measures) -> F64 { F64(typical.cost + 1) }

fn cost_per_metre(typical: Measures) -> F64 { whole_cost(typical) / F64(typical.length + 1) }

// Leaves out the owners, whose fees depend on the rest of the route.
pub fn Weights.of_leg(self, from: Point, to: Point, ground_cost: F64) -> F64 {
  extra = if @avoided is some(avoided) {
    avoided.per_metre * avoided.ground.share(from, to)
  } else {
    0.0
  }

  ground_cost + from.distance(to) / 100.0 * (@per_metre + extra)
}

pub fn Weights.of_bend(self, degrees: F64) -> F64 { @per_bend + degrees * @per_degree }
