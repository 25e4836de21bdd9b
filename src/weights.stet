// What one search tries to keep low. It starts as the real prices, and other weights steer the
// search toward other routes. The routes that it finds are always priced for real afterward.
import ./geometry { Point }
import ./site { Site }
import ./terms { Terms }

// `fees` has an entry for each of the site's owners.
pub data Weights { per_metre: F64, per_bend: F64, per_degree: F64, fees: List<F64> }

pub fn Weights.real(land: Site, asked: Terms) -> Weights {
  Weights {
    per_metre: asked.prices.per_metre,
    per_bend: asked.prices.per_bend,
    per_degree: asked.prices.per_degree,
    fees: land.owners.map(owner => F64(owner.fee)),
  }
}

// Leaves out the owners, whose fees depend on the rest of the route.
pub fn Weights.of_leg(self, from: Point, to: Point, ground_cost: F64) -> F64 {
  ground_cost + from.distance(to) / 100.0 * @per_metre
}

pub fn Weights.of_bend(self, degrees: F64) -> F64 { @per_bend + degrees * @per_degree }
