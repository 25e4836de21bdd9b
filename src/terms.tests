import random
import ./model
import ./sketch { at, terms_of }

fn is_allowed(points: [Point], width: Width, min_span: Distance) -> Bool {
  Terms { ..terms_of(points[0], points[points.size - 1]), width, min_span }.allows_legs(points)
}

test "legs stay the width apart, or the least span if that's less" {
  hook = [at(0, 0), at(50, 0), at(50, 30), at(20, 30), at(20, 10)]
  expect is_allowed(hook, 1000, 3000) and is_allowed(hook, 3000, 1000)
  expect not is_allowed(hook, 1001, 3000) and not is_allowed(hook, 3000, 1001)
}

test "with no least span, a line still can't cross, touch or run along itself" {
  hook = [at(0, 0), at(50, 0), at(50, 30), at(20, 30)]
  expect is_allowed(hook + [Point { x: 2000, y: 1 }], 1000, 0)
  expect not is_allowed(hook + [at(20, 0)], 1000, 0)
  expect not is_allowed(hook + [at(20, 0), at(10, 0)], 1000, 0)
  expect not is_allowed(hook + [at(60, 10)], 1000, 0)
}

test "legs that share a bend may run close together" {
  expect is_allowed([at(0, 0), at(50, 0), at(0, 1)], 1000, 1000)
}

// The points are on a small lattice, so legs are often in line, touching or just far enough apart.
// The larger step fills the largest site.
test "a line is refused just when a model finds it too near itself" (seed: u64) {
  var rng = random.new(seed)
  step = each(1, geometry.max_extent / 8)
  for _ in 0..200 {
    var points = List.filled_by(4 + rng.below(3), _ => Point {
      x: step * rng.below(9),
      y: step * rng.below(9),
    })

    points.dedup()
    asked = Terms {
      ..terms_of(at(0, 0), at(1, 1)),
      width: step * (1 + rng.below(5)),
      min_span: step * rng.below(6),
    }

    nearest = model.nearest_approach(points) / F64(step)
    clearance = F64(min(asked.width, asked.min_span) / step)
    expect asked.allows_legs(points) == (nearest > 0.0 and nearest >= clearance - 1e-9)
  }
}
