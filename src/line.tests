import random
import ./model
import ./sketch { at }

test "repeats, and points that the line runs straight on through, are dropped" {
  expect simplified([at(0, 0), at(0, 0), at(3, 1), at(3, 1), at(6, 2), at(12, 4), at(12, 9)])
    == [at(0, 0), at(12, 4), at(12, 9)]
  expect simplified([at(1, 1), at(1, 1)]) == [at(1, 1)]
  expect simplified([]) == []
}

test "the slightest bend is kept, and so is turning right back" {
  far = geometry.max_extent
  slight = [Point { x: 0, y: 0 }, Point { x: far - 1, y: far - 2 }, Point { x: far, y: far - 1 }]
  back = [at(0, 0), at(9, 0), at(each(0, 4), 0)]
  expect simplified(slight) == slight and simplified(back) == back
}

// The lattice is small, so points often repeat or are in line.
test "simplifying keeps a line's ends, length and ground" (seed: u64) {
  var rng = random.new(seed)
  points = List.filled_by(1 + rng.below(12), _ => at(rng.below(4), rng.below(2)))
  kept = simplified(points)
  expect kept.first() == points.first() and kept.last() == points.last()
  expect model.metres(kept).is_near(model.metres(points), 1e-9)
  expect points.all(point => model.distance_to(kept, F64(point.x), F64(point.y)) < 1e-9)
  expect kept.size == 1 or model.angles(kept).all(angle => angle > 1e-9)
}
