import ./route { Route }
import ./sketch { at, site_of, terms_of }

const pond = """
  aaaaaaaaaaaa
  aaaaaaaaaaaa
  aaaaaaaaaaaa
  aaaaaaaaaaaa
  aaaaa~~aaaaa
  aaaaa~~aaaaa
  """

fn polished(drawing: Str, points: [Point], max_bend: F64 = 90.0) -> Route {
  land = site_of(drawing)
  asked = terms_of(points[0], points[points.size - 1], max_bend: max_bend)
  Route(
    land,
    asked,
    polish(land, asked, Weights.real(land, asked), points, 500, avoids_loops: true),
  ) else panic("polishing broke a rule")
}

test "needless bends are dropped" {
  expect polished(pond, [at(5, 35), at(30, 50), at(60, 30), at(115, 45)]).points
    == [at(5, 35), at(115, 45)]
}

test "two bends become one, which is drawn in toward the obstacle" {
  route = polished(pond, [at(5, 5), at(40, 40), at(80, 40), at(115, 5)])
  expect route.measures.bends == 1 and route.measures.length <= 122
}

test "two bends stay if one would be too sharp" {
  expect polished(
    pond,
    [at(5, 5), at(40, 30), at(80, 30), at(115, 5)],
    max_bend: 40.0,
  ).measures.bends == 2
}

test "a line is moved off an owner that it only grazes" {
  drawing = pond.replace(
    "aaaaaaaaaaaa\naaaaaaaaaaaa\naaaaaaaaaaaa",
    "bbbbbbbbbbbb\nbbbbbbbbbbbb\naaaaaaaaaaaa",
  )
  expect polished(drawing, [at(5, 5), at(60, 38), at(115, 5)]).owners == [0]
}

// Left to itself, the hook would shrink until its end was 6 m from its first leg.
test "a line isn't drawn in too near itself" {
  hook = [at(30, 30), at(45, 55), at(100, 55), at(100, 30), at(60, 30)]
  expect polished(pond, hook).measures.length < 140
}
