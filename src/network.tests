import ./scope { whole_site }
import ./sketch { at, site_of, terms_of }

test "a lower limit on bends gets more directions" {
  counts = [45.0, 18.5, 10.0, 0.0].map(
    limit => steps_for(terms_of(at(0, 0), at(1, 1), 1, limit), 500).size
  )
  expect counts == [32, 32, 96, 176]
}

test "each direction has a step that's just long enough for the least span" {
  steps = steps_for(terms_of(at(0, 0), at(1, 1), width: 12), 500)
  expect steps.has((3, 0)) and steps.has((2, 2)) and steps.has((3, 1))
}

test "a point moves into a gap that the lattice would miss" {
  land = site_of("######\n######\naaaaaa\n######")
  network = Network(land, terms_of(at(5, 15), at(55, 15)), whole_site(land, 2000))
  expect network.points[2..] == [at(5, 15), at(20, 15), at(40, 15), at(55, 15)]
}

test "a link knows its owners, and none crosses a home" {
  land = site_of("aab#aa")
  network = Network(land, terms_of(at(5, 5), at(55, 5)), whole_site(land, 500))
  expect network.links.all(
    link => (network.points[link.from].x < 3000) == (network.points[link.to].x < 3000)
  )
  (first, last) = network.links_from(start)
  expect network.points[network.links[last - 1].to] == at(25, 5)
  expect network.owners_under(first) == [0] and network.owners_under(last - 1) == [0, 1]
}

test "a finer patch shares the points that it has in common with the main one" {
  land = site_of("aaaaaa\n".repeat(6))
  corner = Patch { area: Rect { west: 1000, south: 1000, east: 2000, north: 2000 }, spacing: 500 }
  layout = Layout { ..whole_site(land, 2000), finer: [corner, corner] }
  network = Network(land, terms_of(at(5, 5), at(55, 55)), layout)
  expect network.points.count(point => point == at(20, 20)) == 1
  (first, after) = network.links_from(network.points.find(at(20, 20)) else panic("it's there"))
  reached = network.links[first..after].map(link => network.points[link.to])
  expect reached.count(point => point == at(10, 20)) == 1 and reached.has(at(40, 40))
}
