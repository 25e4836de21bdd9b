import ./sketch { at, site_of, terms_of }

test "a lower limit on bends gets more directions" {
  counts = [45.0, 18.5, 10.0, 0.0].map(
    limit => steps_for(terms_of(at(0, 0), at(1, 1), 1, limit), 500).size
  )
  expect counts == [32, 32, 96, 176]
}

test "no step is shorter than the least span" {
  steps = steps_for(terms_of(at(0, 0), at(1, 1), width: 12), 500)
  expect steps.has((3, 0)) and steps.has((2, 2)) and steps.has((3, 1))
}

test "a point moves into a gap that the lattice would miss" {
  land = site_of("######\n######\naaaaaa\n######")
  network = Network(land, terms_of(at(5, 15), at(55, 15)), 2000)
  expect network.points[2..] == [at(5, 15), at(20, 15), at(40, 15), at(55, 15)]
}

test "a link knows its owners, and none crosses a home" {
  network = Network(site_of("aab#aa"), terms_of(at(5, 5), at(55, 5)), 500)
  expect network.links.all(
    link => (network.points[link.from].x < 3000) == (network.points[link.to].x < 3000)
  )
  (first, last) = network.links_from(start)
  expect network.points[network.links[last - 1].to] == at(25, 5)
  expect network.owners_under(first) == [0] and network.owners_under(last - 1) == [0, 1]
}
