import ./sketch { at, site_of, terms_of }

const usual = Request { count: 4, difference: Difference { separation: 2000, percent: 30 } }

test "a wall with no gap cuts the ends off, even where its cells only share a corner" {
  expect propose(
    site_of("aa~aa\naaa~a"),
    terms_of(at(5, 5), at(45, 5), width: 1),
    usual,
  ) fails :cut_off
}

test "a gap that's too narrow isn't called a wall" {
  land = site_of("aa~aa\naaaaa\naa~aa")
  expect propose(land, terms_of(at(10, 15), at(40, 15), width: 11), usual) fails :not_found(500)
}
