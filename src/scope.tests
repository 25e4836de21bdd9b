import ./sketch { at, site_of, terms_of }

fn field(side: Int) -> Site { site_of("{"a".repeat(side)}\n".repeat(side)) }

test "a small site has no close-ups, and nor has a line that crosses a large one" {
  expect close_ups(field(212), terms_of(at(5, 5), at(15, 5))) == []
  expect close_ups(field(1000), terms_of(at(500, 500), at(9000, 5000))) == []
}

test "close-ups widen around a short line, and stay on the grid" {
  patches = close_ups(field(1000), terms_of(at(500, 5000), at(600, 5050))).map(one => one.main)
  expect patches == [
    Patch {
      area: Rect { west: 30_000, south: 480_000, east: 80_000, north: 525_000 },
      spacing: 1000,
    },
    Patch { area: Rect { west: 0, south: 420_000, east: 140_000, north: 585_000 }, spacing: 3500 },
  ]
}

test "only the smallest close-up has a doorstep at each end" {
  layouts = close_ups(field(1000), terms_of(at(500, 5000), at(600, 5050)))
  expect layouts.map(one => one.finer.size) == [2, 0]
}
