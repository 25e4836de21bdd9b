import ./sketch { allowed_route, at, own_line_of, site_of, terms_of }

// A metre is 12 pixels, and the map is 360 high.
test "each panel has its own route, measures and parcels" {
  land = site_of("aaaaaaaa\naaaaaaaa\naaabbaaa")
  asked = terms_of(at(5, 5), at(75, 5))
  bent = allowed_route(land, asked, [asked.start, at(25, 20), at(55, 20), asked.end])
  straight = allowed_route(land, asked, [asked.start, asked.end])
  [_, first, second] = draw(land, asked.width, [], [bent, straight]).split_text(">Route ").list()
    else panic("expected two panels")

  expect first.starts_with("1: cost 2,465, 80 m, 2 bends, 1 owner<")
  expect first.contains("points='60.00,300.00 300.00,120.00 660.00,120.00 900.00,300.00'")
  expect first.contains(`<path d="M0 0H3v1H0zM5 0H8v1H5zM0 1H8v1H0zM0 2H8v1H0z"`)
  expect first.contains(">0 a: 878 m²<") and not first.contains(">1 b:")

  expect second.starts_with("2: cost 2,989, 70 m, 0 bends, 2 owners<")
  expect second.contains("points='60.00,300.00 900.00,300.00'")
  expect second.contains(`<path d="M0 0H8v1H0zM0 1H8v1H0zM0 2H8v1H0z"`)
  expect second.contains(">0 a: 579 m²<") and second.contains(">1 b: 200 m²<")
}

test "no character of an owner's name can make the map unreadable as XML" {
  var land = site_of("aaaa")
  land.owners[0].name = "A{each("\u{0}", "\u{1b}", "\u{fffe}", "\u{ffff}")}n"
  asked = terms_of(at(5, 5), at(35, 5))
  straight = allowed_route(land, asked, [asked.start, asked.end])
  expect draw(land, asked.width, [], [straight]).contains(">0 A\u{fffd}n: 379 m²<")
}

test "the user's lines come first, by name, and a faulty one says so" {
  land = site_of("aaaaaaaa\naaa~aaaa\naaabbaaa")
  sound = own_line_of(land, "Bo & <Co>\u{0}", [at(5, 5), at(75, 5)])
  faulty = own_line_of(land, "marsh", [at(5, 15), at(75, 15)])
  [_, first, second, third] = draw(land, 1000, [faulty, sound], own_line.rivals([sound]))
      .split_text(`font-weight="bold">`)
      .list()
    else panic("expected three panels")

  expect first.starts_with("Line marsh: faulty, with 1 fault<") and not first.contains("m²")
  expect first.contains("points='60.00,180.00 900.00,180.00'")
  expect second.starts_with(
    "Line Bo &amp; &lt;Co&gt;\u{fffd}: cost 2,989, 70 m, 0 bends, 2 owners<"
  )
  expect second.contains("points='60.00,300.00 900.00,300.00'") and second.contains(">1 b: 200 m²<")
  expect third.starts_with("Route 1: cost 2,989")
}
