import ./sketch { at, site_of }

test "a route is drawn over the land, with north at the top" {
  land = site_of("""
    #aaaabbbbb
    aaaaabbbbb
    aaaaabbbbb
    aaaaabbbbb
    aaaa~~bbbb
    aaaa~~bbb?
    """)
  expect Backdrop(land).with_route([at(5, 5), at(45, 45), at(85, 25)]).lines()[..5]
    == ["+----------+", "|H   O*    |", "|  **. **B |", "|A*  ~~   ?|", "+----------+"]
}

test "a large site is shrunk to fit a terminal" {
  lines = Backdrop(site_of("{"a".repeat(200)}\n".repeat(31)))
    .with_route([at(5, 5), at(1995, 305)])
    .lines()
  expect lines[0].size == 69 and lines[1].ends_with("B|") and lines[6].starts_with("|A")
  expect lines.last() == "North is up. Each character is 30 m wide and 60 m tall."
}
