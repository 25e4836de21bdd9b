import ./frame { Place }
import ./geometry { Point }
import ./sketch { at, site_of, terms_of }

test "routes are saved by number, in the map's coordinates with two decimals" {
  var land = site_of("aaaa\naaaa")
  land.frame.corner = Place { easting: -5.5, northing: 4_100_000 }
  asked = terms_of(at(5, 5), at(35, 5))
  bend = Point { x: 2051, y: 1230 }
  bent = Route(land, asked, [asked.start, bend, asked.end]) else panic("it's allowed")
  straight = Route(land, asked, [asked.start, asked.end]) else panic("it's allowed")
  expect text(land.frame, [bent, straight]) == """
    line,easting,northing
    1,-0.50,4100005.00
    1,15.01,4100012.30
    1,29.50,4100005.00
    2,-0.50,4100005.00
    2,29.50,4100005.00

    """
  expect text(land.frame, []) == "line,easting,northing\n"
}
