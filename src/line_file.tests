import random
import ./frame { Place }
import ./sketch { allowed_route, at, site_of, terms_of }

test "routes are saved by number, in the map's coordinates with two decimals" {
  var land = site_of("aaaa\naaaa")
  land.frame.corner = Place { easting: -5.5, northing: 4_100_000 }
  asked = terms_of(at(5, 5), at(35, 5))
  bend = Point { x: 2051, y: 1230 }
  bent = allowed_route(land, asked, [asked.start, bend, asked.end])
  straight = allowed_route(land, asked, [asked.start, asked.end])
  expect text(land.frame, [bent, straight]) == """
    line,easting,northing
    1,-0.50,4100005.00
    1,15.01,4100012.30
    1,29.50,4100005.00
    2,-0.50,4100005.00
    2,29.50,4100005.00

    """
  expect text(land.frame, []) == "line,easting,northing\n"
}

const heading = "line,easting,northing\n"

// The grid is 40 m by 20 m.
fn read(contents: Str) -> List<(Text, List<Point>)> {
  parse(contents, site_of("aaaa\naaaa").frame).map(drawn => (drawn.name, drawn.points))
}

fn refusal(rows: Str) -> Text {
  _ = read(heading + rows) catch e { return e.message }
  "accepted"
}

test "lines are read as the site's tables are, and keep the file's order" {
  expect read(
    "\u{feff}northing,note,line,easting\r\n 1 ,,\"West, Ann\",2\r\n3,gate,\"WEST, ann \",4\r\n"
      + "5,,East,6\r\n\r\n7,,East,8\r\n"
  ) == [("West, Ann", [at(2, 1), at(4, 3)]), ("East", [at(6, 5), at(8, 7)])]
}

// Any number of cells, each with nothing in it but spaces.
fn blank_row(edit rng: random.Rng) -> Text {
  List.filled_by(1 + rng.below(6), _ => ["", "", " ", "\t", `""`][rng.below(5)]).join(",")
}

// What's read, or else why it's refused.
fn outcome(rows: [Text], ending: Str) -> Text {
  "{read(rows.join(ending))}" catch e { e.message }
}

// Some of the files have a mistake, whose message may give its line's number.
test "a row of empty cells reads just as an empty line does" (seed: u64) {
  var rng = random.new(seed)
  var spaced: List<Text> = ["line,easting,northing,note"], padded = copy spaced
  last = ["b,4,4,", "b,4,4,", ",4,4,", ",,,gate", "b,4", "b,4\",4,"][rng.below(6)]
  for row in ["a,1,1,", "a,2,2,\"two\n,,,\nnotes\"", "b,3,3,", last, ""] {
    for _ in 0..rng.below(3) {
      spaced.push("")
      padded.push(blank_row(edit rng))
    }

    spaced.push(row)
    padded.push(row)
  }

  ending = each("\n", "\r\n")
  expect outcome(padded, ending) == outcome(spaced, ending)
}

test "coordinates are rounded before idle points are dropped" {
  expect read("{heading}a,-0.004,1.0049\na,0,1\na,9.9951,0.996\na,2e1,1\na,20.005,5.015\n")
    == [("a", [at(0, 1), at(20, 1), Point { x: 2000, y: 502 }])]
}

test "a mistake is named, with its line" {
  expect refusal("") == "there are no lines"
  expect refusal("a,1,1\na,2,2\n ,3,3\n") == "a line has no name"
  expect refusal("a,1,1\na,2,2\nb,1,1\nb,2,2\nA,3,3\n") == "line A returns after another line"
  expect refusal("a,1,1\na,2,2\nb,1,1\n") == "line b has fewer than two points"
  expect refusal("a,1,1\na,1.004,1\n") == "line a has fewer than two points"
  expect refusal("a,1,1\na,2\n").contains("line 3")
  expect read("line,easting,northing,note\n,,,gate\n") fails Problem {
    message: "a line has no name",
  }

  for place in ["-0.006,1", "39.996,1", "1,20", "1e300,1", "1,-92233720368547758"] {
    expect refusal("a,1,1\na,{place}\n") == "line a: {place} is off the grid"
  }

  for place in ["x,1", "1,", "nan,1", "1,inf"] {
    expect refusal("a,1,1\na,{place}\n") == "line a: expected two numbers, but found {place}"
  }
}

test "saved points read back exactly, wherever the grid is" (corner: Place, seed: u64) {
  var rng = random.new(seed), land = site_of("aaaa\naaaa")
  land.frame.corner = each(corner, Place { easting: 1_000_000_000, northing: -1_000_000_000 })
  points = List.filled_by(3, _ => Point { x: 100 + rng.below(3800), y: 100 + rng.below(1800) })
  asked = terms_of(points[0], points[2], width: 2, max_bend: 179.999_999)
  one = Route(land, asked, line.simplified(points)) else return
  expect parse(text(land.frame, [one, one]), land.frame).map(drawn => (drawn.name, drawn.points))
    == [("1", one.points), ("2", one.points)]
}
