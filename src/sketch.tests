// Small sites for tests, drawn as text.
import ./frame { Frame, Place }
import ./geometry { Point }
import ./line_file { Drawn }
import ./own_line { OwnLine }
import ./register { Fee, Owner, Parcel }
import ./route { Route }
import ./site { Cell, Site }
import ./terms { Degrees, Prices, Terms }

// Each character is a cell of 10 m, with north at the top. `#` is a home, `~` a wetland and `?` has
// no data. Each of the letters a to h is a parcel at 1 a square metre, whose owner is named by that
// letter. Its capital is a second parcel of the same owner, at 2 a square metre.
pub fn site_of(drawing: Str, fee: Fee = 1000) -> Site {
  rows = drawing.lines().reversed()
  cells = rows.flat_map(row => row.bytes.map(cell_of))
  corner = Place { easting: 0, northing: 0 }
  Site {
    frame: Frame { columns: rows[0].size, rows: rows.size, cell_size: 1000, corner },
    cells,
    parcels: List.filled_by(16, number => Parcel { number, owner: number % 8 }),
    owners: "abcdefgh".char_list().map(name => Owner { name: "{name}", fee }),
  }
}

fn cell_of(symbol: u8) -> Cell {
  match symbol {
    '#' => Cell { cover: :home }
    '~' => Cell { cover: :wetland }
    'a'..='h' => Cell { cover: :open, cost: 1.0, parcel: symbol - 'a' }
    'A'..='H' => Cell { cover: :open, cost: 2.0, parcel: symbol - 'A' + 8 }
    else => Cell { cover: :unsurveyed }
  }
}

// In metres.
pub fn at(x: Int, y: Int) -> Point { Point { x: x * 100, y: y * 100 } }

// `width` is in metres, and is also the least distance between bends.
pub fn terms_of(start: Point, end: Point, width: Int = 10, max_bend: Degrees = 90.0) -> Terms {
  prices = Prices { per_metre: 3.0, per_bend: 100.0, per_degree: 2.0 }
  Terms { start, end, width: width * 100, max_bend, min_span: width * 100, prices }
}

// The line has to keep the rules.
pub fn allowed_route(land: Site, asked: Terms, points: [Point]) -> Route {
  Route(land, asked, points) else panic("it's allowed")
}

// The line is checked against the usual terms.
pub fn own_line_of(land: Site, name: Str, points: [Point]) -> OwnLine {
  drawn = Drawn(name, points) catch e { panic("{e.message}") }
  OwnLine(land, terms_of(points[0], points[points.size - 1]), drawn)
}
