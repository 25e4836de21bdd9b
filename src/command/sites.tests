// Sites for the command's tests, which are drawn as text and written out as a surveyor's files.
import ../frame { Place }

// A parcel, with the cost of a square metre of its ground.
pub data Plot { number: Int, owner: Text, ground_cost: Int = 1 }

// Each character of the `drawing` is a cell, with north at the top. A digit is a plot's number, `#`
// is a home, `~` is a wetland and `?` has no data. The `road_row` is counted from the south.
pub data DrawnSite {
  drawing: Text,
  plots: List<Plot>,
  fees: List<(Text, Int)>,
  corner: Place = Place { easting: 0, northing: 0 },
  cell_size: Int = 10,
  road_row: Int? = none,
}

const no_data = -9999

// Returns the path and the text of each file in the folder site/.
pub fn files_of(land: DrawnSite) -> List<(Text, Text)> {
  parcels = land.plots.map(plot => "{plot.number},{plot.owner}\n").join("")
  owners = land.fees.map(((owner, fee)) => "{owner},{fee}\n").join("")
  [
    ("site/ground.asc", grid_of(land, (symbol, _) => ground_cost(land, symbol))),
    ("site/parcels.asc", grid_of(land, (symbol, _) => plot_under(land, symbol).number)),
    ("site/homes.asc", grid_of(land, (symbol, _) => Int(symbol == '#'))),
    ("site/wetlands.asc", grid_of(land, (symbol, _) => Int(symbol == '~'))),
    ("site/roads.asc", grid_of(land, (_, row) => Int(row == land.road_row))),
    ("site/parcels.csv", "parcel,owner\n{parcels}"),
    ("site/owners.csv", "owner,negotiation_cost\n{owners}"),
  ]
}

// `value` is given a cell's symbol and its row.
fn grid_of(land: DrawnSite, value: fn(u8, Int) -> Int) -> Text {
  rows = land.drawing.lines()
  var text = "ncols {rows[0].size}\nnrows {rows.size}\n"
    + "xllcorner {land.corner.easting}\nyllcorner {land.corner.northing}\n"
    + "cellsize {land.cell_size}\nNODATA_value {no_data}\n"
  for i, row in rows {
    text.add(row.bytes.map(symbol => "{value(symbol, rows.size - 1 - i)}").join(" ") + "\n")
  }

  text
}

fn ground_cost(land: DrawnSite, symbol: u8) -> Int {
  if symbol == '?' { no_data } else { plot_under(land, symbol).ground_cost }
}

// Forbidden ground is in the first plot.
fn plot_under(land: DrawnSite, symbol: u8) -> Plot {
  if symbol is '#' | '~' | '?' { return land.plots[0] }
  land.plots.first_where(plot => "{plot.number}" == "{Char(symbol)}")
    else panic("each digit is a plot's number")
}

// A home lies in the north-west, a wetland in the north-east, and a road along the south.
pub const roadside = DrawnSite {
  drawing: """
    7#88~9
    7788~~
    778899
    """,
  plots: [
    Plot { number: 7, owner: "Ann", ground_cost: 2 },
    Plot { number: 8, owner: "Bo & Co", ground_cost: 2 },
    Plot { number: 9, owner: "Ann", ground_cost: 2 },
  ],
  fees: [("Ann", 3000), ("Bo & Co", 4000)],
  corner: Place { easting: 1000, northing: 2000 },
  road_row: 0,
}

pub const along_the_road = "site --from 1005,2005 --to 1055,2005 --width 10"

// Plot 1 is the county's, and plot 2 is a dear farm's.
pub fn county(drawing: Str) -> DrawnSite {
  DrawnSite {
    drawing,
    plots: [Plot { number: 1, owner: "County" }, Plot { number: 2, owner: "Farm" }],
    fees: [("County", 1000), ("Farm", 1_000_000)],
  }
}

// The lane is 10 m wide, and turns a right angle.
pub const lane = county("~~~~~~1\n".repeat(5) + "1111111")

pub const along_the_lane = "site --from=5,5 --to=65,55 --max-bend 90 --width 10"

pub const field = DrawnSite {
  drawing: "111111111111\n".repeat(6),
  plots: [Plot { number: 1, owner: "Ada" }],
  fees: [("Ada", 1000)],
}

pub const across_the_field = "site --from=10,30 --to=110,30 --width 10"

// Plot 1 is Ames's, and plot 2 is Birch's. The grid's corner isn't on a round coordinate.
pub fn neighbours(drawing: Str, birch_ground: Int = 1) -> DrawnSite {
  DrawnSite {
    drawing,
    plots: [
      Plot { number: 1, owner: "Ames" },
      Plot { number: 2, owner: "Birch", ground_cost: birch_ground },
    ],
    fees: [("Ames", 1000), ("Birch", 2000)],
    corner: Place { easting: 1002.3, northing: 2001.7 },
  }
}

pub const two_fields = neighbours("11111222\n".repeat(4), birch_ground: 2)
