fn grid(cells: Str) -> Text {
  "ncols 6\nnrows 1\nxllcorner 0\nyllcorner 0\ncellsize 10\nNODATA_value -9\n{cells}\n"
}

fn sample(input: Input) -> Text {
  match input {
    :ground => grid("2 8 2 2 -9 2")
    :parcel_grid => grid("11 12 11 11 11 -9")
    :homes => grid("0 -9 40 0 0 0")
    :wetlands => grid("0 0 0 1 0 0")
    :roads => grid("-9 1 1 1 1 1")
    :parcels => "parcel,owner\n11,Bo\n12,Ann\n"
    :owners => "owner,negotiation_cost\nAnn,5\nBo,6\n"
  }
}

fn refusal(changed: Input, text: Str) -> Text {
  _ = load(input => if input == changed { copy text } else { sample(input) }, 50) catch e {
    return e.message
  }

  "accepted"
}

test "a road is cheaper, but doesn't open forbidden ground" {
  site = load(sample, 25)
  expect site.cells == [
    Cell { cover: :open, cost: 2.0, parcel: 0 },
    Cell { cover: :road, cost: 2.0, parcel: 1 },
    Cell { cover: :home },
    Cell { cover: :wetland },
    Cell { cover: :unsurveyed },
    Cell { cover: :unsurveyed },
  ]
  expect site.owners[site.owner_of(site.cell(0, 0))].name == "Bo"
}

test "any value but 0 or no data marks forbidden ground" {
  marked = grid("{each("-1", "0.001", "255")} 0 0 0 0 0")
  (layer, cover) = each((Input.homes, Cover.home), (:wetlands, :wetland))
  site = load(input => if input == layer { copy marked } else { sample(input) }, 50)
  expect site.cells[0].cover == cover
}

// Such a grid would put its homes or parcels in the wrong places.
test "a grid with another shape, corner or cell size is refused" {
  layer = each(Input.parcel_grid, :homes, :wetlands, :roads)
  (usual, other) = each(
    ("ncols 6\nnrows 1", "ncols 3\nnrows 2"),
    ("yllcorner 0", "yllcorner 0.01"),
    ("cellsize 10", "cellsize 10.01"),
  )
  expect refusal(layer, sample(layer).replace(usual, other))
    == "{layer.file_name}: its size, corner or cellsize differs from ground.asc's"
}

test "homes, wetlands and unsurveyed ground are forbidden" {
  expect Cover.all.filter(cover => cover.is_forbidden) == [:home, :wetland, :unsurveyed]
}

test "a mistake is named, with its file" {
  expect refusal(:ground, grid("1 1 -1 1 1 1"))
    == "ground.asc: row 1, column 3: expected a cost from 0 to 1,000,000, but found -1"
  expect refusal(:parcel_grid, grid("11 13 11 11 11 11"))
    == "parcels.asc: row 1, column 2: expected a parcel that's in parcels.csv, but found 13"
  expect refusal(:parcel_grid, grid("11 11.5 11 11 11 11")).ends_with("but found 11.5")
  expect refusal(:homes, sample(:homes).replace("xllcorner 0", "xllcorner 10"))
    == "homes.asc: its size, corner or cellsize differs from ground.asc's"
  expect refusal(:owners, "owner,negotiation_cost\nAnn,5\n")
    == `parcels.csv: parcel 11: "Bo" isn't in owners.csv`
}

// The owners of the first two cells, where Bo has the `first` parcel and Ann has the next.
fn owners_in(cells: Str, first: Int) -> List<Text> {
  site = load(
    input => match input {
      :parcel_grid => grid(cells)
      :parcels => "parcel,owner\n{first},Bo\n{first + 1},Ann\n"
      else => sample(input)
    },
    50,
  )
  site.cells[..2].map(cell => site.owners[site.owner_of(cell)].name)
}

test "neighbouring parcels with 17-digit numbers keep their own owners" {
  expect owners_in("12345678901234560 12345678901234561 -9 -9 -9 -9", 12_345_678_901_234_560)
    == ["Bo", "Ann"]
}

type Digits = Int where 1 <= it <= 19

test "a cell has just the parcel that's written, whatever its length" (digits: Digits, more: u16) {
  first = 10.pow(digits - 1) + Int(more)
  ending = each("", ".0", ".00000000000000000000", "e0")
  expect owners_in("{first + 1}{ending} {first}{ending} -9 -9 -9 -9", first) == ["Ann", "Bo"]

  unlisted = each("{first + 2}", "{first}.00000000000000000001")
  expect owners_in("{first} {unlisted} -9 -9 -9 -9", first) fails Problem { .. }
}

test "the blank cells of a road layer aren't roads" {
  roads = each(
    grid("-9999 1 1 1 1 1").replace("NODATA_value -9\n", ""),
    grid("-3.4028235e+38 1 1 1 1 1").replace("value -9", "value -3.4028234663852886e+38"),
  )
  site = load(input => if input == :roads { copy roads } else { sample(input) }, 50)
  expect site.cells[0] == Cell { cover: :open, cost: 2.0, parcel: 0 }
}
