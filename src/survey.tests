import ./footprint
import ./sketch { at, site_of }

type Metre = Int where 0 <= it <= 80

const drawing = """
  aaaabbbb
  aaaabb#b
  ccaabbbb
  ccddddee
  ccdDDdee
  ~cddddee
  ffffggee
  ffffgghh
  """

fn exact_owners(land: Site, leg: Leg) -> List<u32>? {
  touched = footprint.touched_parcels(land, [leg.from, leg.to], leg.width) catch _ { return none }
  var owners = List<u32>()
  for parcel, is_touched in touched {
    if is_touched { owners.push_unique(u32(parcel % 8)) }
  }

  owners.sorted()
}

// Whole metres often put a strip just on a cell's edge or corner.
test "a survey agrees with the exact footprint" (x: Metre, y: Metre) {
  land = site_of(drawing)
  width = each(1, 400, 1000, 2000)
  for east in 0..80 by 5 {
    for north in 0..80 by 5 {
      leg = Leg { from: at(x, y), to: at(east, north), width }
      expect Survey(land, leg).map(found => found.owners.sorted()) == exact_owners(land, leg)
    }
  }
}

test "the ground's cost is its price by its area" {
  found = Survey(site_of("AAAAA\nAAAAA"), Leg { from: at(5, 10), to: at(45, 10), width: 600 })
  expect found is some(survey) and survey.ground_cost.is_near(480.0, 1e-9)
}
