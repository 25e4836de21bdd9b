// The land that a line has to cross, put together from the surveyor's files.
import ./frame { Frame }
import ./problem { Problem }
import ./raster { Number }
import ./register { Owner, Parcel }

pub table Cover | is_forbidden: Bool | label: Str {
  open          | false              | "open ground"
  road          | false              | "a road"
  home          | true               | "a home"
  wetland       | true               | "a wetland"
  unsurveyed    | true               | "ground with no data"
}

// `cost` is for a square metre, and `parcel` is a position in the site's parcels. Both are 0, and
// mean nothing, on forbidden ground.
pub data Cell { cover: Cover, cost: F32 = 0.0, parcel: u32 = 0 }

pub data Site { frame: Frame, cells: List<Cell>, parcels: List<Parcel>, owners: List<Owner> }
  where cells.size == frame.columns * frame.rows

pub table Input | file_name: Str {
  ground        | "ground.asc"
  parcel_grid   | "parcels.asc"
  homes         | "homes.asc"
  wetlands      | "wetlands.asc"
  roads         | "roads.asc"
  parcels       | "parcels.csv"
  owners        | "owners.csv"
}

pub type Percent = Int where 0 <= it <= 100

// With the largest site, this keeps the cost of a strip within an Int.
const max_ground_cost = 1_000_000.0

pub fn Site.cell(self, column: Int, row: Int) -> Cell { @cells[@frame.cell(column, row)] }

pub fn Site.owner_of(self, cell: Cell) -> Size { @parcels[cell.parcel].owner }

// Whether two cells are known to be in different parcels. The second may be past the north or east.
pub fn Site.is_property_line(
  self,
  column: Int,
  row: Int,
  other_column: Int,
  other_row: Int,
) -> Bool {
  if other_column >= @frame.columns or other_row >= @frame.rows { return false }
  (here, there) = (@cell(column, row), @cell(other_column, other_row))
  not here.cover.is_forbidden and not there.cover.is_forbidden and here.parcel != there.parcel
}

// Ground on a road is priced at `road_percent` of its cost in the grid.
pub fn load<E>(read: fn(Input) -> Text fails E, road_percent: Percent) -> Site {
  owners = parse_input(:owners, read, text => register.parse_owners(text))
  parcels = parse_input(:parcels, read, text => register.parse_parcels(text, owners))
  ground = parse_input(
    :ground,
    read,
    text => raster.parse(text, "a cost from 0 to 1,000,000", ground_cost),
  )
  frame = ground.frame
  positions = parse_input(:parcel_grid, read, text => parse_parcel_grid(text, frame, parcels))
  homes = parse_input(:homes, read, text => parse_mask(text, frame))
  wetlands = parse_input(:wetlands, read, text => parse_mask(text, frame))
  roads = parse_input(:roads, read, text => parse_mask(text, frame))

  cells = List.filled_by(frame.cell_count(), at => {
    if homes[at] { return Cell { cover: :home } }
    if wetlands[at] { return Cell { cover: :wetland } }
    (:known(cost), :known(parcel)) = (ground.cells[at], positions[at])
      else return Cell { cover: :unsurveyed }
    if roads[at] {
      Cell { cover: :road, cost: cost * F32(road_percent) / 100.0, parcel }
    } else {
      Cell { cover: :open, cost, parcel }
    }
  })

  Site { frame, cells, parcels, owners }
}

// Puts the file's name before any problem that's found in it.
fn parse_input<T: Owned, E>(
  input: Input,
  read: fn(Input) -> Text fails E,
  parse: fn(Str) -> T fails Problem,
) -> T {
  text = read(input)
  parse(text) catch e { fail Problem { message: "{input.file_name}: {e.message}" } }
}

type Reading<T> = known(T) | no_data

fn ground_cost(number: Number?) -> Reading<F32>? {
  cost = number?.value else return :no_data
  if 0.0 <= cost <= max_ground_cost { :known(F32(cost)) } else { none }
}

fn parse_parcel_grid(text: Str, frame: Frame, parcels: [Parcel]) -> List<Reading<u32>> {
  var positions = Map<Int, u32>()
  for position, parcel in parcels { positions[parcel.number] = u32(position) }
  parse_layer(
    text,
    frame,
    "a parcel that's in parcels.csv",
    value => parcel_position(value, positions),
  )
}

fn parcel_position(value: Number?, positions: Map<Int, u32>) -> Reading<u32>? {
  number = value else return :no_data
  :known(try positions.get(try number.whole()))
}

// A GIS writes either 0 or no data where it has no feature to draw.
fn parse_mask(text: Str, frame: Frame) -> List<Bool> {
  parse_layer(text, frame, "a number", value => value is some(number) and number.value != 0.0)
}

fn parse_layer<T: Plain>(
  text: Str,
  frame: Frame,
  expected: Str,
  convert: fn(Number?) -> T?,
) -> List<T> {
  layer = raster.parse(text, expected, convert)
  if layer.frame != frame {
    fail Problem { message: "its size, corner or cellsize differs from {Input.ground.file_name}'s" }
  }

  take layer.cells
}
