// The land register: who owns each parcel, and what it costs to negotiate with each owner.
import csv
import unicode
import ./problem { Problem }

// In whole units of the user's currency. The bound only keeps sums from overflowing.
pub type Fee = Int where 0 <= it <= 1_000_000_000_000

pub data Owner { name: Text, fee: Fee }

// `number` is the parcel's value in the grid, and `owner` is a position in the list of owners.
pub data Parcel { number: Int, owner: Size }

data OwnerRow { owner: Text, negotiation_cost: Fee }
OwnerRow is csv.Csv

data ParcelRow { parcel: Int, owner: Text }
ParcelRow is csv.Csv

// Names are compared by their keys, so that "Ann Lee" and "ann lee" can't be paid as two people.
pub fn parse_owners(text: Str) -> List<Owner> {
  var owners = List<Owner>(), keys = Set<Text>()
  for row in decode<OwnerRow>(text) {
    key = unicode.name_key(row.owner)
    if key.is_empty() { fail Problem { message: "an owner has no name" } }
    if not keys.add(key) { fail Problem { message: "{row.owner} is listed twice" } }
    owners.push(Owner { name: row.owner, fee: row.negotiation_cost })
  }

  owners
}

pub fn parse_parcels(text: Str, owners: [Owner]) -> List<Parcel> {
  var positions = Map<Text, Size>()
  for position, owner in owners { positions[unicode.name_key(owner.name)] = position }

  var parcels = List<Parcel>(), numbers = Set<Int>()
  for row in decode<ParcelRow>(text) {
    if not numbers.add(row.parcel) {
      fail Problem { message: "parcel {row.parcel} is listed twice" }
    }

    owner = positions.get(unicode.name_key(row.owner))
      else fail Problem { message: "parcel {row.parcel}: \"{row.owner}\" isn't in owners.csv" }
    parcels.push(Parcel { number: row.parcel, owner })
  }

  parcels
}

// Reads any of the user's tables.
pub fn decode<Row: csv.Csv + Owned>(text: Str) -> List<Row> {
  csv.decode<Row>(text, ',', csv.RecordOptions { trim_cells: true }) catch e {
    fail Problem { message: "{e}" }
  }
}
