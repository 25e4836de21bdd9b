// The text that's printed: a comparison of the routes, and then each one in full.
import unicode { format_table }
import ./frame { Metres, short }
import ./line
import ./route { Measures, Route }
import ./site { Site }
import ./terms { Terms }
import ./text_map

pub fn text(land: Site, asked: Terms, routes: [Route], wanted: Int) -> Text {
  var out =
    "{routes.size.with_noun("corridor", "corridors")}, {short(Metres.units(asked.width))} m wide, "
  out.add("with no bend over {asked.max_bend}°\n\n{comparison(routes)}")
  if routes.size < wanted {
    out.add("\nEvery other route that was found is too like one of these, or is beaten by one.\n")
  }

  backdrop = text_map.Backdrop(land)
  for index, one in routes {
    out.add("\nRoute {index + 1}\n\n{backdrop.with_route(one.points)}")
    out.add("\n{towers(land, one)}\n{parcels(land, one)}\n{costs(land, one)}")
  }

  out
}

fn comparison(routes: [Route]) -> Text {
  var rows: List<List<Text>> = [["Route", "Cost", "Length (m)", "Bends", "Owners", "Best for"]]
  for index, one in routes {
    Measures { cost, length, bends, owners } = one.measures
    rows.push([
      "{index + 1}",
      cost.with_commas(),
      length.with_commas(),
      "{bends}",
      "{owners}",
      strengths(one, routes),
    ])
  }

  format_table(rows, [:left, :right, :right, :right, :right, :left])
}

fn strengths(one: Route, routes: [Route]) -> Text {
  var names = List<Text>()
  if routes.all(other => one.measures.cost <= other.measures.cost) { names.push("cost") }
  if routes.all(other => one.measures.length <= other.measures.length) { names.push("length") }
  if routes.all(other => one.measures.bends <= other.measures.bends) { names.push("bends") }
  if routes.all(other => one.measures.owners <= other.measures.owners) { names.push("owners") }
  if names.is_empty() { "a compromise" } else { names.join(", ") }
}

fn towers(land: Site, one: Route) -> Text {
  turns = line.turns(one.points)
  var rows: List<List<Text>> = [["Point", "Easting", "Northing", "Turn (°)"]]
  for index, point in one.points {
    place: List<Text> = ["{land.frame.easting(point)}", "{land.frame.northing(point)}"]
    rows.push(
      if index == 0 {
        ["start"] + place
      } else if index == one.points.size - 1 {
        ["end"] + place
      } else {
        ["bend {index}"] + place + [turns[index - 1].to_fixed(1)]
      }
    )
  }

  format_table(rows, [:left, :right, :right, :right])
}

fn parcels(land: Site, one: Route) -> Text {
  var rows: List<List<Text>> = [["Parcel", "Owner", "Area (m²)"]]
  for taking in one.takings {
    parcel = land.parcels[taking.parcel]
    rows.push(["{parcel.number}", land.owners[parcel.owner].name, taking.area.with_commas()])
  }

  rows.push(["Total", "", one.takings.sum(taking => taking.area).with_commas()])
  format_table(rows, [:left, :left, :right])
}

fn costs(land: Site, one: Route) -> Text {
  var rows: List<List<Text>> = [
    ["Item", "Cost"],
    ["Ground", one.costs.ground.with_commas()],
    ["Line", one.costs.line.with_commas()],
    ["Bends", one.costs.bends.with_commas()],
  ]
  for position in one.owners {
    owner = land.owners[position]
    rows.push(["Negotiating with {owner.name}", owner.fee.with_commas()])
  }

  rows.push(["Total", one.measures.cost.with_commas()])
  format_table(rows, [:left, :right])
}
