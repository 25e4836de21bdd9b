// The text that's printed: a comparison of the user's lines and of the routes, and then each in
// full.
import printf
import unicode { format_table }
import ./frame { Metres, short }
import ./geometry { Point, Width }
import ./line
import ./own_line { OwnLine }
import ./plan { Proposal }
import ./rounding
import ./route { Measures, Route }
import ./site { Site }
import ./text_map { Backdrop }

// There's no `proposal` if nothing was searched.
pub fn text(land: Site, lines: [OwnLine], proposal: Proposal?) -> Text {
  routes = plan.routes_of(proposal)
  var sections = List<Text>()
  if not lines.is_empty() { sections.push(lines_summary(lines, routes)) }
  if proposal is some(searched) {
    sections.push(routes_summary(searched, own_line.rivals(lines)))
  }

  backdrop = Backdrop(land)
  for own in lines {
    findings = match own.standing {
      :sound(one) => areas_and_costs(land, one)
      :faulty(found) =>
        "Faults\n" + found.map(fault => "{fault.sentence(land.frame, own.asked)}\n").join("")
    }

    title = "Line {printf.replace_control_chars(own.name)}"
    sections.push(in_full(land, backdrop, title, own.points, findings))
  }

  for index, one in routes {
    sections.push(
      in_full(land, backdrop, "Route {index + 1}", one.points, areas_and_costs(land, one))
    )
  }

  sections.join("\n")
}

// A warning for each bend that couldn't be put on multiples of `step`.
pub fn unrounded_bends(land: Site, step: Width, routes: [Route]) -> List<Text> {
  var warnings = List<Text>()
  for index, one in routes {
    for bend in 1..one.points.size - 1 {
      if rounding.is_round(land.frame, step, one.points[bend]) { continue }
      warnings.push("bend {bend} of route {index + 1} isn't rounded, since that would break a rule")
    }
  }

  warnings
}

fn in_full(land: Site, backdrop: Backdrop, title: Str, points: [Point], findings: Str) -> Text {
  "{title}\n\n{backdrop.with_route(points)}\n{towers(land, points)}\n{findings}"
}

fn areas_and_costs(land: Site, one: Route) -> Text { "{parcels(land, one)}\n{costs(land, one)}" }

fn lines_summary(lines: [OwnLine], routes: [Route]) -> Text {
  var rows: List<List<Text>> = [["Line", "Cost", "Length (m)", "Bends", "Owners", "Verdict"]]
  for own in lines {
    figures: List<Text> = match own.standing {
      :sound(one) => figures_of(one.measures)
      :faulty(_) => [
        "-",
        route.whole_metres(own.points).with_commas(),
        "{own.points.size - 2}",
        "-",
      ]
    }

    verdict = match own.verdict(lines, routes) {
      :faults(count) => count.with_noun("fault", "faults")
      :beaten_by_line(index) => "beaten by line {lines[index].name}"
      :beaten_by_route(index) => "beaten by route {index + 1}"
      :sound => "sound"
    }

    rows.push([own.name] + figures + [verdict])
  }

  asked = lines[0].asked
  "{lines.size.with_noun("line", "lines")} of your own, "
    + "checked for a width of {short(Metres.units(asked.width))} m "
    + "and bends up to {asked.max_bend}°\n\n{comparison(rows)}"
}

fn routes_summary(proposal: Proposal, rivals: [Route]) -> Text {
  Proposal { asked, routes, wanted } = proposal
  if routes.is_empty() { return "The search has no route to add.\n" }

  everyone = routes + rivals
  var rows: List<List<Text>> = [["Route", "Cost", "Length (m)", "Bends", "Owners", "Best for"]]
  for index, one in routes {
    rows.push(["{index + 1}"] + figures_of(one.measures) + [strengths(one, everyone)])
  }

  var out =
    "{routes.size.with_noun("corridor", "corridors")}, {short(Metres.units(asked.width))} m wide, "
  out.add("with no bend over {asked.max_bend}°\n\n{comparison(rows)}")
  if routes.size < wanted {
    out.add("\nEvery other route that was found is too like one of these, or is beaten by one.\n")
  }

  out
}

fn figures_of(measures: Measures) -> List<Text> {
  Measures { cost, length, bends, owners } = measures
  [cost.with_commas(), length.with_commas(), "{bends}", "{owners}"]
}

fn comparison(rows: [List<Text>]) -> Text {
  format_table(rows, [:left, :right, :right, :right, :right, :left])
}

fn strengths(one: Route, routes: [Route]) -> Text {
  var names = List<Text>()
  if routes.all(other => one.measures.cost <= other.measures.cost) { names.push("cost") }
  if routes.all(other => one.measures.length <= other.measures.length) { names.push("length") }
  if routes.all(other => one.measures.bends <= other.measures.bends) { names.push("bends") }
  if routes.all(other => one.measures.owners <= other.measures.owners) { names.push("owners") }
  if names.is_empty() { "a compromise" } else { names.join(", ") }
}

fn towers(land: Site, points: [Point]) -> Text {
  turns = line.turns(points)
  var rows: List<List<Text>> = [["Point", "Easting", "Northing", "Turn (°)"]]
  for index, point in points {
    place: List<Text> = ["{land.frame.easting(point)}", "{land.frame.northing(point)}"]
    rows.push(
      if index == 0 {
        ["start"] + place
      } else if index == points.size - 1 {
        ["end"] + place
      } else {
        ["bend {index}"] + place + [turns[index - 1].to_fixed(1)]
      }
    )
  }

  format_table(rows, [:left, :right, :right, :right])
}

fn parcels(land: Site, one: Route) -> Text {
  var rows: List<List<Text>> = [["Parcel", "Owner", "Area (m²)"]]
  for taking in one.takings {
    parcel = land.parcels[taking.parcel]
    rows.push(["{parcel.number}", land.owners[parcel.owner].name, taking.area.with_commas()])
  }

  rows.push(["Total", "", one.takings.sum(taking => taking.area).with_commas()])
  format_table(rows, [:left, :left, :right])
}

fn costs(land: Site, one: Route) -> Text {
  var rows: List<List<Text>> = [
    ["Item", "Cost"],
    ["Ground", one.costs.ground.with_commas()],
    ["Line", one.costs.line.with_commas()],
    ["Bends", one.costs.bends.with_commas()],
  ]
  for position in one.owners {
    owner = land.owners[position]
    rows.push(["Negotiating with {owner.name}", owner.fee.with_commas()])
  }

  rows.push(["Total", one.measures.cost.with_commas()])
  format_table(rows, [:left, :right])
}
