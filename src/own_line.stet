// A line of the user's, checked against a route's rules, and how it compares with the others.
import ./faults { Fault }
import ./geometry { Point }
import ./line_file { Drawn }
import ./offers
import ./route { Route }
import ./site { Site }
import ./terms { Terms }

pub type Standing = sound(Route) | faulty(List<Fault>)

// `asked` is what the line was checked against.
pub type OwnLine {
  pub readonly name: Text,
  pub readonly points: List<Point>,
  pub readonly asked: Terms,
  pub readonly standing: Standing,
}

// A line or a route is given by its position among the others.
pub type Verdict = faults(Size) | beaten_by_line(Size) | beaten_by_route(Size) | sound

// The terms' ends have to be the line's own.
pub fn OwnLine.new(land: Site, asked: Terms, drawn: Drawn) -> OwnLine {
  standing: Standing = if Route(land, asked, drawn.points) is some(one) {
    :sound(one)
  } else {
    :faulty(faults.find(land, asked, drawn.points))
  }

  OwnLine { name: drawn.name, points: drawn.points, asked, standing }
}

// Returns none if the line is faulty.
pub fn OwnLine.route(self) -> Route? {
  if @standing is :sound(one) { one } else { none }
}

// The lines that count against a route or another line.
pub fn rivals(lines: [OwnLine]) -> List<Route> { lines.filter_map(own => own.route()) }

pub fn OwnLine.verdict(self, lines: [OwnLine], routes: [Route]) -> Verdict {
  measures = match @standing {
    :sound(one) => one.measures
    :faulty(found) => return :faults(found.size)
  }

  if lines.find_where(own => own.standing is :sound(one) and offers.beats(one.measures, measures))
      is some(first) {
    return :beaten_by_line(first)
  }

  :beaten_by_route(
    routes.find_where(one => offers.beats(one.measures, measures)) else return :sound
  )
}
