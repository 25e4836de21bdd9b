// A line of the user's, checked against a route's rules, and how it compares with the others.
import ./faults { Fault }
import ./geometry { Point }
import ./line
import ./line_file { Drawn }
import ./offers
import ./route { Route }
import ./site { Site }
import ./terms { Terms }

pub type Standing = sound(Route) | faulty(List<Fault>)

// `asked` is what the line was checked against.
pub type OwnLine {
  pub readonly name: Text,
  pub readonly points: List<Point>,
  pub readonly asked: Terms,
  pub readonly standing: Standing,
}

// A line or a route is given by its position among the others.
pub type Verdict = faults(Size) | beaten_by_line(Size) | beaten_by_route(Size) | sound

// The line is sound, and measured as a route is, if it keeps the rules between its own ends. If it
// doesn't, it has a fault to show for it.
pub spec fn OwnLine.is_rightly_judged(self, land: Site) -> Bool {
  @asked.has_ends_of(@points) and match @standing {
    :sound(one) => one.points == @points and one.keeps_rules(land, @asked)
    :faulty(found) => found.size >= 1 and not route.is_allowed(land, @asked, @points)
  }
}

pub fn OwnLine.new(land: Site, asked: Terms, drawn: Drawn) -> OwnLine {
  claim result.name == drawn.name
    and result.points == drawn.points
    and identical(result.asked, asked)
  claim if asked.has_ends_of(drawn.points) { result.is_rightly_judged(land) }

  standing: Standing = if Route(land, asked, drawn.points) is some(one) {
    :sound(one)
  } else {
    :faulty(faults.find(land, asked, drawn.points))
  }

  OwnLine { name: drawn.name, points: drawn.points, asked, standing }
}

// An offered route, taken as a line under the same terms, keeps all its points and is sound.
pub proof fn offered_route_is_sound(land: Site, one: Route, own: OwnLine) {
  require one.is_fit_to_offer(land, own.asked)
  require own.points == line.simplified(one.points), own.is_rightly_judged(land)
  claim own.standing is :sound(again) and again.points == one.points
}

// Returns none if the line is faulty.
pub fn OwnLine.route(self) -> Route? {
  if @standing is :sound(one) { one } else { none }
}

// The lines that count against a route or another line.
pub fn rivals(lines: [OwnLine]) -> List<Route> {
  claim every own in lines {
    if own.standing is :sound(one) { result.has(one) }
  }

  claim every one in result {
    any own in lines { own.standing == :sound(one) }
  }

  lines.filter_map(own => own.route())
}

// The two join the same ends, either way round.
spec fn are_alternatives(a: Route, b: Route) -> Bool {
  (a.points.first() == b.points.first() and a.points.last() == b.points.last())
    or (a.points.first() == b.points.last() and a.points.last() == b.points.first())
}

spec fn is_beaten_by_none(one: Route, lines: [OwnLine], routes: [Route]) -> Bool {
  every own in lines {
    if own.standing is :sound(other) and are_alternatives(one, other) {
      offers.has_an_edge(one.measures, other.measures)
    }
  } and every other in routes { offers.has_an_edge(one.measures, other.measures) }
}

// Whoever is named does beat the route, and nobody before them does.
spec fn is_verdict_on(one: Route, verdict: Verdict, lines: [OwnLine], routes: [Route]) -> Bool {
  match verdict {
    :faults(_) => false
    :beaten_by_line(at) => at < lines.size
      and is_beaten_by_none(one, lines[..at], [])
      and lines[at].standing is :sound(other)
      and are_alternatives(one, other)
      and not offers.has_an_edge(one.measures, other.measures)
    :beaten_by_route(at) => at < routes.size
      and is_beaten_by_none(one, lines, routes[..at])
      and not offers.has_an_edge(one.measures, routes[at].measures)
    :sound => is_beaten_by_none(one, lines, routes)
  }
}

pub fn OwnLine.verdict(self, lines: [OwnLine], routes: [Route]) -> Verdict {
  claim match @standing {
    :sound(one) => is_verdict_on(one, result, lines, routes)
    :faulty(found) => result is :faults(count) and count == found.size
  }

  one = match @standing {
    :sound(measured) => measured
    :faulty(found) => return :faults(found.size)
  }

  if lines.find_where(own => own.beats(one)) is some(first) { return :beaten_by_line(first) }

  :beaten_by_route(
    routes.find_where(other => offers.beats(other.measures, one.measures)) else return :sound
  )
}

// A line between other ends is no alternative, however cheap it is.
fn OwnLine.beats(self, other: Route) -> Bool {
  :sound(one) = @standing else return false
  line.have_same_ends(one.points, other.points) and offers.beats(one.measures, other.measures)
}
