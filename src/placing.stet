// Picks one of a few spots for each point of a route, so that the line through them keeps the rules
// and disturbs the route least. It's Dijkstra's search over the beginnings of such lines.
import ./footprint
import ./geometry { Leg, Point }
import ./line
import ./route { Route }
import ./site { Site }
import ./terms { Terms }

// `flips` counts the coordinates that aren't at their nearest multiple.
pub data Spot { point: Point, flips: Int = 0, is_unrounded: Bool = false }

// How much a line disturbs the route. Each field outranks the ones after it.
type Upset { unrounded: Int = 0, new_owners: Int = 0, moved: F64 = 0.0, flips: Int = 0 }

fn Upset.rank(self) -> (Int, Int, F64, Int) { (@unrounded, @new_owners, @moved, @flips) }

// The beginning of a line. `picks` has a spot's position for each of the route's points so far,
// and `points` is the line through those spots, without the ones that are dropped.
type Draft { picks: List<Size>, points: List<Point>, new_owners: List<Size> = [], upset: Upset }

// All that decides how a draft can go on. Of the drafts that share it, only the best is followed,
// or the work would multiply with each bend. `exposed` has the legs that a later one may come near,
// and `counted` has the new owners that a later one may touch again.
type Outlook { size: Size, last_leg: List<Point>, exposed: List<Leg>, counted: List<Size> }

// A clear way from a spot of one point to the spot at position `pick` among the next point's.
type Link { leg: Leg, pick: Size, new_owners: List<Size> }

// Returns a position in each of the `spots`. An end has just one spot, and each bend's include the
// place where it was found, so there's always a line to return.
pub fn best_picks(land: Site, asked: Terms, found: Route, spots: [List<Spot>]) -> List<Size> {
  links =
    List.filled_by(spots.size - 1, i => clear_links(land, asked, found, spots[i], spots[i + 1]))
  last_touches = last_touches_of(links)
  var queue = Heap<Draft>(), seen = Set<Outlook>(), exposure = Map<Leg, Int>()
  queue.push(Draft { picks: [0], points: [asked.start], upset: Upset {} }, is_better)
  while queue.pop(is_better) is some(draft) {
    next = draft.picks.size
    if next == spots.size { return draft.picks }

    legs =
      List.filled_by(draft.points.size - 1, i => footprint.leg_to(draft.points, i + 1, asked.width))
    outlook = Outlook {
      size: next,
      last_leg: draft.points.last_items(2),
      exposed: legs.filter(
        leg => next <= exposure.get_or_insert_by(leg, () => exposed_until(asked, links, leg))
      ),
      counted: draft.new_owners.filter(owner => next <= last_touches[owner]),
    }

    if seen.has(outlook) { continue }
    seen.add(outlook)
    for link in links[next - 1] {
      longer = draft.extended(asked, link, spots[next][link.pick], found.points[next]) else continue
      queue.push(longer, is_better)
    }
  }

  panic("the route keeps the rules as it was found")
}

fn is_better(a: Draft, b: Draft) -> Bool { a.upset.rank() < b.upset.rank() }

// Returns none if the link starts elsewhere, or breaks a rule. Later points can't mend that, since
// they only add legs, or make the last one longer.
fn Draft.extended(self, asked: Terms, link: Link, spot: Spot, found_at: Point) -> Draft? {
  if @points.last() != link.leg.from { return none }
  points = line.simplified(@points + [spot.point])
  last = points.size - 1
  if last > 0
      and not (Terms { ..asked, end: spot.point }.allows_shape(points)
        and asked.allows_leg(points[..last - 1], points[last - 1], points[last])) {
    return none
  }

  fresh = link.new_owners.filter(owner => not @new_owners.has(owner))
  Draft {
    picks: @picks + [link.pick],
    points,
    new_owners: (@new_owners + fresh).sorted(),
    upset: Upset {
      unrounded: @upset.unrounded + Int(spot.is_unrounded),
      new_owners: @upset.new_owners + fresh.size,
      moved: @upset.moved + found_at.distance(spot.point),
      flips: @upset.flips + spot.flips,
    },
  }
}

// The last of the route's points that has a link to it which comes too near this leg.
fn exposed_until(asked: Terms, links: [List<Link>], leg: Leg) -> Int {
  last = links.find_last_where(group => {
    group.any(link => not asked.allows_pair(leg.from, leg.to, link.leg.from, link.leg.to))
  })

  (last else panic("a leg meets the links that it's made of")) + 1
}

// For each new owner, the last of the route's points that has a link to it over their land.
fn last_touches_of(links: [List<Link>]) -> Map<Size, Int> {
  var last_touches = Map<Size, Int>()
  for i, group in links {
    for link in group {
      for owner in link.new_owners { last_touches[owner] = i + 1 }
    }
  }

  last_touches
}

fn clear_links(land: Site, asked: Terms, found: Route, from: [Spot], to: [Spot]) -> List<Link> {
  var links = List<Link>()
  for here in from {
    for pick, there in to {
      leg = Leg { from: here.point, to: there.point, width: asked.width }
      owners = owners_under(land, leg) else continue
      links.push(Link {
        leg,
        pick,
        new_owners: owners.filter(owner => not found.owners.has(owner)),
      })
    }
  }

  links
}

// The owners whose land the leg's strip touches, each once. Returns none if it isn't clear.
fn owners_under(land: Site, leg: Leg) -> List<Size>? {
  if not land.frame.has_room(leg.from, leg.width) or not land.frame.has_room(leg.to, leg.width) {
    return none
  }

  (west, south, east, north) = footprint.cells_in_reach(land.frame, leg)
  var owners = Set<Size>()
  for row in south..north {
    for column in west..east {
      if not leg.touches(land.frame.rect(column, row)) { continue }
      cell = land.cell(column, row)
      if cell.cover.is_forbidden { return none }
      owners.add(land.owner_of(cell))
    }
  }

  owners.keys()
}
