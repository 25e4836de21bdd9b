// Picks one of a few spots for each point of a route, so that the line through them keeps the rules
// and disturbs the route least. If that's too much work, it places a stretch of bends at a time,
// while the others stay put.
import ../footprint
import ../geometry { Leg, Point }
import ../line
import ./hop_search { Link, Upset }
import ../route { Route }
import ../site { Site }
import ../terms { Terms }

// `flips` counts the coordinates that aren't at their nearest multiple.
pub data Spot { point: Point, flips: Int = 0, is_unrounded: Bool = false }

// This many bends always get their best spots. With five spots each, that's 15,625 ways at most.
const sure_bends = 6

// The limit for a longer stretch. It keeps a search to about a tenth of a second and 10 MB.
const max_work = 500_000

// One stretch's new spots may free better ones for another, but that soon settles.
const max_passes = 12

// The bends at positions first..after among the route's points.
type Stretch { first: Size, after: Size }

fn Stretch.has(self, position: Int) -> Bool { @first <= position < @after }

// `links` has a group for each of the route's legs. The line through the `picks` keeps the rules.
type Placer { asked: Terms, spots: [List<Spot>], links: List<List<Link>>, picks: List<Size> }

// Returns a position in each of the `spots`. A point's last spot has to be the place where it was
// found, and an end has no other.
pub fn best_picks(land: Site, asked: Terms, found: Route, spots: [List<Spot>]) -> List<Size> {
  var placer = Placer {
    asked,
    spots,
    links: List.filled_by(spots.size - 1, i => clear_links(land, asked, found, spots, i + 1)),
    picks: spots.map(choices => Size(choices.size - 1)),
  }

  var stretches: List<Stretch> = [Stretch { first: 1, after: spots.size - 1 }]
  for _ in 0..max_passes {
    before = copy placer.picks
    stretches = stretches.flat_map(stretch => placer.place(stretch))
    if stretches.size == 1 or placer.picks == before { break }
  }

  placer.picks
}

// Returns the stretches that it was placed in. Its halves overlap, so that bends on either side of
// the middle can move together.
fn Placer.place(edit self, stretch: Stretch) -> List<Stretch> {
  Stretch { first, after } = stretch
  limit = if after - first > sure_bends { max_work } else { none }
  if hop_search.best_line(@asked, @links_for(stretch), limit) is some(picks) {
    @picks = picks
    return [stretch]
  }

  middle = (first + after) / 2
  @place(Stretch { first, after: middle + 1 }) + @place(Stretch { first: middle - 1, after })
}

// The links that are left if only the stretch's bends may move. What the other bends disturb is
// left out, since it's the same for every line.
fn Placer.links_for(self, stretch: Stretch) -> List<List<Link>> {
  points = List.filled_by(@picks.size, i => @spots[i][@picks[i]].point)
  var groups = List<List<Link>>(), settled = Set<Size>()
  for i, group in @links {
    groups.push(group.filter(link => {
      (stretch.has(i) or link.leg.from == points[i])
        and (stretch.has(i + 1) or link.pick == @picks[i + 1])
    }))

    if not stretch.has(i) and not stretch.has(i + 1) { settled.extend(groups[i][0].new_owners) }
  }

  // No link in the stretch can share a bend with these legs, so one that's too near is no use.
  head = line.simplified(points[..stretch.first]).reversed()
  tail = line.simplified(points[stretch.after..])
  far_lines = [head, tail].map(rest => rest.last_items(max(rest.size - 2, 0)))
  for edit group in groups[stretch.first - 1..stretch.after] {
    group.retain(link => far_lines.all(far => @asked.allows_leg(far, link.leg.from, link.leg.to)))
  }

  for i, edit group in groups {
    for edit link in group {
      link.new_owners.retain(owner => not settled.has(owner))
      if not stretch.has(i + 1) { link.upset = Upset {} }
    }
  }

  groups
}

// The links to the point at position `next`.
fn clear_links(
  land: Site,
  asked: Terms,
  found: Route,
  spots: [List<Spot>],
  next: Size,
) -> List<Link> {
  var links = List<Link>()
  for here in spots[next - 1] {
    for pick, there in spots[next] {
      leg = Leg { from: here.point, to: there.point, width: asked.width }
      owners = owners_under(land, leg) else continue
      links.push(Link {
        leg,
        pick,
        upset: Upset {
          unrounded: Int(there.is_unrounded),
          moved: found.points[next].distance(there.point),
          flips: there.flips,
        },
        new_owners: owners.filter(owner => not found.owners.has(owner)),
      })
    }
  }

  links
}

// The owners whose land the leg's strip touches, each once. Returns none if it isn't clear.
fn owners_under(land: Site, leg: Leg) -> List<Size>? {
  if not land.frame.has_room(leg.from, leg.width) or not land.frame.has_room(leg.to, leg.width) {
    return none
  }

  (west, south, east, north) = footprint.cells_in_reach(land.frame, leg)
  var owners = Set<Size>()
  for row in south..north {
    for column in west..east {
      if not leg.touches(land.frame.rect(column, row)) { continue }
      cell = land.cell(column, row)
      if cell.cover.is_forbidden { return none }
      owners.add(land.owner_of(cell))
    }
  }

  owners.keys()
}
