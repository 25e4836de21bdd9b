// Keeps the search for the best rounding within a fixed amount of work. If a route takes more, its
// bends are placed a stretch at a time, while the others stay put.
import ../geometry { Point }
import ../line
import ../terms { Terms }
import ./clear_hops { Hop, Spot, Upset }
import ./hop_search

// This many bends always get their best spots. With five spots each, that's 15,625 ways at most.
const sure_bends = 6

// The limit for a longer stretch. It keeps a search to about a tenth of a second and 10 MB.
const max_work = 500_000

// One stretch's new spots may free better ones for another, but that soon settles.
const max_passes = 12

// The bends at positions first..after among the route's points.
type Stretch { first: Size, after: Size }

fn Stretch.has(self, position: Int) -> Bool { @first <= position < @after }

// `hops` has a group for each of the route's legs. The line through the `picks` keeps the rules.
type Placement { asked: Terms, spots: [List<Spot>], hops: [List<Hop>], picks: List<Size> }

// Returns a position in each of the `spots`. A point's last spot has to be the place where it was
// found, and an end has no other.
pub fn best_picks(asked: Terms, spots: [List<Spot>], hops: [List<Hop>]) -> List<Size> {
  var placement = Placement {
    asked,
    spots,
    hops,
    picks: spots.map(choices => Size(choices.size - 1)),
  }

  var stretches: List<Stretch> = [Stretch { first: 1, after: spots.size - 1 }]
  for _ in 0..max_passes {
    before = copy placement.picks
    stretches = stretches.flat_map(stretch => placement.place(stretch))
    if stretches.size == 1 or placement.picks == before { break }
  }

  placement.picks
}

// Returns the stretches that it was placed in. Its halves overlap, so that bends on either side of
// the middle can move together.
fn Placement.place(edit self, stretch: Stretch) -> List<Stretch> {
  Stretch { first, after } = stretch
  limit = if after - first > sure_bends { max_work } else { none }
  if hop_search.best_line(@asked, @hops_for(stretch), limit) is some(picks) {
    @picks = picks
    return [stretch]
  }

  middle = (first + after) / 2
  @place(Stretch { first, after: middle + 1 }) + @place(Stretch { first: middle - 1, after })
}

// The hops to search, if only the stretch's bends may move.
fn Placement.hops_for(self, stretch: Stretch) -> List<List<Hop>> {
  points = List.filled_by(@picks.size, i => @spots[i][@picks[i]].point)
  var groups = @hops_with_others_held(stretch, points)
  drop_hops_near_far_legs(@asked, stretch, points, edit groups)
  discount_settled(stretch, edit groups)
  groups
}

// The hops that keep each bend outside the stretch at its place among the `points`.
fn Placement.hops_with_others_held(self, stretch: Stretch, points: [Point]) -> List<List<Hop>> {
  List.filled_by(@hops.size, i => @hops[i].filter(hop => {
    (stretch.has(i) or hop.leg.from == points[i])
      and (stretch.has(i + 1) or hop.pick == @picks[i + 1])
  }))
}

// No hop in the stretch can share a bend with the far legs, so one that's too near them is no use.
fn drop_hops_near_far_legs(
  asked: Terms,
  stretch: Stretch,
  points: [Point],
  edit groups: [List<Hop>],
) {
  head = line.simplified(points[..stretch.first]).reversed()
  tail = line.simplified(points[stretch.after..])
  far_lines = [head, tail].map(rest => rest.last_items(max(rest.size - 2, 0)))
  for edit group in groups[stretch.first - 1..stretch.after] {
    group.retain(hop => far_lines.all(far => asked.allows_leg(far, hop.leg.from, hop.leg.to)))
  }
}

// What the bends outside the stretch disturb is left out, since it's the same for every line.
fn discount_settled(stretch: Stretch, edit groups: [List<Hop>]) {
  var settled = Set<Size>()
  for i, group in groups {
    if not stretch.has(i) and not stretch.has(i + 1) { settled.extend(group[0].new_owners) }
  }

  for i, edit group in groups {
    for edit hop in group {
      hop.new_owners.retain(owner => not settled.has(owner))
      if not stretch.has(i + 1) { hop.upset = Upset {} }
    }
  }
}
