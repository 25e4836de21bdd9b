// Finds the line along the clear hops that keeps the rules on bends, spans and loops, and disturbs
// the route least. It's Dijkstra's search over the beginnings of such lines.
import ../geometry { Leg, Point }
import ../line
import ../terms { Terms }
import ./clear_hops { Hop, Upset }

// All that decides how the beginning of a line can go on. Of those that share it, only the best is
// followed. `exposed` has the legs before the last that a later one may come near, and `counted`
// has the new owners that a later one may touch again.
type Outlook { taken: Size, last_leg: List<Point>, exposed: List<Leg>, counted: List<Size> }

// A beginning's latest pick. `before` is the position in the trail of the entry that led to it.
type TrailEntry { pick: Size, before: Size? }

// The first few hops of a line.
type Beginning { outlook: Outlook, upset: Upset, entry: TrailEntry }

// The maps give the last group of hops that comes too near a leg, or that touches a new owner.
type Search {
  asked: Terms,
  hops: [List<Hop>],
  last_near: Map<Leg, Int> = Map(),
  last_touch: Map<Size, Int> = Map(),
}

// `hops` has a group for each of the route's legs, and some line along them has to keep the rules.
// Returns a pick for each point. Where the line comes back beside itself, or to the same owners,
// the work can multiply with each bend, so it returns none once that's over `max_work`.
pub fn best_line(asked: Terms, hops: [List<Hop>], max_work: Int?) -> List<Size>? {
  var search = Search(asked, hops), queue = Heap<Beginning>(), seen = Set<Outlook>()
  var trail = List<TrailEntry>(), work = 0
  outset = Outlook { taken: 0, last_leg: [asked.start], exposed: [], counted: [] }
  queue.push(
    Beginning { outlook: outset, upset: Upset {}, entry: TrailEntry { pick: 0, before: none } },
    is_better,
  )
  while queue.pop(is_better) is some(beginning) {
    outlook = beginning.outlook
    if not seen.add(outlook) { continue }
    trail.push(beginning.entry)
    if outlook.taken == hops.size { return picks_along(trail) }

    for hop in hops[outlook.taken] {
      if outlook.last_leg.last() != hop.leg.from { continue }
      work += 1 + outlook.exposed.size + outlook.counted.size
      if max_work is some(most) and work > most { return none }
      if search.extended(beginning, trail.size - 1, hop) is some(longer) {
        queue.push(longer, is_better)
      }
    }
  }

  panic("some line keeps the rules")
}

fn is_better(a: Beginning, b: Beginning) -> Bool { a.upset.rank() < b.upset.rank() }

// The picks that led to the trail's last entry.
fn picks_along(trail: [TrailEntry]) -> List<Size> {
  var picks = List<Size>(), next = trail.last()
  while next is some(entry) {
    picks.push(entry.pick)
    next = entry.before.map(position => trail[position])
  }

  picks.reversed()
}

fn Search.new(asked: Terms, hops: [List<Hop>]) -> Search {
  var search = Search { asked, hops }
  for i, group in hops {
    for hop in group {
      for owner in hop.new_owners { search.last_touch[owner] = i }
    }
  }

  search
}

// The beginning is at `position` in the trail. Returns none if the hop breaks a rule. Later hops
// can't mend that, since they only add legs, or make the last one longer.
fn Search.extended(edit self, beginning: Beginning, position: Size, hop: Hop) -> Beginning? {
  Outlook { taken, last_leg, exposed, counted } = beginning.outlook
  points = line.simplified(last_leg + [hop.leg.to])
  var earlier = copy exposed
  if points is [before, bend, after] {
    is_long_enough = before == @asked.start or @asked.allows_span(before, bend)
    if not is_long_enough or not @asked.allows_turn(before, bend, after) { return none }
    earlier.push(Leg { from: before, to: bend, width: @asked.width })
  }

  if points.last_items(2) is [from, to]
      and earlier.any(
        leg => leg.to != from and not @asked.allows_pair(leg.from, leg.to, from, to)
      ) {
    return none
  }

  fresh = hop.new_owners.filter(owner => not counted.has(owner))
  Beginning {
    outlook: Outlook {
      taken: taken + 1,
      last_leg: points.last_items(2),
      exposed: earlier.filter(leg => @last_group_near(leg) > taken),
      counted: (counted + fresh).filter(owner => @last_touch[owner] > taken).sorted(),
    },
    upset: Upset {
      unrounded: beginning.upset.unrounded + hop.upset.unrounded,
      owners_added: beginning.upset.owners_added + fresh.size,
      moved: beginning.upset.moved + hop.upset.moved,
      flips: beginning.upset.flips + hop.upset.flips,
    },
    entry: TrailEntry { pick: hop.pick, before: position },
  }
}

fn Search.last_group_near(edit self, leg: Leg) -> Int {
  @last_near.get_or_insert_by(leg, () => {
    @hops.find_last_where(group => {
      group.any(hop => not @asked.allows_pair(leg.from, leg.to, hop.leg.from, hop.leg.to))
    }) else panic("a leg meets the hops that it's made of")
  })
}
