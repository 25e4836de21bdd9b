// Picks one link to each point of a route in turn, so that the line along them keeps the rules and
// disturbs the route least. It's Dijkstra's search over the beginnings of such lines.
import ../geometry { Leg, Point }
import ../line
import ../terms { Terms }

// How much a line disturbs the route. Each field outranks the ones after it.
pub data Upset { unrounded: Int = 0, new_owners: Int = 0, moved: F64 = 0.0, flips: Int = 0 }

// A clear way from a spot of one point to the spot at position `pick` among the next point's.
// `upset` is that spot's, and leaves out the `new_owners`, since other links may share them.
pub data Link { leg: Leg, pick: Size, upset: Upset, new_owners: List<Size> }

// All that decides how the beginning of a line can go on. Of those that share it, only the best is
// followed. `exposed` has the legs before the last that a later one may come near, and `counted`
// has the new owners that a later one may touch again.
type Outlook { taken: Size, last_leg: List<Point>, exposed: List<Leg>, counted: List<Size> }

// A draft's latest pick. `before` is the position in the trail of the step that led to it.
type Step { pick: Size, before: Size? }

type Draft { outlook: Outlook, upset: Upset, step: Step }

// The maps give the last group of links that comes too near a leg, or that touches a new owner.
type Picker {
  asked: Terms,
  links: [List<Link>],
  last_near: Map<Leg, Int> = Map(),
  last_touch: Map<Size, Int> = Map(),
}

// `links` has a group for each of the route's legs, and some line along them has to keep the rules.
// Returns a pick for each point. Where the line comes back beside itself, or to the same owners,
// the work can multiply with each bend, so it returns none once that's over `max_work`.
pub fn best_line(asked: Terms, links: [List<Link>], max_work: Int?) -> List<Size>? {
  var picker = Picker(asked, links), queue = Heap<Draft>(), seen = Set<Outlook>()
  var trail = List<Step>(), work = 0
  outset = Outlook { taken: 0, last_leg: [asked.start], exposed: [], counted: [] }
  queue.push(
    Draft { outlook: outset, upset: Upset {}, step: Step { pick: 0, before: none } },
    is_better,
  )
  while queue.pop(is_better) is some(draft) {
    outlook = draft.outlook
    if not seen.add(outlook) { continue }
    trail.push(draft.step)
    if outlook.taken == links.size { return picks_along(trail) }

    for link in links[outlook.taken] {
      if outlook.last_leg.last() != link.leg.from { continue }
      work += 1 + outlook.exposed.size + outlook.counted.size
      if max_work is some(most) and work > most { return none }
      if picker.extended(draft, trail.size - 1, link) is some(longer) {
        queue.push(longer, is_better)
      }
    }
  }

  panic("some line keeps the rules")
}

fn is_better(a: Draft, b: Draft) -> Bool { a.upset.rank() < b.upset.rank() }

fn Upset.rank(self) -> (Int, Int, F64, Int) { (@unrounded, @new_owners, @moved, @flips) }

// The picks that led to the trail's last step.
fn picks_along(trail: [Step]) -> List<Size> {
  var picks = List<Size>(), next = trail.last()
  while next is some(step) {
    picks.push(step.pick)
    next = step.before.map(position => trail[position])
  }

  picks.reversed()
}

fn Picker.new(asked: Terms, links: [List<Link>]) -> Picker {
  var picker = Picker { asked, links }
  for i, group in links {
    for link in group {
      for owner in link.new_owners { picker.last_touch[owner] = i }
    }
  }

  picker
}

// The draft is at `position` in the trail. Returns none if the link breaks a rule. Later links
// can't mend that, since they only add legs, or make the last one longer.
fn Picker.extended(edit self, draft: Draft, position: Size, link: Link) -> Draft? {
  Outlook { taken, last_leg, exposed, counted } = draft.outlook
  points = line.simplified(last_leg + [link.leg.to])
  var earlier = copy exposed
  if points is [before, bend, after] {
    is_long_enough = before == @asked.start or @asked.allows_span(before, bend)
    if not is_long_enough or not @asked.allows_turn(before, bend, after) { return none }
    earlier.push(Leg { from: before, to: bend, width: @asked.width })
  }

  if points.last_items(2) is [from, to]
      and earlier.any(
        leg => leg.to != from and not @asked.allows_pair(leg.from, leg.to, from, to)
      ) {
    return none
  }

  fresh = link.new_owners.filter(owner => not counted.has(owner))
  Draft {
    outlook: Outlook {
      taken: taken + 1,
      last_leg: points.last_items(2),
      exposed: earlier.filter(leg => @last_group_near(leg) > taken),
      counted: (counted + fresh).filter(owner => @last_touch[owner] > taken).sorted(),
    },
    upset: Upset {
      unrounded: draft.upset.unrounded + link.upset.unrounded,
      new_owners: draft.upset.new_owners + fresh.size,
      moved: draft.upset.moved + link.upset.moved,
      flips: draft.upset.flips + link.upset.flips,
    },
    step: Step { pick: link.pick, before: position },
  }
}

fn Picker.last_group_near(edit self, leg: Leg) -> Int {
  @last_near.get_or_insert_by(leg, () => {
    @links.find_last_where(group => {
      group.any(link => not @asked.allows_pair(leg.from, leg.to, link.leg.from, link.leg.to))
    }) else panic("a leg meets the links that it's made of")
  })
}
