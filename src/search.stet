// Dijkstra's search over the network's links. Since a state is a link and not a point, it knows the
// way that the line is heading, and so can limit and price each bend.
//
// Each state also remembers the owners on the best way to it, and none of them is charged again.
// Only that one way is kept, so the search can miss a dearer start that would have paid off later.
// Finding the very best set of owners is NP-hard.
import ./geometry { Point, turn_degrees }
import ./network { Link, Network }
import ./terms { Terms }
import ./weights { Weights }

// In degrees. Bearings are rounded, so a turn this near the limit is worked out again exactly.
const bearing_error = 0.001

// The best way that's known to the far end of a link. `bend` is the link that leads to its last
// bend. `paid` is a position in the ledger's entries, for the owners before this link.
type Way { cost: F64 = F64.infinity(), bend: u32? = none, paid: u32 = 0 }

// A search sets out from one end of the line. To avoid loops, it has to look back along each way,
// which is slow.
pub table Pass | from: Size    | to: Size      | avoids_loops: Bool {
  quick        | network.start | network.end   | false
  forward      | network.start | network.end   | true
  backward     | network.end   | network.start | true
}

// Returns the lightest line that the search finds, as its ends and bends.
pub fn find_line(net: Network, asked: Terms, weighing: Weights, pass: Pass) -> List<Point>? {
  leg_costs = net.links.map(link => {
    // No way leads back to where it set out, or on from where it stops.
    if link.to == pass.from or link.from == pass.to { return F64.infinity() }
    weighing.of_leg(net.points[link.from], net.points[link.to], F64(link.ground_cost))
  })

  var ways = List.filled(net.links.size, Way {})
  var queue = Heap<(F64, u32)>()
  var ledger = Ledger(weighing.fees.size)

  (first, after) = net.links_from(pass.from)
  for link in first..after {
    ways[link].cost = leg_costs[link] + ledger.fees_due(net.owners_under(link), weighing.fees)
    queue.push((ways[link].cost, u32(link)), is_cheaper)
  }

  while queue.pop(is_cheaper) is some((cost, link)) {
    if cost > ways[link].cost { continue }
    arriving = net.links[link]
    if arriving.to == pass.to {
      points = trace_back(net, ways, pass, link)
      return if pass.from == network.start { points.reversed() } else { points }
    }

    paid = ledger.pay(ways[link].paid, net.owners_under(link))

    (first_next, after_next) = net.links_from(arriving.to)
    for next in first_next..after_next {
      turn = allowed_turn(net, asked, arriving, net.links[next]) else continue
      before_fees = cost + leg_costs[next] + if turn > 0.0 { weighing.of_bend(turn) } else { 0.0 }
      if before_fees >= ways[next].cost { continue }
      total = before_fees + ledger.fees_due(net.owners_under(next), weighing.fees)
      if total >= ways[next].cost { continue }
      bend = if turn > 0.0 { link } else { ways[link].bend }
      if pass.avoids_loops and not keeps_clear(net, asked, ways, pass, bend, net.links[next]) {
        continue
      }

      ways[next] = Way { cost: total, bend, paid }
      queue.push((total, u32(next)), is_cheaper)
    }
  }

  none
}

fn is_cheaper(a: (F64, u32), b: (F64, u32)) -> Bool { a.0 < b.0 }

// Returns the turn from one link to the next, in degrees, or none if it isn't allowed.
fn allowed_turn(net: Network, asked: Terms, arriving: Link, leaving: Link) -> F64? {
  limit = if leaving.is_short { 0.0 } else { asked.max_bend }
  change = F64((arriving.bearing - leaving.bearing).abs())
  rough = min(change, 360.0 - change)
  if rough > limit + bearing_error { return none }
  if bearing_error < rough < limit - bearing_error { return rough }
  exact = turn_degrees(net.points[arriving.from], net.points[arriving.to], net.points[leaving.to])
  if exact <= limit { exact } else { none }
}

// Whether a link of the leg that starts at `bend` keeps clear of the legs that don't end there.
fn keeps_clear(
  net: Network,
  asked: Terms,
  ways: [Way],
  pass: Pass,
  bend: u32?,
  link: Link,
) -> Bool {
  bend_before = ways[bend else return true].bend else return true
  asked.allows_leg(
    trace_back(net, ways, pass, bend_before),
    net.points[link.from],
    net.points[link.to],
  )
}

// The far end of `last`, the bends on the way to it, and where that way set out, in that order.
fn trace_back(net: Network, ways: [Way], pass: Pass, last: u32) -> List<Point> {
  var points = List<Point>(), at: u32? = last
  while at is some(link) {
    points.push(net.points[net.links[link].to])
    at = ways[link].bend
  }

  points.push(net.points[pass.from])
  points
}

// The owners that each way has paid. An entry stands for its owner and all those of the entry
// before it, so ways share what they have in common, and entry 0 stands for nobody. The owners of
// the `current` entry are the ones whose mark equals it.
type Ledger { entries: List<Entry>, marks: List<u32?>, current: u32 = 0 }
type Entry { owner: u32, before: u32 }

fn Ledger.new(owner_count: Size) -> Ledger {
  Ledger { entries: [Entry { owner: 0, before: 0 }], marks: List.filled(owner_count, none) }
}

// Returns the entry for the owners of `paid` together with `owners`, and makes it the current one.
fn Ledger.pay(edit self, paid: u32, owners: [u32]) -> u32 {
  @make_current(paid)
  var latest = paid
  for owner in owners {
    if @marks[owner] == paid { continue }
    @entries.push(Entry { owner, before: latest })
    latest = u32(@entries.size - 1)
  }

  if latest != paid { @make_current(latest) }
  latest
}

fn Ledger.make_current(edit self, entry: u32) {
  @current = entry
  var at = entry
  while at != 0 {
    @marks[@entries[at].owner] = entry
    at = @entries[at].before
  }
}

fn Ledger.fees_due(self, owners: [u32], fees: [F64]) -> F64 {
  owners.sum(owner => if @marks[owner] == @current { 0.0 } else { fees[owner] })
}
