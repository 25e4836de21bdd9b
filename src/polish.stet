// Frees a line from the lattice. It drops, merges and moves bends for as long as that makes the
// line lighter and breaks no rule. It only keeps the line clear of itself if it `avoids_loops`.
import ./geometry { Leg, Point, Width, turn_degrees }
import ./line
import ./site { Site }
import ./survey { Survey }
import ./terms { Terms }
import ./weights { Weights }

// Smaller moves than a sixteenth of a cell would be finer than the survey behind the grid.
const moves_per_cell = 16

// A bend that's wedged between two obstacles could otherwise creep along for a long time.
const max_passes = 12

const compass = [(1, 0), (1, 1), (0, 1), (-1, 1), (-1, 0), (-1, -1), (0, -1), (1, -1)]

// `legs` has a survey for each pair of neighbouring points.
type Draft { points: List<Point>, legs: List<Survey>, weight: F64 }

type Polisher {
  land: read Site,
  asked: Terms,
  weighing: read Weights,
  avoids_loops: Bool,
  draft: Draft,
}

// The legs between `points` have to be clear. The first moves are of twice the lattice's `spacing`.
pub fn polish(
  land: Site,
  asked: Terms,
  weighing: Weights,
  points: [Point],
  spacing: Width,
  avoids_loops: Bool,
) -> List<Point> {
  legs = survey_legs(land, points, asked.width) else panic("the search only uses clear legs")
  var polisher = Polisher {
    land,
    asked,
    weighing,
    avoids_loops,
    draft: Draft(points, legs, weighing),
  }

  var step = 2 * spacing
  while step * moves_per_cell >= land.frame.cell_size {
    for _ in 0..max_passes {
      before = polisher.draft.weight
      polisher.drop_bends()
      polisher.move_bends(step)
      if polisher.draft.weight >= before { break }
    }

    step /= 2
  }

  polisher.drop_bends()
  polisher.draft.points
}

fn Draft.new(take points: List<Point>, take legs: List<Survey>, weighing: Weights) -> Draft {
  var weight = line.turns(points).sum(turn => weighing.of_bend(turn)), owners = List<u32>()
  for i, leg in legs {
    weight += weighing.of_leg(points[i], points[i + 1], leg.ground_cost)
    for owner in leg.owners { owners.push_unique(owner) }
  }

  Draft { points, legs, weight: weight + owners.sum(owner => weighing.fees[owner]) }
}

fn survey_legs(land: Site, points: [Point], width: Width) -> List<Survey>? {
  var legs = List<Survey>()
  for i in 1..points.size {
    legs.push(try Survey(land, Leg { from: points[i - 1], to: points[i], width }))
  }

  legs
}

// Returns the draft with `bends` in place of `count` points from `first` on, if that's allowed.
fn Polisher.changed(self, first: Int, count: Int, bends: [Point]) -> Draft? {
  after = first + count
  points = @draft.points[..first] + bends + @draft.points[after..]
  if not @asked.allows_shape(points) { return none }
  new_legs = try survey_legs(@land, points[first - 1..first + bends.size + 1], @asked.width)
  Draft(points, @draft.legs[..first - 1] + new_legs + @draft.legs[after..], @weighing)
}

fn Polisher.keep_if_lighter(edit self, first: Int, count: Int, bends: [Point]) -> ignorable Bool {
  draft = @changed(first, count, bends) else return false
  draft.weight < @draft.weight and @adopt(draft)
}

// Looking for a loop compares every pair of legs, so it's left until a draft is wanted.
fn Polisher.adopt(edit self, take draft: Draft) -> Bool {
  if @avoids_loops and not @asked.allows_legs(draft.points) { return false }
  @draft = draft
  true
}

fn Polisher.drop_bends(edit self) {
  var at = 1
  while at < @draft.points.size - 1 {
    if not @drop_bend(at) and not @merge_bends(at) { at += 1 }
  }
}

// A point where the line goes straight on is dropped even if bends are free.
fn Polisher.drop_bend(edit self, at: Int) -> Bool {
  draft = @changed(at, 1, []) else return false
  is_straight = turn_degrees(@draft.points[at - 1], @draft.points[at], @draft.points[at + 1]) == 0.0
  (draft.weight <= @draft.weight or is_straight) and @adopt(draft)
}

// Tries one bend for two, where the legs on either side of them would meet.
fn Polisher.merge_bends(edit self, at: Int) -> Bool {
  if at + 2 >= @draft.points.size { return false }
  [a, b, c, d] = @draft.points[at - 1..at + 3] else panic("that's four points")
  cross = (b.x - a.x) * (d.y - c.y) - (b.y - a.y) * (d.x - c.x)
  if cross == 0 { return false }
  share = F64((c.x - a.x) * (d.y - c.y) - (c.y - a.y) * (d.x - c.x)) / F64(cross)
  meeting = @point_near(line.between(a, b, share)) else return false
  @keep_if_lighter(at, 2, [meeting])
}

fn Polisher.move_bends(edit self, step: Int) {
  for at in 1..@draft.points.size - 1 {
    for (east, north) in compass {
      @shift(at, 1, east * step, north * step)
      if at + 2 < @draft.points.size { @shift(at, 2, east * step, north * step) }
    }

    // Sliding along a leg leaves that leg's bearing alone, which matters if it's hemmed in.
    for neighbour in [at - 1, at + 1] {
      for sign in [1.0, -1.0] {
        (bend, toward) = (@draft.points[at], @draft.points[neighbour])
        moved = @point_near(line.between(bend, toward, sign * F64(step) / bend.distance(toward)))
        if moved is some(point) { @keep_if_lighter(at, 1, [point]) }
      }
    }
  }
}

fn Polisher.shift(edit self, first: Int, count: Int, east: Int, north: Int) {
  moved = @draft.points[first..first + count].filter_map(
    bend => @land.frame.point(bend.x + east, bend.y + north)
  )
  if moved.size == count { @keep_if_lighter(first, count, moved) }
}

fn Polisher.point_near(self, position: (F64, F64)) -> Point? {
  @land.frame.point(try position.0.round().to_int(), try position.1.round().to_int())
}
