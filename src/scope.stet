// Decides where to search, and how finely.
import ./geometry { Rect, Width }
import ./network { Layout, Patch }
import ./site { Site }
import ./terms { Terms }

// The `close_ups` are all searched. The whole site is searched at the first of the `spacings`, and
// at each of the others for as long as it has no route.
pub data Scope { close_ups: List<Layout>, spacings: List<Width> } where spacings.size >= 1

// The default spacing gives about this many points, which keeps a search to a fraction of a second.
const usual_points = 20_000

// Each refinement takes four times the time and memory.
const max_refinements = 2

// A lattice with this many points across the strip's width seldom gains from more, and is slow.
const enough_points_across = 8

// Few enough that all the close-ups together take less time than the whole site.
const close_up_points = 2500

// The first close-up reaches at least this many cells, and this many widths, beyond the ends. Each
// of the others reaches `margin_growth` times as far as the one before.
const least_margin = 20
const margin_growth = 4

// How many points a doorstep has on each side of its end.
const doorstep_reach = 10

// If the user gave a `spacing`, the whole site is searched at that, and nothing else is searched.
pub fn Scope.new(land: Site, asked: Terms, spacing: Width?) -> Scope {
  if spacing is some(given) { return Scope { close_ups: [], spacings: [given] } }
  Scope { close_ups: close_ups(land, asked), spacings: halving_spacings(land, asked) }
}

pub fn whole_site(land: Site, spacing: Width) -> Layout {
  Layout { main: Patch { area: land.frame.bounds(), spacing } }
}

// The usual spacing, and then its refinements.
fn halving_spacings(land: Site, asked: Terms) -> List<Width> {
  half = land.frame.half_cell()
  fine_enough = max(half, asked.width / enough_points_across)
  var spacing = usual_spacing(land), spacings: List<Width> = [spacing]
  for _ in 0..max_refinements {
    if spacing <= fine_enough { break }
    spacing = (spacing / 2).round_up(half)
    spacings.push(spacing)
  }

  spacings
}

pub fn usual_spacing(land: Site) -> Width { spacing_for(land, land.frame.bounds(), usual_points) }

// A multiple of half a cell, so that the lattice runs down the middle of gaps in the grid.
fn spacing_for(land: Site, area: Rect, points: Int) -> Width {
  half = land.frame.half_cell()
  ideal = ((area.east - area.west) * (area.north - area.south) / points).isqrt()
  max(ideal.round_up(half), half)
}

// On a large site, the usual lattice can step over all the ground that matters to a short line. So
// the ground around the ends is searched too, and the smallest close-up has the ends' doorsteps.
fn close_ups(land: Site, asked: Terms) -> List<Layout> {
  patches = widening_patches(land, asked)
  smallest = patches.first() else return []
  [Layout { main: smallest, finer: doorsteps(land, asked) }]
    + patches[1..].map(main => Layout { main })
}

// The areas around the ends, smallest first, whose lattice is at least twice as fine as the usual.
fn widening_patches(land: Site, asked: Terms) -> List<Patch> {
  var patches = List<Patch>()
  var margin = max(
    asked.start.squared_distance(asked.end).isqrt() / 2,
    least_margin * max(land.frame.cell_size, asked.width),
  )

  unit = doorstep_spacing(land, asked)
  loop {
    area = land.frame.around(asked.start, asked.end, margin)
    spacing = max(spacing_for(land, area, close_up_points), land.frame.cell_size).round_up(unit)
    if 2 * spacing > usual_spacing(land) { return patches }
    patches.push(Patch { area, spacing })
    margin *= margin_growth
  }
}

// An end may be hemmed in, so that the line needs a few tight bends to get away. These patches are
// fine enough for that, and each close-up's spacing is a multiple of theirs, so the lattices meet.
fn doorsteps(land: Site, asked: Terms) -> List<Patch> {
  spacing = doorstep_spacing(land, asked)
  [asked.start, asked.end].map(point => {
    Patch { area: land.frame.around(point, point, doorstep_reach * spacing), spacing }
  })
}

fn doorstep_spacing(land: Site, asked: Terms) -> Width {
  half = land.frame.half_cell()
  max(asked.width / 2 / half, 1) * half
}
