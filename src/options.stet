// The command line, and what it means for a site.
import cli
import ./footprint
import ./frame { Metres, Place }
import ./geometry { Point }
import ./offers { Difference }
import ./plan { Request }
import ./problem { Problem }
import ./site { Percent, Site }
import ./terms { Degrees, Price, Prices, Terms }

type Length = Metres where 0 <= it <= 1_000_000
type PositiveLength = Metres where 0.01 <= it <= 1_000_000
type Count = Int where it >= 1

// Proposes distinct corridors for a power line. Lengths are in metres.
pub data Options {
  // a folder with ground.asc, parcels.asc, homes.asc, wetlands.asc, roads.asc, parcels.csv and
  // owners.csv
  site: cli.File,
  from: Place?,                 // where the line starts (required, except with --lines)
  to: Place?,                   // where the line ends (required with --from)
  width: PositiveLength,        // the width of the strip
  lines: cli.File?,             // check your own lines: a CSV file of line, easting and northing
  map: cli.File?,               // save maps to scale, as SVG
  save: cli.File?,              // save the routes, in the form that --lines reads
  round: PositiveLength?,       // put the routes' bends on multiples of this step
  max_bend: Degrees = 60.0,     // the sharpest turn that's allowed
  min_span: Length?,            // the least distance between bends (default: the width)
  line_cost: Price = 500.0,     // the cost of a metre of line
  bend_cost: Price = 20_000.0,  // the cost of any bend
  degree_cost: Price = 1000.0,  // what each degree adds to a bend's cost
  road_percent: Percent = 50,   // the share of its cost that's paid for ground on a road
  routes: Count = 4,            // the most routes to offer
  difference: Percent = 30,     // how much of each route has to be apart from each other one
  // how far counts as apart (default: two widths, or 5% of the direct distance if that's more)
  separation: Length?,
  // the gap between the points that are searched (default: to suit the site)
  spacing: PositiveLength?,
}
  where from is not none or (lines is not none and to is none), "--from is needed",
    to is not none or from is none, "--to is needed",
    from is not none or save is none, "--save needs --from and --to"

pub Options is cli.Cli {
  site as "SITE",
  from as "--from EAST,NORTH",
  to as "--to EAST,NORTH",
  width as "--width METRES",
  lines as "--lines FILE",
  map as "--map FILE",
  save as "--save FILE",
  round as "--round METRES",
  max_bend as "--max-bend DEGREES",
  min_span as "--min-span METRES",
  line_cost as "--line-cost COST",
  bend_cost as "--bend-cost COST",
  degree_cost as "--degree-cost COST",
  road_percent as "--road-percent PERCENT",
  difference as "--difference PERCENT",
  separation as "--separation METRES",
  spacing as "--spacing METRES"
}

// The point is that place on the map.
spec fn is_at(land: Site, point: Point, place: Place) -> Bool {
  land.frame.corner.easting.units + point.x == place.easting.units
    and land.frame.corner.northing.units + point.y == place.northing.units
}

// The terms are the ones on the command line.
pub spec fn Options.sets_terms(self, land: Site, asked: Terms) -> Bool {
  (@from is some(from) and is_at(land, asked.start, from))
    and (@to is some(to) and is_at(land, asked.end, to))
    and @sets_limits_and_prices(asked)
}

pub spec fn Options.sets_limits_and_prices(self, asked: Terms) -> Bool {
  asked.width == @width.units
    and asked.max_bend == @max_bend
    and asked.min_span == (@min_span else @width).units
    and asked.prices.per_metre == @line_cost
    and asked.prices.per_bend == @bend_cost
    and asked.prices.per_degree == @degree_cost
}

// The request is the one on the command line. Unless it's given, the separation is at least two
// widths.
pub spec fn Options.sets_request(self, request: Request) -> Bool {
  request.count == @routes
    and request.difference.percent == @difference
    and request.spacing == @spacing?.units
    and request.step == @round?.units
    and if @separation is some(separation) {
      request.difference.separation == separation.units
    } else {
      request.difference.separation >= 2 * @width.units
    }
}

// Returns none if there are no ends to search between.
pub fn Options.terms(self, land: Site) -> Terms? {
  claim if succeeds {
    if result is some(asked) { @sets_terms(land, asked) } else { @from is none }
  }

  start = @end_point(land, "--from", try @from)
  end = @end_point(land, "--to", try @to)
  if start == end {
    fail Problem { message: "--from and --to are the same place" }
  }

  @terms_between(start, end)
}

pub fn Options.terms_between(self, start: Point, end: Point) -> Terms {
  Terms {
    start,
    end,
    width: @width.units,
    max_bend: @max_bend,
    min_span: @min_span?.units else @width.units,
    prices: Prices { per_metre: @line_cost, per_bend: @bend_cost, per_degree: @degree_cost },
  }
}

pub fn Options.request(self, land: Site, asked: Terms) -> Request {
  claim if succeeds and @sets_terms(land, asked) { @sets_request(result) }

  if @spacing is some(spacing) and 2 * spacing.units < land.frame.cell_size {
    fail Problem { message: "--spacing is less than half a cell" }
  }

  usual_separation = max(2 * asked.width, asked.start.squared_distance(asked.end).isqrt() / 20)
  Request {
    count: @routes,
    difference: Difference {
      separation: @separation?.units else usual_separation,
      percent: @difference,
    },
    spacing: @spacing?.units,
    step: @round?.units,
  }
}

fn Options.end_point(self, land: Site, name: Str, place: Place) -> Point {
  point = land.frame.point_at(place.easting, place.northing)
    else fail Problem { message: "{name} {place} is off the grid" }
  _ = footprint.touched_parcels(land, [point, point], @width.units) catch trespass {
    obstacle = trespass.cover?.label else "the edge of the grid"
    fail Problem { message: "{name} {place} is less than half the width from {obstacle}" }
  }

  point
}
