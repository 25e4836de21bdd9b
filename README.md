# corridor

Proposes a few distinct routes for a power line, trading cost and length against bends and the number of landowners. Each comes with a map, the coordinates of its bends, the area needed from each parcel, and its costs.

    stet build -o tmp/corridor
    tmp/corridor examples/valley --from 500075,4100550 --to 501725,4100575 --width 30 --map tmp/valley.svg

That saves maps to scale in tmp/valley.svg, and prints this, followed by each route in full:

    4 corridors, 30 m wide, with no bend over 60°

    Route       Cost  Length (m)  Bends  Owners  Best for
    1      1,347,548       1,771      3       6  cost
    2      1,378,056       1,898      2       6  a compromise
    3      1,412,489       1,650      0       8  length, bends
    4      1,637,799       2,008      3       3  owners

A line never crosses or touches itself. Legs that don't share a bend stay at least the width apart, or `--min-span` if that's less.

It exits with 1 if it finds no route, 2 for a mistake in the input, and 3 if it can't write its output.

## The site
A site is a folder of seven files. The grids are Esri ASCII grids in metres, all with the same size, corner and cell size. Positions are whole centimetres, and a grid's corner is rounded to them, so a strip can be up to 7 mm over an unrounded edge.

| File | Holds |
|-|-|
| ground.asc | The cost of a square metre of strip. No data is forbidden ground. |
| parcels.asc | Each cell's parcel number. No data is forbidden ground, so give roads a parcel too. |
| homes.asc, wetlands.asc | Forbidden ground, wherever the value isn't 0 or no data. For a setback from homes, mark that ground too. |
| roads.asc | Roads, marked in the same way. Their ground is cheaper. |
| parcels.csv | The columns `parcel` and `owner`. |
| owners.csv | The columns `owner` and `negotiation_cost`, which is a whole number. |

## Options
`--from`, `--to` and `--width` are required. Lengths are in metres, and costs in the same currency as the site's. The default prices are only placeholders, so give your own.

| Option | Default | Meaning |
|-|-|-|
| `--max-bend` | 60 | The sharpest change of direction, in degrees |
| `--min-span` | the width | The least distance from one bend to the next |
| `--line-cost` | 500 | The cost of a metre of line |
| `--bend-cost`, `--degree-cost` | 20000, 1000 | The cost of each bend, and of each of its degrees |
| `--road-percent` | 50 | The share of its cost that's paid for ground on a road |
| `--routes` | 4 | The most routes to offer |
| `--difference`, `--separation` | 30; two widths, or 5% of the direct distance if that's more | That percentage of each route has to be that far from each other route |
| `--spacing` | about 20,000 points in all | The gap between the points that are searched. Halving it takes about four times the time and memory |
| `--map` | | An SVG file to save the maps in |

## How far to trust it
The search tries a lattice of bends under many different weights, and then moves the bends freely. It finds good routes, but **not always the best**, and it can miss one through a very tight gap, down a narrow lane with a long `--min-span`, or with a limit on bends under about 7°. It can also miss an alternative that's far dearer, or only just `--separation` away. Where the cheapest line would be a loop, it searches again from each end for lines that keep clear of themselves. It can miss one that needs the same ground as a cheaper loop whichever end it starts from, as may happen with two such corners on one line. It says "no route exists" only when forbidden ground cuts the ends off.

On four cores, the example takes 3 seconds, and a grid of 2,000 by 2,000 cells about 30 seconds and 200 MB. A site where loops come up takes several times as long. If it finds no route at first, it tries finer lattices, which can take 700 MB. With a limit on bends of 5°, they can take minutes and 2.5 GB, or 4.5 GB if one of them has a route. Giving `--spacing` prevents that.

The proofs start from the options as they were parsed and the site as it was loaded. They end at the routes that are handed to the report and the map.

**Checked on every route.** Whatever the search proposes goes through a check. It's proved that only routes that passed are handed on, that the check uses your options, and that passing means:
- The strip is on the grid, and no point of a home, a wetland or ground with no data is nearer than half the width to any point of the centre line.
- The route joins the two ends, and its bends are at least `--min-span` apart.
- Two legs that share no bend have no point in common, and every point of one is at least the width from every point of the other, or `--min-span` if that's less.
- No bend is over `--max-bend`. The proof goes as far as the sine and cosine that are given to the standard arctangent. That this returns the true angle is only tested.
- No two routes are the same line, and each is measured to have `--difference` percent of its length at least `--separation` from each other one. That measuring is only tested, to a twentieth of a percentage point. Of the default separation, it's only proved that it's at least two widths.

**Proved** of those routes:
- A route lists just the parcels that its strip covers some of, each once, with at least a square metre.
- It lists just the owners of those parcels, each once, and its cost has each one's fee once.
- Its length is the sum of its legs, in floating point and rounded to a metre. Its number of bends is the number of points between its ends, and its cost is the sum of its four parts.
- No route is worse than another on all of cost, length, bends and owners.
- There are from one to `--routes` of them.

If the strip along the straight line between the ends is clear, it's proved that the planner never answers that there's no route.

It's also proved that choosing among the routes that were found holds none back. They're listed cheapest first, starting with the cheapest of all. If there are fewer than `--routes`, every other one is too like an offered route or is beaten by one.

**Only tested:**
- Parsing the options, most of their defaults, reading the files, placing their cells and matching owners' names.
- The size of each area, and so that no ground is missed or counted twice. Areas are worked out directly along a leg, and in thin slices around its ends. In tests, each parcel's area and the ground's cost are within 0.2% of a separate calculation, apart from rounding, and areas along a leg are within a millionth.
- The costs of the line and its bends, and that the line really turns at each bend.
- That a line is only refused as a loop if it really comes too near itself.
- That the search finds a good route when there is one, also where a loop would be cheaper, and that "no route exists" is true.
- All that's printed or drawn, including the angles.
