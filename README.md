# corridor

This command proposes routes for a new power line. It's for right-of-way surveyors, who have to negotiate with every owner whose land the line touches.

You give it a site, the line's two ends and the width of the strip that the line needs. It offers a few distinct routes, which trade cost and length against the number of bends and of landowners. It can also check [lines of your own](#lines-of-your-own), and put the bends on [round coordinates](#round-coordinates) for staking.

## Finding routes
From the top of the project, build the command and run it on the example site:

    stet build -o tmp/corridor
    tmp/corridor examples/valley --from 500075,4100550 --to 501725,4100575 --width 30 --map tmp/valley.svg

The ends are given as an easting and a northing, and all lengths are in metres. The command saves maps to scale in tmp/valley.svg, and prints a report that begins with this table:

    4 corridors, 30 m wide, with no bend over 60°

    Route       Cost  Length (m)  Bends  Owners  Best for
    1      1,347,548       1,771      3       6  cost
    2      1,378,056       1,898      2       6  a compromise
    3      1,412,489       1,650      0       8  length, bends
    4      1,637,799       2,008      3       3  owners

Each route then follows in full, with a sketch, the coordinates of its bends, the area that it needs from each parcel, and its costs. Those are for the ground, the line, the bends and one negotiation with each owner.

## The site
A site is a folder of seven files, like examples/valley. The five .asc files are Esri ASCII grids in metres, and they all have the same size, corner and cell size.

| File | What it holds |
|-|-|
| ground.asc | Each cell has the cost of a square metre of strip. |
| parcels.asc | Each cell has its parcel's number. Give roads a parcel too. |
| homes.asc | A cell is a home unless it has 0 or no data. For a setback from homes, mark that ground too. |
| wetlands.asc | Wetlands are marked in the same way. |
| roads.asc | Roads are marked in the same way. |
| parcels.csv | The columns `parcel` and `owner` say who owns each parcel. |
| owners.csv | The columns `owner` and `negotiation_cost` give each owner's fee, as a whole number. |

**Forbidden ground** is homes, wetlands, cells with no data in ground.asc or parcels.asc, and everything beyond the edge of the grid. A line may cross or follow a road. The ground there is cheaper, but its owner still has to be negotiated with.

Positions are whole centimetres. A grid's corner is rounded to them, so a strip can be up to 7 mm over an unrounded edge.

## Which routes are offered
Every route keeps four rules:
- The whole width of its strip stays off forbidden ground.
- No bend is sharper than `--max-bend`.
- Its bends are at least `--min-span` apart.
- It makes no loop, so it never crosses or touches itself. Legs that share no bend stay at least the width apart, or `--min-span` if that's less.

Routes are compared by four measures: total cost, length, number of bends and number of owners. One route **beats** another if it's better on some of them and worse on none. Two routes are **distinct** if `--difference` percent of each is at least `--separation` from the other, and otherwise they're near copies.

The offered routes are all distinct, and none of them beats another. If the search finds too few such routes, you get fewer than `--routes`, which is no error.

## Options and exit codes
`--width` is required. So are `--from` and `--to`, unless you only check `--lines`. Costs are in the same currency as the site's. The default prices are only placeholders, so give your own.

| Option | Default | Meaning |
|-|-|-|
| `--max-bend` | 60 | The sharpest change of direction, in degrees |
| `--min-span` | the width | The least distance from one bend to the next |
| `--line-cost` | 500 | The cost of a metre of line |
| `--bend-cost`, `--degree-cost` | 20000, 1000 | The cost of each bend, and of each of its degrees |
| `--road-percent` | 50 | The share of its cost that's paid for ground on a road |
| `--routes` | 4 | The most routes to offer |
| `--difference` | 30 | The percentage of each route that has to be apart from each other route |
| `--separation` | two widths, or 5% of the direct distance if that's more | The distance that counts as apart |
| `--spacing` | about 20,000 points in all, and more around the ends on a large site | The gap between the points that are searched, over the whole site |
| `--round` | | The step to put the routes' bends on multiples of, from 0.01 to 1,000,000 |
| `--lines` | | A CSV file of your own lines, with the columns `line`, `easting` and `northing` |
| `--map` | | An SVG file to save the maps in, of your lines and the routes |
| `--save` | | A CSV file to save the offered routes in, as `--lines` reads them |

`--map` and `--save` may replace an existing file. But neither may overwrite a site's file, the `--lines` file or the other's file, by any name.

The command exits with 1 if it finds no route, 2 for a mistake in the input, 3 if it can't write its output, and 4 if a line of your own is faulty.

## Lines of your own
To move a bend, first save the routes:

    tmp/corridor examples/valley --from 500075,4100550 --to 501725,4100575 --width 30 --save tmp/routes.csv

Copy the heading and route 2's rows to tmp/mine.csv, give the line a name, and move its second bend from 500839.71,4100155.93 to the fence corner:

    line,easting,northing
    fence,500075.00,4100550.00
    fence,500305.52,4100254.14
    fence,500850,4100150
    fence,501725.00,4100575.00

Then check it:

    tmp/corridor examples/valley --width 30 --lines tmp/mine.csv

That prints this, followed by the line in full, just as for a route:

    1 line of your own, checked for a width of 30 m and bends up to 60°

    Line        Cost  Length (m)  Bends  Owners  Verdict
    fence  1,380,386       1,902      2       6  sound

A line is **sound** if it keeps a route's four rules. A faulty one gets a list of its faults in place of areas and costs. With that bend at 500850,4100200, the list is:

    Leg 3 touches a wetland at 501162.50,4100362.50.

Consecutive rows with one name are a line's points, and an empty line or a row of empty cells among them is skipped. The points are rounded to centimetres, and a point is dropped if it repeats the one before or the line runs straight on through it.

Add `--from` and `--to` to compare your lines with the search's routes. Each line then has to join those two ends, either way round. The search tries all that it would without your lines, and also looks for alternatives to the sound ones.

A route is only offered if it adds something to your lines. It's left out if a sound line beats it, or if it's a near copy of one and no cheaper. A faulty line doesn't count against it. So the command may offer a slightly cheaper version of your line, or say that it has no route to add, which is no error.

A sound line's verdict names the first sound line that beats it and joins the same two ends, either way round. If there's none, it names the first route that beats it.

## Round coordinates
To put the bends on whole metres, add `--round 1`:

    tmp/corridor examples/valley --from 500075,4100550 --to 501725,4100575 --width 30 --round 1

All that's printed, drawn or saved is then of the rounded routes:

    Route       Cost  Length (m)  Bends  Owners  Best for
    1      1,347,886       1,771      3       6  cost
    2      1,378,224       1,898      2       6  a compromise
    3      1,412,489       1,650      0       8  length, bends
    4      1,638,317       2,009      3       3  owners

These are route 1's points:

    Point     Easting    Northing  Turn (°)
    start   500075.00  4100550.00
    bend 1  500219.00  4100435.00      31.0
    bend 2  500718.00  4100368.00       5.2
    bend 3  501103.00  4100280.00      38.2
    end     501725.00  4100575.00

Each easting and northing goes to the nearest multiple of the step, or to the even one if it's halfway. A bend is dropped if it then repeats a point next to it, or the line runs straight on through it. The two ends and your own lines are never rounded.

Some coordinates go the other way if the nearest points would break one of the four rules, or bring in an owner whom the route didn't need. That's why bend 1, which was found at 500219.55,4100434.85, went west. Of the choices that keep the rules, those that bring in the fewest new owners come first, and of those, the one that moves the bends least in all is used. Each new owner counts once, whatever their parcels or fee.

If no choice keeps the rules, as in a lane that's no wider than the strip, as few bends as possible **stay unrounded**. The route is still offered, and the exit code is the same, but each such bend gets a warning on standard error. A smaller step may help.

The rounded routes are compared again, so their order may change. One that's now beaten, or too like another, is left out. If there are then fewer than `--routes`, the other routes that were found are rounded too. They fill the free places, and while one is still free, a route gives way to a distinct one that beats it.

## Limits
### The search
The search tries a lattice of bends under many different weights, and then moves the bends freely. It finds good routes, but **not always the best**.
- It can miss a route through a very tight gap, down a narrow lane with a long `--min-span`, or with a limit on bends under about 7°.
- It can miss an alternative that's far dearer, or only just `--separation` away.
- Where the cheapest line would be a loop, it searches again from each end for lines that keep clear of themselves. It can miss one that needs the same ground as a cheaper loop whichever end it starts from, as may happen with two such corners on one line.

So it says "no route exists" only when forbidden ground cuts the ends off, and otherwise "no route was found".

### Large sites
On a site of more than 45,000 cells, the lattice over the whole site is coarse. On 50 by 50 km, its points are about 360 m apart. So the ground around the ends is also searched on finer lattices, which are finest at the ends themselves. That keeps far-off ground from spoiling a short line.

But the further a place is from the ends, the coarser its lattice, and a line that's over about a tenth of the site's side gets only the coarse one. There the search can still miss a way that's narrow beside the lattice, or winds between close obstacles, and offer a long detour with no warning.

Give `--spacing` if a long line, or one that has to swing far out, must thread such ground, or if the routes look needlessly long. Try a cell or two, or the strip's width. That spacing then covers the whole site, and nothing else is searched, so cut a very large site down to the ground that matters first.

### Rounding
A route of up to six bends always gets the best rounding. A longer one does too, unless there are too many choices to weigh in about a tenth of a second, as where it doubles back beside itself and the step is several widths. It's then rounded a stretch at a time. That keeps the rules and is the same on every run, but it may leave more bends unrounded than the best would, bring in more owners, or move the bends further.

### Time and memory
On four cores, the example takes 3 seconds. A line across a grid of 2,000 by 2,000 cells takes about 10 seconds and 200 MB, and a short line on that grid takes a second or two.
- Halving `--spacing` takes about four times the time and memory.
- A site where loops come up takes several times as long.
- With sound lines of your own, the search takes about twice as long.
- `--round` adds little on that large grid, and a few seconds for routes of hundreds of bends.
- If the search finds no route at first, it tries finer lattices, which can take 700 MB. With a limit on bends of 5°, they can take minutes and 2.5 GB, or 4.5 GB if one of them has a route. Giving `--spacing` prevents that.

## What is proved and what is only tested
The proofs start from the options, the site and your lines as they were read. They end at the lines and routes that are handed to the report, the map and `--save`. They don't say that the program finishes, or in what time or memory. `stet prove --thorough` checks the proofs, and `stet test --thorough --scripts` runs the tests.

### Proved
The search itself isn't proved. Instead, **the four rules are checked on every route** that it proposes, and again once a route is rounded. It's proved that only routes that passed are handed on, that the check uses your options, and that all of the following holds, with or without `--round`.

- **Ground.** A route's strip is on the grid. No point of a home, a wetland or ground with no data is nearer than half the width to any point of its centre line.
- **Bends.** A route joins the two ends, its bends are at least `--min-span` apart, and none is over `--max-bend`. The proof of an angle goes as far as the sine and cosine that are given to the standard arctangent.
- **Loops.** Two legs that share no bend have no point in common. Every point of one is at least the width from every point of the other, or `--min-span` if that's less.
- **Parcels and owners.** A route lists just the parcels that its strip covers some of, each once, with at least a square metre. It lists just the owners of those parcels, each once, and its cost has each one's fee once.
- **Measures.** A route's length is the sum of its legs, in floating point and rounded to a metre. Its number of bends is the number of points between its ends, and its cost is the sum of its four parts.
- **The choice.** No offered route beats another. No two are the same line, and each is measured to be distinct from the others. The default separation is at least two widths.
- **How many.** There are at most `--routes` routes, and at least one unless you gave lines. If the strip along the straight line between the ends is clear, the planner never answers that there's no route, and it has one to offer unless you gave a sound line.
- **Your lines.** Each is handed on, in order. It's sound just when it passes the routes' check, under your options. A sound line has all that's proved above of a route's parcels, owners and measures, and a faulty line has at least one fault.
- **Verdicts.** A verdict names the first sound line with the same two ends that beats the line, or else the first route that does. It's "sound" just when there's neither.
- **Routes beside your lines.** No route is beaten by a sound line of yours. If it's measured to be a near copy of one, it's cheaper.
- **Saved routes.** No route has a point that reading it back would drop, and its points make a sound line under the same options.

Three more things are proved of one step alone, and it's only tested that the report gets what that step returns. First, without `--round`, the routes are listed cheapest first, starting with the cheapest of all that were found and add something to your lines. Second, if there are fewer routes than `--routes`, then every route that the search found, once it's rounded if you asked for that, is too like an offered route, is beaten by one, or adds nothing to your lines. Third, each point of a rounded route either stays where one was found, or goes to multiples of the step, less than a step from it in easting and in northing. Leaving every bend unrounded would meet that too.

### Only tested
- **Input.** Tests cover parsing the options, most of their defaults, reading the files, placing their cells and matching names.
- **The search.** It's tested that the search finds a good route when there is one, also where a loop would be cheaper, and that "no route exists" is true. With the valley in the corner of a grid of 2,000 by 2,000 cells, the cheapest route is tested to cost at most a tenth more than on the valley alone.
- **Bends and loops.** It's tested that the arctangent returns the true angle, that a route really turns at each bend, and that a route or a line is only refused as a loop if it really comes too near itself.
- **Areas.** The size of each area is tested, and so that no ground is missed or counted twice. Areas are worked out directly along a leg, and in thin slices around its ends. In tests, areas along a leg are within a millionth of a separate calculation, and each parcel's area is within 0.2%, apart from rounding.
- **Costs.** The costs of the line and its bends are tested, and the ground's cost is tested to the same 0.2%.
- **Distinct routes.** Measuring how much of one route is apart from another is tested, to a twentieth of a percentage point. So is the default separation, beyond its two widths.
- **Your lines.** Tests cover rounding their points to centimetres, that dropping some leaves the same line, and checking their ends. They also cover which faults are listed, in what order and at what places.
- **Rounding.** On routes of up to six bends, `--round` is compared with trying every choice, to test that it rounds each bend that it can, brings in the fewest new owners and picks the nearest multiples. On long routes that double back, it's tested that rounding finishes, and that no unrounded bend could be rounded by itself. Which route fills the place of one that rounding rules out is tested too.
- **Output.** Tests cover all that's printed or drawn, including the angles, and the exit code. They also check that a saved route reads back as the same points, with the same areas and costs, and that no output overwrites another file that you named.
