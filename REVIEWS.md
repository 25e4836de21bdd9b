# Reviews

## 2027-01-09, at dd011b0
Two bugs, both with `--round`. None was found without it.

### Bug 1: `--round` can take minutes and all the memory, on a tiny site
**Input.** A line has to follow a winding creek out along one bank and back along the other, since the creek's owner is dear. Save this as creek.py, and run `python3 creek.py 5`. It writes a site of 136 by 20 cells.

```python
import os, sys
waves = int(sys.argv[1]); columns, rows = 24 * waves + 16, 20
def middle(x): return 6 + round(8 * abs(x % 24 / 12 - 1))
def off(x, y):  # how many cells (x, y) is from the creek
    low, high = sorted((middle(x), middle(x + 1)))
    return max(low - y, y - high, 0) if x < columns - 12 else 1
layers = {"ground": lambda d: 500 if d > 4 else 1, "parcels": lambda d: 1 if d else 2}
os.makedirs("creek", exist_ok=True)
for name in "ground", "parcels", "homes", "wetlands", "roads":
    with open(f"creek/{name}.asc", "w") as f:
        print(f"ncols {columns}\nnrows {rows}\nxllcorner 1.3\nyllcorner 2.7\ncellsize 10", file=f)
        for y in reversed(range(rows)):
            print(*(layers.get(name, lambda d: 0)(off(x, y)) for x in range(columns)), file=f)
open("creek/parcels.csv", "w").write("parcel,owner\n1,Farm\n2,Holdout\n")
open("creek/owners.csv", "w").write("owner,negotiation_cost\nFarm,0\nHoldout,100000000\n")
```

    tmp/main creek --from 11.3,107.7 --to 11.3,172.7 --width 10 --round 40

**Right answer.** Rounded routes, in a few seconds. Without `--round` this takes 1.7 s and 76 MB, and gives routes of 23 and 6 bends. README.md says that `--round` adds a tenth, or a half, and gives no limit on the step.

**What it did.** It printed nothing, and had 12 GB after 41 s, when I stopped it. **Watch its memory if you try this.** A little more creek makes it far worse:

| creek.py | Bends | `--round 30` | `--round 40` | `--round 50` |
|-|-|-|-|-|
| 4 | 19 | 1.3 s | 9 s, 2 GB | 1.7 s |
| 5 | 23 | 1.7 s | stopped at 12 GB | 2.9 s, 0.2 GB |
| 6 | 27 | 2.0 s | stopped at 12 GB | 71 s, 8.5 GB |

I only saw it where the line doubles back beside itself, with a step of four or five widths.

### Bug 2: with `--round`, a better route is held back, and the report says that there's none
**Input.**

    tmp/main examples/valley --from 500200,4101050 --to 501450,4100425 --width 20 --spacing 50 --round 50

**What it did.** It offered three routes of the four that were wanted:

    1      1,273,615       1,398      1       8  cost, length, bends
    2      1,302,997       1,587      2       6  a compromise
    3      1,654,483       2,015      5       5  owners

    Every other route that was found is too like one of these, or is beaten by one.

**Right answer.** That sentence is false. The same run had found and rounded a route of 1,361,164, 1,874 m, 4 bends and 5 owners. It's distinct from all three, none of them beats it, and it beats route 3, by 293,319. A scratch build that prints the routes that were left over showed it, with three more that are distinct and unbeaten. The committed program offers it with `--routes 6`, as route 3.

NOTES.md says that fewer routes are offered "if no more are distinct and unbeaten". So this route should be offered, in place of route 3. If the owner wants the other rule in NOTES.md to win, that a spare never displaces a kept route, then the report mustn't say that nothing else was found.

It's rare. A sweep of random ends on the valley met it once, and it came up on at least 2 of 300 small generated sites, one of them with `--round 1` and `--difference 0`.

### For the owner to decide
These follow NOTES.md, but could hurt. VALLEY stands for `examples/valley --from 500075,4100550 --to 501725,4100575 --width 30`.
1. **Should a bend be rounded at the price of a negotiation?** Leaving the fewest bends unrounded outranks sparing an owner, even if the route can't be wholly rounded anyway. With `VALLEY --spacing 50 --round 10`, the cheapest route takes 67 m² from Highfield Estate, whose fee is 90,000. It goes from 1,347,325 to 1,433,982, and still has an unrounded bend.
2. **Should some of the new owners be avoided, if not all can be?** This is open in NOTES.md. With `examples/valley --from 500425,4100300 --to 501175,4100700 --width 30 --spacing 50 --routes 1 --round 50`, 4 owners become 6, though the bend at 501000,4100700 needs 5. On a site of 2,000 by 2,000 cells, `--round 25` gave a cheapest route with 85 owners, where there were 76 without it.
3. **Should the report say what rounding cost?** Nothing tells the user that a route gained an owner, or was replaced. `VALLEY --routes 1 --round 100` offers 1,470,140, 1,871 m and 3 bends as best for "cost, length, bends, owners". The straight line needs no rounding, and is 1,412,489, 1,650 m and no bends.
4. **Should an unrounded bend show in the report?** Its only warning is on standard error, and the exit code is 0. So a report or a `--save` file that's passed on for staking carries no warning. `VALLEY --round 500` has five such bends.

The search's limits and the rounding of a grid's corner aren't listed again, since the owner has settled them.

### What else was tried, and was right
- 540 rounded runs on 300 generated sites, with odd and negative corners and steps from 0.07 to 100 m. A separate checker in exact arithmetic agreed on ground, bends, spans, loops and owners for all 792 routes. Angles and costs agreed too, and areas to 1%. Every saved file read back with the same figures.
- Rounding against trying every choice, on routes of up to six bends. Each time, the best choice was offered, or was beaten by an offered route, or was a near copy of one.
- Winding lanes between wetlands, with up to 66 bends. A site 1,000 km across at the highest prices, and one of 2,000 by 2,000 cells, which took 16 s with `--round 25`.
- Outputs aimed at inputs or each other, through hard, symbolic and dangling links. A full disk, a missing folder, and `--lines` from a pipe.
- A grid that's cut short or doubled is refused. An owners.csv that's cut inside its last fee is read as the smaller fee, which no program could tell.
- Names with commas, markup and control characters, a byte-order mark, CRLF, half centimetres, a line that returns to its start, and the ends of the ranges of `--round`, `--routes`, `--difference`, `--max-bend` and the prices.

## 2027-01-09, second review, at 2cf50b6
This one left `--round` alone, and looked at the search and the input. It found two more bugs. The code hasn't changed since the first review, so bugs 1 and 2 are still open.

### Bug 3: on a large site, a short line gets only huge detours, with no warning
**Input.** Save this as pad.py, and run it. It writes the valley in the corner of a grid of 2,000 by 2,000 cells, with no data in the rest, so the usable ground is just the same.

```python
import shutil
shutil.copytree("examples/valley", "padded", dirs_exist_ok=True)
for name in "ground", "parcels", "homes", "wetlands", "roads":
    lines = open(f"examples/valley/{name}.asc").read().splitlines()
    with open(f"padded/{name}.asc", "w") as f:
        print("ncols 2000\nnrows 2000", *lines[2:6], sep="\n", file=f)
        for row in [""] * 1956 + lines[6:]:
            print(row, "-9999 " * (2000 - len(row.split())), file=f)
```

    tmp/main padded --from 500300,4100700 --to 500200,4100200 --width 30

**Right answer.** About 454,000, 510 m, 1 bend and 3 owners, as on examples/valley itself. NOTES.md lets the search miss a route "within the limits that README.md gives", and this is none of the cases listed there. The gap isn't tight: on the valley, even a strip of 120 m gets through with one bend, in 519 m. README.md does say "not always the best", but it also says "good routes", and six times the length isn't one.

**What it did.** It offered two routes, and exited with 0. The cheaper is **2,603,291, 3,031 m, 5 bends and 8 owners**, for ends that are 510 m apart. Nothing hints that the search was too coarse. With `--spacing 25` it finds the right route, in the same 1.3 s.

It's common. For 11 of 80 random pairs of ends, the cheapest route cost over a quarter more than on the valley, and for 6 of them over three times as much. It doesn't need ground with no data: with the valley repeated to fill 2,016 by 1,980 cells, those ends get 2,641,546. A line of 600 m through scattered homes, in the middle of an open site of 20 by 20 km, cost over a quarter more than on a site cut down to those homes in 14 of 40 tries.

### Bug 4 (minor): a spreadsheet's blank row makes a `--lines` file unreadable
**Input.** A spreadsheet saves a blank row as `,,`. Put this in mine.csv, and run `tmp/main examples/valley --width 30 --lines mine.csv`.

    line,easting,northing
    a,500075,4100550
    a,501725,4100575
    ,,
    b,500075,4100550
    b,500305.52,4100254.14
    b,500850,4100150
    b,501725,4100575

**Right answer.** Two sound lines, as with an empty line there. The ticket for `--lines` (4a24425) says that the file is "read as the site's tables are", and owners.csv and parcels.csv both skip a row of bare commas.

**What it did.** It exited with 2, and said "mine.csv: a line has no name", with no row number. Such a row at the end of the file does the same.

### For the owner to decide
5. **Should a long owner's name be wrapped on the map?** The list under each `--map` panel has columns 320 pixels apart, with the area last. "101 State Department of Natural Resources and Conservation: 893 m²" needs about 400, so the next entry would be printed over its area. That's from the SVG's coordinates, since nothing here could draw it.

### What else was tried, and was right
- Known answers: 200 sites built around a sound line, with wetland, dear owners or dear ground beside it, and limits on bends from 10° to 90°. The cheapest route never cost over 10% more than that line. It also followed a road of 60 m across sites of up to 20 km.
- 300 road junctions among dear farms, where loops tempt. It always found a route. The cheapest never cost over 15% more than a route that was found with even ground and one owner, and then priced for real.
- About 5,000 small generated sites, with cells from 1 cm to 20 km, grids of one row or column, and prices, spans and angles at their limits. Nothing panicked, and the slowest took 20 s. Each saved file read back as sound with the same four measures, and each map was well-formed XML.
- Time: a line of 100 km with 421 owners took 11 s, a strip of 60 m on 2,000 by 2,000 cells of 1 m took 16 s, and the valley with `--routes 1000000 --difference 0` took 10 s.
- Grids with tabs, centre headers, parcel numbers as floats and other marks for no data. Fees with thousands marks, repeated columns, and Latin-1 are refused. The exception is an unquoted `20,000` that fills a spare column, which is a valid row with a fee of 20.
- `--save` to standard output, and piped into `--lines`. A `--map` that's a link to itself exits with 2, where `--save` gives 3.
