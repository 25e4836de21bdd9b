#!/usr/bin/env python3
# Plans short lines in the valley, where it's the corner of a site of about 2,000 by 2,000 cells.
# Far-off ground mustn't make them much dearer than they are on the valley alone.
import math
import os
import random
import re
import shutil
import subprocess

VALLEY = os.path.join(os.path.dirname(__file__), "..", "examples", "valley")
LAYERS = "ground", "parcels", "homes", "wetlands", "roads"


def read_layer(name):
    """The valley's header, apart from its size, and its rows from the north."""
    with open(f"{VALLEY}/{name}.asc") as layer:
        lines = layer.read().splitlines()
    return lines[2:6], [row.split() for row in lines[6:]]


def write_site(folder, enlarge):
    os.makedirs(folder, exist_ok=True)
    for table in "parcels.csv", "owners.csv":
        shutil.copyfile(f"{VALLEY}/{table}", f"{folder}/{table}")
    for name in LAYERS:
        header, rows = read_layer(name)
        rows = enlarge(rows)
        with open(f"{folder}/{name}.asc", "w") as out:
            print(f"ncols {len(rows[0])}", f"nrows {len(rows)}", *header, sep="\n", file=out)
            out.writelines(" ".join(row) + "\n" for row in rows)


def padded(rows):
    no_data = ["-9999"] * 2000
    return [no_data] * (2000 - len(rows)) + [row + no_data[len(row) :] for row in rows]


def repeated(rows):
    return [row * 28 for row in rows] * 45


def cheapest(site, start, end, more):
    options = f"--from {start} --to {end} --width 30 {more}".split()
    report = subprocess.check_output([os.environ["PROGRAM"], site, *options], text=True)
    return int(re.search(r"^1 +([\d,]+) +[\d,]+ ", report, re.MULTILINE)[1].replace(",", ""))


def check(start, end, more=""):
    alone = cheapest(VALLEY, start, end, more)
    for site in "padded", "repeated":
        cost = cheapest(site, start, end, more)
        assert cost <= 1.1 * alone, f"{site}, from {start} to {end}: {cost:,}, against {alone:,}"


def forbidden_cells():
    """The south-west corner of each home and wetland, in metres from the valley's."""
    for name in "homes", "wetlands":
        for y, row in enumerate(reversed(read_layer(name)[1])):
            yield from ((25 * x, 25 * y) for x, value in enumerate(row) if float(value) > 0)


def random_end(rng, obstacles, most_room):
    """A place with room for the strip, that's at most `most_room` from forbidden ground."""
    while True:
        x, y = rng.randint(15, 1785), rng.randint(15, 1085)
        gaps = [(max(w - x, 0, x - w - 25), max(s - y, 0, y - s - 25)) for w, s in obstacles]
        if 15 <= min(math.hypot(*gap) for gap in gaps) <= most_room:
            return f"{500000 + x},{4100000 + y}"


write_site("padded", padded)
write_site("repeated", repeated)
check("500300,4100700", "500200,4100200")

# Each start is hard by an obstacle, where a coarse lattice does worst, and so is every other end.
rng, obstacles = random.Random(1), list(forbidden_cells())
for most_room in [30, math.inf] * 4:
    check(random_end(rng, obstacles, 30), random_end(rng, obstacles, most_room), "--routes 1")

# These ends are hemmed in, so the line has to bend close by them.
check("500785,4100267", "500818,4100334", "--routes 1")
check("501197,4100670", "500711,4100305", "--routes 1")

# A spacing that's given is the only one that's used.
assert cheapest("padded", "500300,4100700", "500200,4100200", "--spacing 362.5") > 2_000_000


def walled(rows):
    """The valley, 10 times each way, with no data down one column but for its northern 2 km."""
    rows = [row * 10 for row in rows] * 10
    return rows[:80] + [row[:10] + ["-9999"] + row[11:] for row in rows[80:]]


# The ends are 350 m apart, and the only way round is 9 km to the north.
write_site("walled", walled)
assert cheapest("walled", "500075,4100550", "500425,4100550", "") < 12_000_000
