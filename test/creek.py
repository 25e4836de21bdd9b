#!/usr/bin/env python3
# Rounds a line that follows a winding creek out along one bank and back along the other, since the
# creek's owner is dear. How a bend is rounded on the way out limits one on the way back.
import csv
import os
import subprocess

ROWS = 20


def write_creek(waves):
    columns = 24 * waves + 16

    def middle(x):
        return 6 + round(8 * abs(x % 24 / 12 - 1))

    def cells_from_creek(x, y):
        low, high = sorted((middle(x), middle(x + 1)))
        return max(low - y, y - high, 0) if x < columns - 12 else 1

    layers = {"ground": lambda off: 500 if off > 4 else 1, "parcels": lambda off: 1 if off else 2}
    os.makedirs("creek", exist_ok=True)
    for name in "ground", "parcels", "homes", "wetlands", "roads":
        value = layers.get(name, lambda off: 0)
        with open(f"creek/{name}.asc", "w") as out:
            out.write(f"ncols {columns}\nnrows {ROWS}\nxllcorner 1.3\nyllcorner 2.7\ncellsize 10\n")
            for y in reversed(range(ROWS)):
                print(*(value(cells_from_creek(x, y)) for x in range(columns)), file=out)
    with open("creek/parcels.csv", "w") as out:
        out.write("parcel,owner\n1,Farm\n2,Holdout\n")
    with open("creek/owners.csv", "w") as out:
        out.write("owner,negotiation_cost\nFarm,0\nHoldout,100000000\n")


def run(options):
    command = [os.environ["PROGRAM"], "creek", "--width", "10", *options.split()]
    return subprocess.run(command, capture_output=True, text=True, check=True, timeout=60)


def check_rounding(step, more=""):
    """Checks that the routes are sound, and returns their bends and the unrounded ones."""
    done = run(f"--from 11.3,107.7 --to 11.3,172.7 --round {step} --save routes.csv {more}")
    run("--lines routes.csv")
    with open("routes.csv") as saved:
        points = [(float(row["easting"]), float(row["northing"])) for row in csv.DictReader(saved)]
    bends = [(x, y) for x, y in points if x != 11.3]
    unrounded = [(x, y) for x, y in bends if x % step != 0 or y % step != 0]
    assert len(unrounded) == done.stderr.count("\n")
    return bends, unrounded


write_creek(5)
assert check_rounding(40) == check_rounding(40)
write_creek(12)
check_rounding(40)
check_rounding(50)

# With one place to fill, it goes to the longest route, and nearly all of that can be rounded.
bends, unrounded = check_rounding(40, "--routes 1")
assert len(bends) >= 45 and len(unrounded) <= 3
