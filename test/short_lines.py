#!/usr/bin/env python3
# Plans short lines in the valley, where it's the corner of a site of about 2,000 by 2,000 cells.
# Far-off ground mustn't make them much dearer than they are on the valley alone.
import os
import re
import shutil
import subprocess

VALLEY = os.path.join(os.path.dirname(__file__), "..", "examples", "valley")
LAYERS = "ground", "parcels", "homes", "wetlands", "roads"


def read_layer(name):
    """The valley's header, apart from its size, and its rows from the north."""
    with open(f"{VALLEY}/{name}.asc") as layer:
        lines = layer.read().splitlines()
    return lines[2:6], [row.split() for row in lines[6:]]


def write_site(folder, enlarge):
    os.makedirs(folder, exist_ok=True)
    for table in "parcels.csv", "owners.csv":
        shutil.copyfile(f"{VALLEY}/{table}", f"{folder}/{table}")
    for name in LAYERS:
        header, rows = read_layer(name)
        rows = enlarge(rows)
        with open(f"{folder}/{name}.asc", "w") as out:
            print(f"ncols {len(rows[0])}", f"nrows {len(rows)}", *header, sep="\n", file=out)
            out.writelines(" ".join(row) + "\n" for row in rows)


def padded(rows):
    no_data = ["-9999"] * 2000
    return [no_data] * (2000 - len(rows)) + [row + no_data[len(row) :] for row in rows]


def repeated(rows):
    return [row * 28 for row in rows] * 45


def cheapest(site, start, end, more):
    options = f"--from {start} --to {end} --width 30 {more}".split()
    report = subprocess.check_output([os.environ["PROGRAM"], site, *options], text=True)
    return int(re.search(r"^1 +([\d,]+) +[\d,]+ ", report, re.MULTILINE)[1].replace(",", ""))


def check(start, end, more=""):
    alone = cheapest(VALLEY, start, end, more)
    for site in "padded", "repeated":
        cost = cheapest(site, start, end, more)
        assert cost <= 1.1 * alone, f"{site}, from {start} to {end}: {cost:,}, against {alone:,}"


write_site("padded", padded)
write_site("repeated", repeated)
check("500300,4100700", "500200,4100200")
