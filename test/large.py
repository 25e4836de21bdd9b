#!/usr/bin/env python3
# Plans across a generated site, 1,000 cells square unless an argument says otherwise, and checks
# the printed routes against the site with arithmetic of its own, with and without --round. Then it
# checks lines on that site.
import collections
import math
import os
import random
import re
import subprocess
import sys
import xml.etree.ElementTree

SIDE = int(sys.argv[1]) if len(sys.argv) > 1 else 1000
CELL, WIDTH, MAX_BEND, PARCEL_SIDE = 10, 45, 40, 40
PER_ROW = SIDE // PARCEL_SIDE + 2
rng = random.Random(1)


def parcel_at(column, row):
    band = row // PARCEL_SIDE
    return band * PER_ROW + (column + band * 17 % PARCEL_SIDE) // PARCEL_SIDE


def ground_at(column, row):
    return int(8 + 6 * math.sin(column / 70) * math.cos(row / 90))


def is_road(column, row):
    return column % 300 < 2 or row % 350 < 2


def scatter(count, largest):
    cells = set()
    for _ in range(count):
        x, y, r = rng.randrange(80, SIDE - 80), rng.randrange(SIDE), rng.randint(1, largest)
        reach = range(-r, r + 1)
        cells.update((x + i, y + j) for i in reach for j in reach if i * i + j * j <= r * r)
    return cells


def write_grid(name, value):
    with open(f"site/{name}.asc", "w") as out:
        out.write(f"ncols {SIDE}\nnrows {SIDE}\nxllcorner 0\nyllcorner 0\ncellsize {CELL}\n")
        for row in reversed(range(SIDE)):
            out.write(" ".join(str(int(value(column, row))) for column in range(SIDE)) + "\n")


homes, wetlands = scatter(SIDE * SIDE // 2500, 2), scatter(SIDE * SIDE // 25000, 40)
fees = [rng.randrange(10_000, 150_000) for _ in range(PER_ROW * PER_ROW // 3)]
owner_of = [rng.randrange(len(fees)) for _ in range(PER_ROW * PER_ROW)]
os.makedirs("site", exist_ok=True)
write_grid("ground", ground_at)
write_grid("parcels", parcel_at)
write_grid("homes", lambda x, y: (x, y) in homes)
write_grid("wetlands", lambda x, y: (x, y) in wetlands)
write_grid("roads", is_road)
with open("site/owners.csv", "w") as out:
    out.write("owner,negotiation_cost\n" + "".join(f"o{n},{fee}\n" for n, fee in enumerate(fees)))
with open("site/parcels.csv", "w") as out:
    out.write("parcel,owner\n" + "".join(f"{n},o{owner}\n" for n, owner in enumerate(owner_of)))


def numbers(pattern, text):
    found = re.findall(pattern, text, re.MULTILINE)
    return [tuple(float(n.replace(",", "")) for n in row) for row in found]


def cells_under(points):
    """The cells within half the width of the line, which is tried every metre."""
    cells = set()
    for a, b in zip(points, points[1:]):
        steps = int(math.dist(a, b)) + 1
        for step in range(steps + 1):
            x, y = (p + (q - p) * step / steps for p, q in zip(a, b))
            for column in range(int(x // CELL) - 3, int(x // CELL) + 4):
                for row in range(int(y // CELL) - 3, int(y // CELL) + 4):
                    east = max(column * CELL - x, 0, x - (column + 1) * CELL)
                    north = max(row * CELL - y, 0, y - (row + 1) * CELL)
                    if math.hypot(east, north) < WIDTH / 2 - 1e-6:
                        cells.add((column, row))
    return cells


def distance_to(leg, x, y):
    (ax, ay), (bx, by) = leg
    along = ((x - ax) * (bx - ax) + (y - ay) * (by - ay)) / math.dist(*leg) ** 2
    along = min(max(along, 0), 1)
    return math.hypot(ax + along * (bx - ax) - x, ay + along * (by - ay) - y)


def gap_between(leg, other):
    """The least distance between two legs. Unless they cross, it's at an end of one of them."""

    def straddles(ends, a, b):
        sides = [(b[0] - a[0]) * (y - a[1]) - (b[1] - a[1]) * (x - a[0]) for x, y in ends]
        return sides[0] * sides[1] < 0

    if straddles(leg, *other) and straddles(other, *leg):
        return 0
    return min(distance_to(a, *end) for a, b in ((leg, other), (other, leg)) for end in b)


def area_under(legs, west, south, side):
    """The strip's area in a square, which is quartered wherever the strip's edge may cross it."""
    half = side / 2
    distances = [distance_to(leg, west + half, south + half) for leg in legs]
    depth = WIDTH / 2 - min(distances)
    if abs(depth) > 0.71 * side or side < 1:
        return min(max(0.5 + depth / side, 0), 1) * side * side
    near = [leg for leg, distance in zip(legs, distances) if distance < WIDTH / 2 + side]
    return sum(area_under(near, west + i, south + j, half) for i in (0, half) for j in (0, half))


def stations(points):
    """Points about every 10 m along the line, each with the length that it stands for."""
    for a, b in zip(points, points[1:]):
        steps = int(math.dist(a, b) / 10) + 1
        for step in range(steps):
            yield [p + (q - p) * (step + 0.5) / steps for p, q in zip(a, b)], math.dist(a, b) / steps


def share_apart(line, other, separation):
    others = [point for point, _ in stations(other)]
    weighed = [(all(math.dist(p, q) >= separation for q in others), n) for p, n in stations(line)]
    return sum(n for is_apart, n in weighed if is_apart) / sum(n for _, n in weighed)


def check_lines(file):
    options = f"site --width {WIDTH} --max-bend {MAX_BEND} --lines {file} --map lines.svg"
    done = subprocess.run([os.environ["PROGRAM"], *options.split()], stdout=subprocess.PIPE, text=True)
    xml.etree.ElementTree.parse("lines.svg")
    return done.returncode, *re.split(r"^Line \w+$", done.stdout, flags=re.MULTILINE)


def check_routes(more):
    """Plans with `more` options, checks all that's printed and saved, and returns the points."""
    options = (
        f"site --from 200,{SIDE * 3} --to {SIDE * CELL - 200},{SIDE * 7} "
        f"--width {WIDTH} --max-bend {MAX_BEND} --map map.svg --save routes.csv {more}"
    )
    report = subprocess.check_output([os.environ["PROGRAM"], *options.split()], text=True)
    xml.etree.ElementTree.parse("map.svg")

    lines = []
    summary, *sections = re.split(r"^Route \d+$", report, flags=re.MULTILINE)
    print(summary)
    measures = numbers(r"^\d+ +([\d,]+) +([\d,]+) +(\d+) +(\d+)", summary)
    assert len(measures) == len(sections) >= 3
    for (cost, length, bends, owner_count), section in zip(measures, sections):
        points = numbers(r"^(?:start|end|bend \d+) +([\d.]+) +([\d.]+)", section)
        lines.append(points)
        legs = list(zip(points, points[1:]))
        assert bends == len(points) - 2
        metres = sum(math.dist(a, b) for a, b in legs)
        assert abs(length - metres) <= 0.501
        assert all(math.dist(a, b) >= WIDTH - 1e-9 for a, b in legs[1:-1])
        gaps = [gap_between(a, b) for i, a in enumerate(legs) for b in legs[i + 2 :]]
        assert all(gap >= WIDTH - 1e-9 for gap in gaps)
        bearings = [math.degrees(math.atan2(b[1] - a[1], b[0] - a[0])) for a, b in legs]
        angles = [abs((b - a + 180) % 360 - 180) for a, b in zip(bearings, bearings[1:])]
        assert all(angle <= MAX_BEND + 1e-9 for angle in angles)
        printed = numbers(r"^bend (\d+) +[\d.]+ +[\d.]+ +([\d.]+)$", section)
        assert [number for number, _ in printed] == list(range(1, len(angles) + 1))
        assert all(abs(turn - angle) <= 0.0501 for (_, turn), angle in zip(printed, angles))

        cells = cells_under(points)
        assert not cells & (homes | wetlands)
        assert all(0 <= column < SIDE and 0 <= row < SIDE for column, row in cells)
        takings = numbers(r"^(\d+) +o(\d+) +([\d,]+)$", section)
        assert all(owner == owner_of[int(parcel)] for parcel, owner, _ in takings)
        areas = {parcel: area for parcel, _, area in takings}
        assert len(areas) == len(takings)
        assert {parcel_at(*cell) for cell in cells} <= areas.keys()
        assert abs(sum(areas.values()) / (length * WIDTH + math.pi * WIDTH**2 / 4) - 1) < 0.001

        modelled, ground_cost = collections.Counter(), 0
        for column, row in cells:
            area = area_under(legs, column * CELL, row * CELL, CELL)
            modelled[parcel_at(column, row)] += area
            ground_cost += area * ground_at(column, row) * (0.5 if is_road(column, row) else 1)
        assert all(abs(area - modelled[parcel]) <= 1 + 0.001 * area for parcel, area in areas.items())

        owners = {owner_of[int(parcel)] for parcel in areas}
        paid = numbers(r"^Negotiating with o(\d+) +([\d,]+)$", section)
        assert sorted(paid) == sorted((owner, fees[owner]) for owner in owners)
        assert owner_count == len(owners)
        [works] = numbers(r"^Ground +([\d,]+)\nLine +([\d,]+)\nBends +([\d,]+)$", section)
        assert abs(works[0] / ground_cost - 1) < 0.001
        assert abs(works[1] - 500 * metres) <= 0.501
        assert abs(works[2] - sum(20_000 + 1000 * angle for angle in angles)) <= 0.501
        assert cost == sum(works) + sum(fees[owner] for owner in owners)

    for a in measures:
        for b in measures:
            assert a == b or any(p < q for p, q in zip(a, b))

    # The default is 30%, and these stations can be out by a fraction of a percent.
    for line in lines:
        for other in lines:
            assert line is other or share_apart(line, other, math.dist(line[0], line[-1]) / 20) > 0.295

    code, summary, *read_back = check_lines("routes.csv")
    assert code == 0 and summary.count("  sound\n") == len(sections) and read_back == sections
    return lines


# The same routes are offered, in any order, with each bend on whole metres.
found, rounded = check_routes(""), check_routes("--round 1")
assert len(found) == len(rounded)
for stakes in rounded:
    assert (stakes[0], stakes[-1]) == (found[0][0], found[0][-1])
    assert all(x % 1 == 0 and y % 1 == 0 for x, y in stakes)
    assert any(
        all(abs(p - q) < 1 for pair in zip(points, stakes) for p, q in zip(*pair))
        for points in found
        if len(points) == len(stakes)
    )

# A walked track has a point every few metres, so nearly all its bends are too close together.
track = [(100 + 3 * i, SIDE * 5 + i % 2) for i in range(SIDE * 3)]
with open("track.csv", "w") as out:
    out.write("line,easting,northing\n" + "".join(f"track,{x},{y}\n" for x, y in track))
code, summary, section = check_lines("track.csv")
assert code == 4 and section.count(" m apart.") == len(track) - 3
for kind, cells in (("home", homes), ("wetland", wetlands)):
    places = numbers(rf"touches a {kind} at ([\d.]+),([\d.]+)\.$", section)
    assert {(x // CELL, y // CELL) for x, y in places} <= cells
    assert bool(places) == bool(cells & cells_under(track))
