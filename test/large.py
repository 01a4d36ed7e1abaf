#!/usr/bin/env python3
"""Runs the built program on a station larger than any real one, and reads back what it drew."""
import math
import os
import random
import re
import subprocess
import sys
import xml.etree.ElementTree as ElementTree

floors, places = map(int, sys.argv[1:] or (8, 25))
ELEVATORS = 3
SVG = "{http://www.w3.org/2000/svg}"

rng = random.Random(1)
lines = ["station Grand <Central> & Co"]
for floor in range(floors):
    lines.append(f"floor B{floor}")
    for place in range(places):
        lines.append(f"{'inside' if floor or place > 2 else 'outside'} Hall {floor}.{place}")
        if place:
            neighbor = rng.randrange(max(0, place - 4), place)
            lines.append(f"passage Hall {floor}.{place} - Hall {floor}.{neighbor}")
    for kind in ["stairs", "stairs", "escalator"] if floor else []:
        upper, lower = rng.randrange(places), rng.randrange(places)
        lines.append(f"{kind} Hall {floor - 1}.{upper} - Hall {floor}.{lower}")
for number in range(ELEVATORS):
    stops = " - ".join(f"Hall {floor}.{rng.randrange(places)}" for floor in range(floors))
    lines.append(f"elevator Elevator {number}: {stops}")
lines.append(f"roundtrip Hall 0.0 -> Hall {floors - 1}.{places - 1}")

with open("large.station", "w") as file:
    file.write("\n".join(lines))
subprocess.run([os.environ["PROGRAM"], "large.station", "handouts"], check=True)

page = ElementTree.parse(f"handouts/hall-0-0-to-hall-{floors - 1}-{places - 1}.svg")
step_free = page.find(f"{SVG}g[@class='step_free']")
words = " ".join(text.text for text in step_free.iter(f"{SVG}text"))
assert "Take Elevator" in words and "stairs" not in words and "escalator" not in words, words

# The way back takes the same elevators in the opposite order.
back = ElementTree.parse(f"handouts/hall-{floors - 1}-{places - 1}-to-hall-0-0.svg")
words_back = " ".join(text.text for text in back.find(f"{SVG}g[@class='step_free']").iter(f"{SVG}text"))
assert re.findall(r"Take Elevator \d", words_back) == re.findall(r"Take Elevator \d", words)[::-1], words_back

# Each elevator's shaft is drawn from the same x coordinates on every floor.
bases = [
    tuple(point.split(",")[0] for point in polygon.get("points").split())
    for polygon in step_free.iterfind(f".//{SVG}polygon[@class='shaft']")
]
bases = [corners for corners in bases if len(set(corners)) == 4]
assert bases == bases[:ELEVATORS] * floors, bases


def corners_of(shape):
    return [tuple(map(int, point.split(","))) for point in shape.get("points").split()]


def distance(point, start, end):
    along, to_point = complex(*end) - complex(*start), complex(*point) - complex(*start)
    part = (to_point / along).real if along else 0
    return abs(to_point - min(max(part, 0), 1) * along)


def is_touched(tile, line):
    """Whether a line that's painted 14 wide reaches the outline of a tile."""
    for start, end in zip(line, line[1:]):
        if distance(tile[0], start, end) > 120:
            continue
        steps = max(1, math.ceil(math.dist(start, end)))
        for step in range(steps + 1):
            point = [a + (b - a) * step / steps for a, b in zip(start, end)]
            if any(distance(point, tile[at - 1], tile[at]) < 7 for at in range(4)):
                return True
    return False


# Each line runs from a place to a shaft, or halfway to another place, so it touches just one tile.
station_map = step_free.find(f"{SVG}g[@class='map']")
tiles = [corners_of(shape) for shape in station_map if shape.get("class", "").startswith("tile ")]
lines = [corners_of(shape) for shape in station_map if shape.get("class") == "kerb"]
assert len(tiles) == floors * places and len(lines) == floors * (2 * (places - 1) + ELEVATORS)
for line in lines:
    assert sum(is_touched(tile, line) for tile in tiles) == 1, line

# Each way's pages have its handout's directions, in order.
printed = subprocess.check_output([os.environ["PROGRAM"], "--paper", "a4", "large.station", "pages"], text=True)
for floor, place, on_handout in [(0, 0, words), (floors - 1, places - 1, words_back)]:
    on_pages = []
    for name in printed.split():
        if name.startswith(f"hall-{floor}-{place}-to-") and ".step-free-" in name:
            directions = ElementTree.parse(f"pages/{name}").findall(f".//{SVG}g[@class='direction']")
            on_pages += [text.text for step in directions[1:] for text in step.iter(f"{SVG}text")]
    assert on_handout.endswith(f"Start at Hall {floor}.{place}. " + " ".join(on_pages)), on_pages
