#!/usr/bin/env python3
"""Runs the built program on a station larger than any real one, and reads back what it drew."""
import os
import random
import subprocess
import sys
import xml.etree.ElementTree as ElementTree

floors, places = map(int, sys.argv[1:] or (8, 25))
ELEVATORS = 3
SVG = "{http://www.w3.org/2000/svg}"

rng = random.Random(1)
lines = ["station Grand <Central> & Co"]
for floor in range(floors):
    lines.append(f"floor B{floor}")
    for place in range(places):
        lines.append(f"{'inside' if floor or place > 2 else 'outside'} Hall {floor}.{place}")
        if place:
            neighbor = rng.randrange(max(0, place - 4), place)
            lines.append(f"passage Hall {floor}.{place} - Hall {floor}.{neighbor}")
    for kind in ["stairs", "stairs", "escalator"] if floor else []:
        upper, lower = rng.randrange(places), rng.randrange(places)
        lines.append(f"{kind} Hall {floor - 1}.{upper} - Hall {floor}.{lower}")
for number in range(ELEVATORS):
    stops = " - ".join(f"Hall {floor}.{rng.randrange(places)}" for floor in range(floors))
    lines.append(f"elevator Elevator {number}: {stops}")
lines.append(f"journey Hall 0.0 -> Hall {floors - 1}.{places - 1}")

with open("large.station", "w") as file:
    file.write("\n".join(lines))
subprocess.run([os.environ["PROGRAM"], "large.station", "handouts"], check=True)

page = ElementTree.parse(f"handouts/hall-0-0-to-hall-{floors - 1}-{places - 1}.svg")
step_free = page.find(f"{SVG}g[@class='step_free']")
words = " ".join(text.text for text in step_free.iter(f"{SVG}text"))
assert "Take Elevator" in words and "stairs" not in words and "escalator" not in words, words

# Each elevator's shaft is drawn from the same x coordinates on every floor.
bases = [
    tuple(point.split(",")[0] for point in polygon.get("points").split())
    for polygon in step_free.iterfind(f".//{SVG}polygon[@class='shaft']")
]
bases = [corners for corners in bases if len(set(corners)) == 4]
assert bases == bases[:ELEVATORS] * floors, bases
