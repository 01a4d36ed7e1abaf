#!/usr/bin/env python3
"""Prints pages from a real browser, and measures them there, with its own fonts.

Station files may be given as arguments, in place of the usual ones."""
import html
import json
import os
import pathlib
import re
import shutil
import subprocess
import sys

PAPERS = {"a4": (210, 297), "letter": (215.9, 279.4)}
EXAMPLES = sorted((pathlib.Path(__file__).resolve().parent.parent / "examples").glob("*.station"))

# Letters that are wider than most, and a name that no page can hold at full size.
AWKWARD = f"""station {"ЩЖЮ—Œ " * 30}
floor Intermediate: Zwischengeschoss
inside {"O" * 90}
floor Skipped
floor B2
inside {"bondud " * 25}
inside Platform
escalator {"🚉@W" * 20}: {"O" * 90} -> {"bondud " * 25}
stairs {"Wide " * 1600}: {"bondud " * 25} - Platform
journey {"O" * 90} -> {"bondud " * 25}
journey {"bondud " * 25} -> Platform
"""

# For each page, this gives sizes and positions in millimeters from the sheet's corner.
MEASURE = """
const measured = [...document.querySelectorAll("svg")].map(svg => {
  const sheet = svg.getBoundingClientRect(), mm = 25.4 / 96;
  const at = (x, y) => [(x - sheet.left) * mm, (y - sheet.top) * mm];
  const box = part => {
    const area = part.getBoundingClientRect();
    return [...at(area.left, area.top), ...at(area.right, area.bottom)];
  };
  const all = (selector, f) => [...svg.querySelectorAll(selector)].map(f);
  const points = text => parseFloat(getComputedStyle(text).fontSize) * text.getScreenCTM().a * 0.75;
  return {
    content: box(svg.querySelector(".sheet")),
    text: all("text", points),
    large: all(".direction text, .warning text, .foot > .body text", points),
    places: all(".map .tile", tile => (tile.points[1].x - tile.points[0].x) * tile.getScreenCTM().a * mm),
    names: all(".map > g[font-size]:has(text)", name => [name.textContent, box(name)]),
    line: all(".route-behind", leg => Array.from({ length: leg.getTotalLength() }, (_, along) => {
      const point = leg.getPointAtLength(along).matrixTransform(leg.getScreenCTM());
      return at(point.x, point.y);
    })).flat(),
  };
});
document.body.textContent = JSON.stringify(measured);
"""


def browse(*args):
    command = [browser, "--headless", "--no-sandbox", "--user-data-dir=profile", *args]
    return subprocess.run(command, check=True, capture_output=True, text=True, timeout=100).stdout


def measure(files):
    pages = "".join(file.read_text(encoding="utf-8") for file in files)
    source = f"<!doctype html><meta charset=utf-8><body>{pages}<script>{MEASURE}</script>"
    pathlib.Path("all.html").write_text(source, encoding="utf-8")
    body = re.search("<body>(.*)</body>", browse("--dump-dom", "all.html"), re.S)[1]
    return json.loads(html.unescape(body))


def overlap(a, b):
    return a[0] < b[2] and b[0] < a[2] and a[1] < b[3] and b[1] < a[3]


def check_page(file, page, width, height, is_reported):
    left, top, right, bottom = page["content"]
    assert 10 <= left and 10 <= top and right <= width - 10 and bottom <= height - 10, (file, page["content"])

    keeps_sizes = min(page["text"]) >= 8 and min(page["large"]) >= 12 and min(page["places"], default=8) >= 8
    assert keeps_sizes != is_reported, file

    for index, (name, area) in enumerate(page["names"]):
        assert not any(overlap(area, other) for _, other in page["names"][:index]), (file, name)
        assert not any(overlap(area, (x, y, x, y)) for x, y in page["line"]), (file, name)


def check_one_sheet(file, width, height):
    browse("--print-to-pdf=printed.pdf", str(file))
    sheets = re.findall(rb"/MediaBox \[0 0 ([\d.]+) ([\d.]+)\]", pathlib.Path("printed.pdf").read_bytes())
    assert len(sheets) == 1, (file, sheets)
    across, down = (float(side) * 25.4 / 72 for side in sheets[0])
    assert abs(across - width) < 0.5 and abs(down - height) < 0.5, (file, across, down)


browser = shutil.which("chromium") or shutil.which("google-chrome")
if not browser:
    pathlib.Path(os.environ["SKIP_FILE"]).write_text("it needs Chromium")
    sys.exit()

pathlib.Path("awkward.station").write_text(AWKWARD, encoding="utf-8")
stations = [pathlib.Path(name) for name in sys.argv[1:]] or [*EXAMPLES, pathlib.Path("awkward.station")]
for paper, (width, height) in PAPERS.items():
    files, shrunk = [], []
    for station in stations:
        folder = pathlib.Path(paper, station.stem)
        command = [os.environ["PROGRAM"], "--paper", paper, station, folder]
        for line in subprocess.check_output(command, encoding="utf-8").splitlines():
            if line.startswith("  Small print"):
                assert station not in EXAMPLES, files[-1]
                shrunk.append(files[-1])
            elif not line.startswith(" "):
                files.append(folder / line)

    for file, page in zip(files, measure(files), strict=True):
        check_page(file, page, width, height, file in shrunk)
    for file in [files[0], *shrunk[:1]]:
        check_one_sheet(file, width, height)
    print(f"{paper}: {len(files)} pages, {len(shrunk)} shrunk")
