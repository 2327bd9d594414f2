"""Runs the built program, $PROGRAM, for the scripts."""
import os
import subprocess
from collections import namedtuple

HEADING = "x\ty\twidth\theight\tspacing\tangle"

# A row of the printed list.
Region = namedtuple("Region", "x y width height spacing angle")


def undot(*args, seconds=30):
    return subprocess.run([os.environ["PROGRAM"], *args], capture_output=True, text=True,
                          errors="replace", timeout=seconds)


def save(name, contents):
    with open(name, "wb") as file:
        file.write(contents)


def load(name):
    with open(name, "rb") as file:
        return file.read()


def netpbm_header(page):
    return b"P%d\n%d %d\n255\n" % ({1: 5, 3: 6}[page.channels], page.width, page.height)


def regions_in(listing):
    heading, *lines = listing.splitlines()
    assert heading == HEADING, listing
    rows = (line.split("\t") for line in lines)
    return [Region(*map(int, row[:4]), *map(float, row[4:])) for row in rows]


def check_copied_outside(scan, page, regions):
    restored = bytearray(page.samples)
    for region in regions:
        for y in range(region.y, region.y + region.height):
            start = (y * scan.width + region.x) * scan.channels
            end = start + region.width * scan.channels
            restored[start:end] = scan.samples[start:end]
    assert restored == scan.samples, "a pixel outside the regions changed"


def treat(scan):
    """Gives the program a Page as Netpbm, and returns the new Page and the listed Regions.

    It also checks that nothing outside those regions has changed.
    """
    header = netpbm_header(scan)
    save("scan.pnm", header + scan.samples)
    run = undot("scan.pnm", "out.pnm")
    assert run.returncode == 0, run

    written = load("out.pnm")
    assert written.startswith(header)
    page, regions = scan._replace(samples=written[len(header):]), regions_in(run.stdout)
    check_copied_outside(scan, page, regions)
    return page, regions
