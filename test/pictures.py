#!/usr/bin/env python3
"""Runs the built program, $PROGRAM, on pages where it's hard to say what should be smoothed."""
import os

from images import HEADING, Page, load, read_png, save, undot


def sample(name):
    return read_png(load(os.path.join(os.path.dirname(__file__), "samples", name + ".png")))


def drawn(width, height, tone):
    samples = bytes(round(tone(x, y)) for y in range(height) for x in range(width))
    return Page(width, height, 1, samples, None)


def treat(scan):
    """Returns the new page, and the numbers of each region."""
    header = b"P5\n%d %d\n255\n" % (scan.width, scan.height)
    save("scan.pgm", header + scan.samples)
    run = undot("scan.pgm", "out.pgm")
    heading, *lines = run.stdout.splitlines()
    assert (run.returncode, heading) == (0, HEADING), run
    regions = [tuple(float(field) for field in line.split("\t")) for line in lines]
    return scan._replace(samples=load("out.pgm")[len(header):]), regions


def tones(page, left, top, width, height):
    """Returns the darkest and the lightest."""
    area = b"".join(page.samples[y * page.width + left:][:width] for y in range(top, top + height))
    return min(area), max(area)


def tables():
    shapes = [0o75557, 0o26227, 0o71747, 0o71717, 0o55711, 0o74717, 0o74757, 0o71111, 0o75757, 0o75717]
    figures = str(7 ** 300)

    def digits(x, y):
        (column, x), (row, y) = divmod(x - 40, 22), divmod(y - 40, 22)
        if not (0 <= column < 15 and 0 <= row < 15 and x < 9 and y < 15):
            return 235
        return 30 if shapes[int(figures[15 * row + column])] >> (14 - y // 3 * 3 - x // 3) & 1 else 235

    for scan in [drawn(400, 400, digits), sample("table"), sample("puzzle")]:
        page, regions = treat(scan)
        assert regions == [] and page == scan, regions

    page, regions = treat(sample("coarse"))
    assert regions == [(0, 0, 440, 440, 22, 0)], regions
    darkest, lightest = tones(page, 22, 22, 396, 396)
    assert lightest - darkest <= 2


tables()
