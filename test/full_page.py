#!/usr/bin/env python3
"""Runs the built program, $PROGRAM, on a letter-sized page at 600 dpi, in gray and in color.

The other tests run vector code a lane at a time, so this one also covers the real instructions.
"""
import math
import os
import random
import subprocess
import time

WIDTH, HEIGHT = 5100, 6600
PAPER, INK = 235, 25
MAX_SECONDS = 30  # It takes about a second.

# Each tint is x, y, width, height, and a whole-pixel step from one dot to the next.
TINTS = [(300, 300, 4500, 2800, (5, 5)), (2700, 3600, 2000, 2500, (12, 5))]


def tint_rows(width, step):
    """Returns rows that repeat down the whole tint."""
    dx, dy = step
    period = dx * dx + dy * dy
    turn = 2 * math.pi / period
    rows = []
    for y in range(period):
        waves = (math.cos(turn * (x * dx - y * dy)) + math.cos(turn * (x * dy + y * dx))
                 for x in range(period))
        repeat = bytes(min(PAPER, max(INK, round(190 - 150 * wave))) for wave in waves)
        rows.append((repeat * (width // period + 1))[:width])
    return rows


def make_page():
    page = bytearray([PAPER]) * (WIDTH * HEIGHT)
    for left, top, width, height, step in TINTS:
        rows = tint_rows(width, step)
        for y in range(height):
            at = (top + y) * WIDTH + left
            page[at:at + width] = rows[y % len(rows)]

    # A column of upright strokes stands for type.
    choose = random.Random(1).choice
    for top in range(3200, 6300, 100):
        line = bytes(tone for _ in range(300) for tone in [choose([INK, PAPER, PAPER])] * 7)
        for y in range(top, top + 50):
            page[y * WIDTH + 300:y * WIDTH + 2400] = line
    return page


def rows_in(page, left, top, width, height):
    return [page[y * WIDTH + left:y * WIDTH + left + width] for y in range(top, top + height)]


def check(scan, page, regions):
    assert len(regions) == len(TINTS), regions
    restored = bytearray(page)
    for region, (x, y, width, height, (dx, dy)) in zip(regions, TINTS):
        area = [int(field) for field in region[:4]]
        assert abs(float(region[4]) - math.hypot(dx, dy)) < 0.05, region
        assert abs(float(region[5]) - math.degrees(math.atan2(dy, dx))) < 0.3, region

        before, after = rows_in(scan, *area), rows_in(page, *area)
        assert abs(sum(map(sum, after)) - sum(map(sum, before))) < area[2] * area[3], "tone moved"

        tones = set(b"".join(rows_in(page, x + 15, y + 15, width - 30, height - 30)))
        assert max(tones) - min(tones) <= 4, f"dots remain: {sorted(tones)}"

        for row_number, row in enumerate(before, area[1]):
            at = row_number * WIDTH + area[0]
            restored[at:at + len(row)] = row
    assert restored == scan, "a pixel outside the regions changed"


def run(magic, samples):
    header = b"%s\n%d %d\n255\n" % (magic, WIDTH, HEIGHT)
    with open("scan.pnm", "wb") as file:
        file.write(header + samples)

    start = time.monotonic()
    listing = subprocess.run([os.environ["PROGRAM"], "scan.pnm", "out.pnm"], check=True,
                             stdout=subprocess.PIPE, text=True, timeout=MAX_SECONDS).stdout
    print(f"{magic.decode()}: {time.monotonic() - start:.2f} s")

    with open("out.pnm", "rb") as file:
        assert file.read(len(header)) == header
        return file.read(), [line.split("\t") for line in listing.splitlines()[1:]]


scan = make_page()
gray, gray_regions = run(b"P5", scan)
check(scan, gray, gray_regions)

color_scan = bytearray(3 * len(scan))
for channel in range(3):
    color_scan[channel::3] = scan
color, color_regions = run(b"P6", color_scan)
assert color_regions == gray_regions
assert all(color[channel::3] == gray for channel in range(3)), "color differs from gray"
