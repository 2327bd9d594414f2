#!/usr/bin/env python3
"""Runs the built program, $PROGRAM, on a letter-sized page at 600 dpi, in gray and in color.

The other tests run vector code a lane at a time, so this one also covers the real instructions.
"""
import math
import random

from images import Page, pixels
from program import treat

WIDTH, HEIGHT = 5100, 6600
PAPER, INK = 235, 25

# Each tint is x, y, width, height, and a whole-pixel step from one dot to the next.
TINTS = [(300, 300, 4500, 2800, (5, 5)), (2700, 3600, 2000, 2500, (12, 5))]


def tint_rows(width, step):
    """Returns rows that repeat down the whole tint."""
    dx, dy = step
    period = dx * dx + dy * dy
    turn = 2 * math.pi / period
    rows = []
    for y in range(period):
        waves = (math.cos(turn * (x * dx - y * dy)) + math.cos(turn * (x * dy + y * dx))
                 for x in range(period))
        repeat = bytes(min(PAPER, max(INK, round(190 - 150 * wave))) for wave in waves)
        rows.append((repeat * (width // period + 1))[:width])
    return rows


def make_page():
    page = bytearray([PAPER]) * (WIDTH * HEIGHT)
    for left, top, width, height, step in TINTS:
        rows = tint_rows(width, step)
        for y in range(height):
            at = (top + y) * WIDTH + left
            page[at:at + width] = rows[y % len(rows)]

    # A column of upright strokes stands for type.
    choose = random.Random(1).choice
    for top in range(3200, 6300, 100):
        line = bytes(tone for _ in range(300) for tone in [choose([INK, PAPER, PAPER])] * 7)
        for y in range(top, top + 50):
            page[y * WIDTH + 300:y * WIDTH + 2400] = line
    return Page(WIDTH, HEIGHT, 1, bytes(page), None)


def check(scan, page, regions):
    assert len(regions) == len(TINTS), regions
    for region, (x, y, width, height, (dx, dy)) in zip(regions, TINTS):
        assert abs(region.spacing - math.hypot(dx, dy)) < 0.05, region
        assert abs(region.angle - math.degrees(math.atan2(dy, dx))) < 0.3, region

        before, after = pixels(scan, *region[:4]), pixels(page, *region[:4])
        assert abs(sum(after) - sum(before)) < region.width * region.height, "tone moved"

        tones = set(pixels(page, x + 15, y + 15, width - 30, height - 30))
        assert max(tones) - min(tones) <= 4, f"dots remain: {sorted(tones)}"


def in_color(page):
    samples = bytearray(3 * len(page.samples))
    for channel in range(3):
        samples[channel::3] = page.samples
    return page._replace(channels=3, samples=bytes(samples))


scan = make_page()
page, regions = treat(scan)
check(scan, page, regions)
assert treat(in_color(scan)) == (in_color(page), regions), "color differs from gray"
