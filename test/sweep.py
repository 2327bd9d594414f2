#!/usr/bin/env python3
"""Runs the built program, $PROGRAM, on small pages with screens in fine steps.

Outlining isn't proved not to panic, and a panic can need one exact spacing. So this tries far more
screens than the other tests have time for, from finer than any that's found to coarser.
"""
import math
import random

from images import Page
from program import treat

PAPER, INK = 235, 25


def make_page(spacing, degrees, choose):
    """The page's dots may be oval, and may run off any edge."""
    width, height = (choose.randint(100, 120) + int(4 * spacing) for _ in range(2))
    left, top = choose.choice([0, 9]), choose.choice([0, 14])
    right, bottom = width - choose.choice([0, 11]), height - choose.choice([0, 1])
    across = 2 * math.pi * math.cos(math.radians(degrees)) / spacing
    down = 2 * math.pi * math.sin(math.radians(degrees)) / spacing
    level, ovalness = choose.uniform(-1, 1), choose.choice([1, 1, 0.5])

    rows = [bytearray([PAPER]) * width for _ in range(height)]
    for y in range(top, bottom):
        waves = (math.cos(x * across - y * down) + ovalness * math.cos(x * down + y * across)
                 for x in range(left, right))
        rows[y][left:right] = bytes(min(PAPER, max(INK, int(130 - 150 * (wave + level))))
                                    for wave in waves)
    return Page(width, height, 1, b"".join(rows), None)


choose = random.Random(1)
found = 0
for tenths in range(20, 370, 2):
    for spacing, degrees in [(tenths / 10, 0), (tenths / 10 + 0.1, 45),
                             (tenths / 10, choose.uniform(0, 90))]:
        try:
            _, regions = treat(make_page(spacing, degrees, choose))
            found += len(regions)
        except Exception:
            print(f"failed at {spacing:.2f} pixels and {degrees:.1f} degrees")
            raise

print(f"{found} regions")
assert found > 300, "too few pages were treated for this to have tried much"
