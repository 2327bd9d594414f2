#!/usr/bin/env python3
"""Runs the built program, $PROGRAM, on pages where it's hard to say what should be smoothed."""
import math
import os

from images import Page, pixels, read_png
from program import load, treat


def sample(name):
    return read_png(load(os.path.join(os.path.dirname(__file__), "samples", name + ".png")))


def drawn(width, height, tone):
    samples = bytes(round(tone(x, y)) for y in range(height) for x in range(width))
    return Page(width, height, 1, samples, None)


def dots(x, y, spacing, dark):
    """The tone of round dots at 45 degrees."""
    k = math.pi * math.sqrt(2) / spacing
    wave = (math.cos(k * (x + y)) + math.cos(k * (x - y))) / 2
    return 235 - 205 * min(1, max(0, 2 * wave + 4 * dark - 1.5))


def tones(page, left, top, width, height):
    """Returns the darkest and the lightest."""
    area = pixels(page, left, top, width, height)
    return min(area), max(area)


def tables():
    shapes = [0o75557, 0o26227, 0o71747, 0o71717, 0o55711, 0o74717, 0o74757, 0o71111, 0o75757, 0o75717]
    figures = str(7 ** 300)

    def digits(x, y):
        (column, x), (row, y) = divmod(x - 40, 22), divmod(y - 40, 22)
        if not (0 <= column < 15 and 0 <= row < 15 and x < 9 and y < 15):
            return 235
        return 30 if shapes[int(figures[15 * row + column])] >> (14 - y // 3 * 3 - x // 3) & 1 else 235

    for scan in [drawn(400, 400, digits), sample("table"), sample("puzzle")]:
        page, regions = treat(scan)
        assert regions == [] and page == scan, regions

    page, regions = treat(sample("coarse"))
    assert regions == [(0, 0, 440, 440, 22, 0)], regions
    darkest, lightest = tones(page, 22, 22, 396, 396)
    assert lightest - darkest <= 2


def check_region(region, area, spacing):
    """Each side has to be within four dots of the area's."""
    sides = [(x, y, x + width, y + height) for x, y, width, height in (region[:4], area)]
    assert all(abs(a - b) <= 4 * spacing for a, b in zip(*sides)), region
    assert abs(region.spacing - spacing) < 0.01 * spacing and abs(region.angle - 45) < 1, region


def pair():
    page, regions = treat(drawn(800, 400, lambda x, y: dots(x, y, 7.06 if x < 400 else 6, 0.45)))
    assert len(regions) == 2, regions
    for region, left, spacing in zip(regions, [0, 400], [7.06, 6]):
        check_region(region, (left, 0, 400, 400), spacing)
        alone, _ = treat(drawn(800, 400, lambda x, y: dots(x, y, spacing, 0.45)))
        inside = (429 if left else 10, 10, 361, 380)
        assert all(abs(a - b) <= 1 for a, b in zip(tones(page, *inside), tones(alone, *inside)))


def repeating(*rows):
    """Returns the tone at each pixel, given one repeat's rows in hex."""
    repeat = [bytes.fromhex(row) for row in rows]
    return lambda x, y: repeat[y % len(repeat)][x % len(repeat[0])]


def dim_pair():
    slanted = repeating("14142e7d7d7d7d7d2e14", "1414377d7d7d7d7d3714", "2e37506e7d7d7d6e5037",
                        "7d7d6e50372e37506e7d", "7d7d7d37141414377d7d", "7d7d7d2e1414142e7d7d",
                        "7d7d7d37141414377d7d", "7d7d6e50372e37506e7d", "2e37506e7d7d7d6e5037",
                        "1414377d7d7d7d7d3714")
    upright = repeating("37141414375f", "5f1414145f7d", "7d5f375f7d7d", "7d7d5f7d7d7d",
                        "7d5f375f7d7d", "5f1414145f7d")
    scan = drawn(512, 256, lambda x, y: slanted(x, y) if x < 256 else upright(x - 256, y))
    page, regions = treat(scan)
    assert regions == [(0, 0, 259, 256, 7.07, 45), (252, 0, 260, 256, 6, 0)], regions
    assert tones(page, 16, 16, 210, 224) == (84, 84) and tones(page, 286, 16, 210, 224) == (83, 83)


def crosses():
    page, regions = treat(drawn(256, 256, repeating("7d2d7d7d", "2d142d7d", "7d2d7d7d", "7d7d7d7d")))
    assert regions == [(0, 0, 256, 256, 4, 0)], regions
    assert set(pixels(page, 16, 16, 224, 224)) <= {98, 99}


def photograph_in_a_box():
    def box(x, y):
        if 500 <= y < 550 and 200 <= x < 700 and x % 40 < 7:
            return 30
        return dots(x, y, 7.06, 0.5) if 300 <= x < 600 and 100 <= y < 400 else dots(x, y, 9.23, 0.2)

    page, regions = treat(drawn(900, 700, box))
    assert len(regions) == 2, regions
    check_region(regions[0], (0, 0, 900, 700), 9.23)
    check_region(regions[1], (300, 100, 300, 300), 7.06)
    assert all(tones(page, left, 500, 7, 50)[1] <= 36 for left in range(200, 700, 40))


def photograph(detail):
    """800 by 600 pixels at 50, 50. It has gentle shading wherever `detail` gives no darkness."""
    def tone(x, y):
        if not (50 <= x < 850 and 50 <= y < 650):
            return 235
        return dots(x, y, 4.51, detail(x, y) or 0.35 + 0.15 * math.sin(x / 70) * math.cos(y / 50))

    return drawn(900, 700, tone)


def windows():
    def wall(x, y):
        if 300 <= x < 600 and 200 <= y < 500:
            return 0.85 if x % 18 < 9 and y % 18 < 18 * 0.6 else 0.2

    page, regions = treat(photograph(wall))
    assert len(regions) == 1 and regions[0].spacing == 4.51, regions
    darkest, lightest = tones(page, 350, 250, 200, 200)
    assert darkest < 70 and lightest > 195

    page, regions = treat(sample("wall"))
    assert regions == [(0, 0, 512, 512, 4.24, 45)], regions
    darkest, lightest = tones(page, 180, 180, 150, 150)
    assert darkest < 25 and lightest > 100


def check_steps(page, left, top, width, height, contrast):
    """Each row has to be even, and the rows have to differ."""
    rows = [tones(page, left, y, width, 1) for y in range(top, top + height)]
    assert all(lightest - darkest <= contrast // 4 for darkest, lightest in rows), rows
    assert max(rows)[0] - min(rows)[1] >= contrast


def steps():
    page, regions = treat(photograph(lambda x, y: y >= 350 and (0.75 if y % 14 < 7 else 0.25)))
    assert [region[:5] for region in regions] == [(45, 45, 810, 610, 4.51)], regions
    check_steps(page, 55, 355, 790, 290, 100)

    page, regions = treat(sample("stairs"))
    assert regions == [(0, 0, 384, 384, 4.24, 45)], regions
    check_steps(page, 5, 200, 374, 180, 60)


def plane():
    def sky(x, y):
        is_plane = (abs(x - 500) < 120 and abs(y - 350) < 12) or (abs(x - 520) < 12 and abs(y - 350) < 90)
        return dots(x, y, 7.06, 0.6 if is_plane else 0.25)

    page, _ = treat(drawn(1000, 700, sky))
    darkest, lightest = tones(page, 400, 345, 90, 10)
    assert 97 <= darkest and lightest <= 105, (darkest, lightest)

    page, regions = treat(sample("plane"))
    assert regions == [(0, 0, 400, 320, 7.07, 45)], regions
    darkest, lightest = tones(page, 160, 156, 30, 8)
    assert 42 <= darkest and lightest <= 49, (darkest, lightest)


def check_sample(name, spacing, angle):
    """It has to be one region, and within 6 levels of a page that's known to be good."""
    page, regions = treat(sample(name))
    assert regions == [(0, 0, page.width, page.height, spacing, angle)], (name, regions)
    good = sample(name + "-smooth")
    assert max(abs(a - b) for a, b in zip(page.samples, good.samples)) <= 6, name


def one_screen():
    check_sample("notice", 12, 45)
    check_sample("menu", 14.12, 45)
    check_sample("group", 12, 45)


def not_tables():
    check_sample("grass", 9.23, 0)

    _, regions = treat(sample("lettered"))
    assert [region[:4] for region in regions] == [(0, 0, 300, 300)], regions


def mesh():
    scan = sample("corner")
    page, regions = treat(scan)
    assert regions == [(0, 0, 512, 512, 10, 45)], regions
    assert pixels(page, 384, 384, 128, 128) == pixels(scan, 384, 384, 128, 128)
    darkest, lightest = tones(page, 10, 10, 490, 220)
    assert lightest - darkest <= 6


def hatching_on_a_tint():
    def is_line(x, y):  # on every second row of dots
        return 120 <= min(x, y) and max(x, y) < 280 and ((x + y) / (8 * math.sqrt(2)) + 0.3) % 2 < 0.6

    page, regions = treat(drawn(400, 400, lambda x, y: 30 if is_line(x, y) else dots(x, y, 8, 0.2)))
    assert len(regions) == 1, regions
    lines = [page.samples[y * 400 + x] for y in range(140, 260) for x in range(140, 260) if is_line(x, y)]
    assert max(lines) <= 36, max(lines)


tables()
pair()
dim_pair()
crosses()
photograph_in_a_box()
windows()
steps()
plane()
one_screen()
not_tables()
mesh()
hatching_on_a_tint()
