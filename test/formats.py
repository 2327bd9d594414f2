#!/usr/bin/env python3
"""Runs the built program, $PROGRAM, on TIFF and PNG files, and reads what it writes."""
import math
import os
import random
import zlib

from images import Page, gray_tags, guesses, make_tiff, pixels, read_png, read_tiff
from program import HEADING, load, netpbm_header, save, undot


def expect(args, code, listing="", error=""):
    run = undot(*args)
    assert (run.returncode, run.stdout) == (code, listing) and error in run.stderr, run
    assert os.path.exists(args[-1]) == (code == 0)


def check_smooth(page, width, height, dpi):
    assert page._replace(samples=None) == Page(width, height, 1, None, dpi), page.dpi
    inside = [tone for y in range(16, height - 16)
              for tone in page.samples[y * width + 16:(y + 1) * width - 16]]
    assert max(inside) - min(inside) <= 2


def tint(*corner):
    """Mirrors a quarter of one repeat, given as rows in hex, over 256 by 256 pixels."""
    rows, repeat = [bytes.fromhex(row) for row in corner], 2 * (len(corner) - 1)
    fold = [min(at % repeat, -at % repeat) for at in range(256)]
    return bytes(rows[y][x] for y in fold for x in fold)


FINE_TINT = tint("2828447d7d7d", "28284e7d7d7d", "444e697d7d7d", "7d7d7d694e44", "7d7d7d4e2828",
                 "7d7d7d442828")


def one_page():
    tags = {**gray_tags(256, 256), 282: [600, 1], 283: [600, 1]}
    save("scan.001", make_tiff([(tags, [FINE_TINT])]))

    expect(["scan.001", "page.PNG"], 0, f"{HEADING}\n0\t0\t256\t256\t7.07\t45.0\n")
    expect(["page.PNG", "again.tif"], 0, f"{HEADING}\n")
    page = read_png(load("page.PNG"))
    check_smooth(page, 256, 256, (600, 600))
    assert read_tiff(load("again.tif")) == [page]


def idle_mark_of_differencing():
    save("marked.tif", make_tiff([({**gray_tags(256, 256), 317: [2]}, [FINE_TINT])]))
    expect(["marked.tif", "page.png"], 0, f"{HEADING}\n0\t0\t256\t256\t7.07\t45.0\n")
    check_smooth(read_png(load("page.png")), 256, 256, None)


def bitmap(width, dot, dpi):
    strip = b"".join(bytes([bits]) * (width // 8) for bits in bytes.fromhex(dot)) * 4
    tags = {258: [1], 262: [0], 278: [32], 282: [dpi[0], 1], 283: [dpi[1], 1]}
    return {**gray_tags(width, 256), **tags}, [strip] * 8


def check_netpbm(name, pixel):
    """It's a PGM or a PPM of 256 by 256, which has that one pixel from 16 inside its edges."""
    page = Page(256, 256, len(pixel), None, None)
    header = netpbm_header(page)
    assert load(name).startswith(header)
    page = page._replace(samples=load(name)[len(header):])
    assert pixels(page, 16, 16, 224, 224) == bytes(pixel) * 224 * 224


def netpbm_whatever_the_name():
    # These pixels repeat along each row, and every row begins 18 further along than the last.
    repeat = bytes.fromhex("140a0a 140a0a 7c723e 7d733e 7d733e 7d733e 211710 140a0a 211710 635931"
                           "7d733e 7c723e 635931 635931 7c723e 7d733e 635931 211710 140a0a 211710"
                           "7d733e 7d733e 7d733e 7c723e 140a0a")
    rows = [(repeat * 12)[3 * (18 * y % 25):][:3 * 256] for y in range(256)]
    save("yellowed.ppm", b"P6\n256 256\n255\n" + b"".join(rows))
    expect(["yellowed.ppm", "page.gif"], 0, f"{HEADING}\n0\t0\t256\t256\t5.00\t36.9\n")
    check_netpbm("page.gif", [85, 75, 42])

    _, strips = bitmap(256, "0000081c3e1c0800", (600, 600))
    save("dots.pbm", b"P4\n256 256\n" + b"".join(strips))
    expect(["dots.pbm", "dots.pgm"], 0, f"{HEADING}\n0\t0\t256\t256\t8.00\t0.0\n")
    check_netpbm("dots.pgm", [203])


def several_pages():
    def color(columns):
        return bytes(sample for y in range(16) for x in columns
                     for sample in ((100 + x, 70 + y, 48) if x < 24 else (0, 0, 0)))

    tiled = {**gray_tags(24, 16), 258: [8, 8, 8], 262: [2], 277: [3], 322: [16], 323: [16]}
    save("scan.tif", make_tiff([bitmap(256, "0000081c3e1c0800", (600, 600)),
                                (tiled, [color(range(16)), color(range(16, 32))]),
                                bitmap(320, "00083e3e7f3e3e08", (300, 600))], ">"))

    listing = f"{HEADING}\tpage\n0\t0\t256\t256\t8.00\t0.0\t1\n0\t0\t320\t256\t8.00\t0.0\t3\n"
    expect(["scan.tif", "issue.tiff"], 0, listing)
    first, second, third = read_tiff(load("issue.tiff"))
    check_smooth(first, 256, 256, (600, 600))
    assert second == Page(24, 16, 3, color(range(24)), None)
    check_smooth(third, 320, 256, (300, 600))
    expect(["issue.tiff", "issue.png"], 2)

    expect(["--split", "png", "scan.tif", "issue"], 0, listing)
    names = sorted(os.listdir("issue"))
    assert names == ["001.png", "002.png", "003.png"]
    assert [read_png(load(f"issue/{name}")) for name in names] == [first, second, third]
    expect(["issue/003.png", "check.tif"], 0, f"{HEADING}\n")


def split_over_old_pages():
    coarse = tint("282828797d7d7d", "28282f797d7d7d", "282f4e797d7d7d", "79797979797979",
                  "7d7d7d794e2f28", "7d7d7d792f2828", "7d7d7d79282828")
    other = make_tiff([(gray_tags(256, 256), [FINE_TINT])])
    save("scan.pgm", b"P5\n256 256\n255\n" + coarse)
    os.mkdir("pages")
    save("pages/001.tif", b"old\n")
    save("pages/002.tif", other)
    os.chmod("pages/001.tif", 0o640)

    expect(["--split", "tif", "scan.pgm", "pages"], 0, f"{HEADING}\n0\t0\t256\t256\t8.49\t45.0\n")
    assert sorted(os.listdir("pages")) == ["001.tif", "002.tif"] and load("pages/002.tif") == other
    assert os.stat("pages/001.tif").st_mode & 0o777 == 0o640
    (page,) = read_tiff(load("pages/001.tif"))
    check_smooth(page, 256, 256, None)
    expect(["pages/002.tif", "check.png"], 0, f"{HEADING}\n0\t0\t256\t256\t7.07\t45.0\n")


def split_many_pages():
    """The second run replaces the first's pages, though it's given their folder by a link."""
    names = [f"{number:03}.tif" for number in range(1, 1002)]
    os.symlink("many", "link")
    for out, mark in ("many", b"a"), ("link", b"b"):
        rows = [mark + name.encode() for name in names]
        save("many.tif", make_tiff([(gray_tags(len(row), 1), [row]) for row in rows]))
        assert undot("--split", "tif", "many.tif", out, seconds=120).stdout == f"{HEADING}\tpage\n"
        assert set(os.listdir("many")) == set(names)
        assert [read_tiff(load(f"many/{name}"))[0].samples for name in names] == rows


def refusals():
    pages = [(gray_tags(8, 4), [bytes(range(start, start + 32))]) for start in (64, 32)]
    save("cut.tif", make_tiff(pages)[:-10])
    expect(["cut.tif", "out.tif"], 1, error="page 2")
    save("deep.tif", make_tiff([({**gray_tags(4, 4), 258: [16]}, [bytes(32)])]))
    expect(["deep.tif", "out.tif"], 1, error="16")
    save("circle.tif", make_tiff(pages, is_circle=True))
    expect(["circle.tif", "out.tif"], 1)
    save("fax.tif", make_tiff([pages[0], ({**gray_tags(8, 4), 258: [1], 259: [4]}, [bytes(4)])]))
    expect(["fax.tif", "out.tif"], 1, error="fax")
    save("sideways.tif", make_tiff([({**gray_tags(8, 4), 274: [6]}, pages[0][1])]))
    expect(["sideways.tif", "out.png"], 2, error="turned")
    save("scan.pgm", b"P5\n8 4\n255\n" + bytes(range(64, 96)))
    expect(["scan.pgm", "page.jpg"], 2)

    expect(["--split", "jpg", "scan.pgm", "out"], 2)
    save("turned.tif", make_tiff([({**gray_tags(16, 16), 274: [6]}, [bytes(256)])]))
    expect(["--split", "png", "turned.tif", "out"], 2, error="turned")
    save("notes.txt", b"May 1962\n")
    run = undot("--split", "png", "scan.pgm", "notes.txt")
    assert (run.returncode, run.stdout, load("notes.txt")) == (3, "", b"May 1962\n"), run


def scan_is_never_overwritten():
    gray = bytes(range(64, 96))
    os.mkdir("own")
    for args, name, contents in [
        (["own/scan.pgm", "./own/scan.pgm"], "own/scan.pgm", b"P5\n8 4\n255\n" + gray),
        (["--split", "tif", "own/002.tif", "own"], "own/002.tif",
         make_tiff([(gray_tags(8, 4), [gray])] * 2)),
    ]:
        save(name, contents)
        run = undot(*args)
        assert (run.returncode, run.stdout) == (2, "") and "overwrite" in run.stderr, run
        assert load(name) == contents
    assert sorted(os.listdir("own")) == ["002.tif", "scan.pgm"]


def compression():
    """Image editors take each row's smallest differences, and give them to zlib at level 6."""
    rng, side = random.Random(1), 300
    rows = [bytes(round(130 + 90 * math.sin(x / 90) * math.cos(y / 23)) + rng.randrange(3) + x % 3
                  for x in range(3 * side)) for y in range(side)]
    filtered, above = b"", bytes(3 + 3 * side)
    for row in (bytes(3) + row for row in rows):
        choices = zip(*([(row[x + 3] - guess + 128) % 256 - 128
                         for guess in guesses(row[x], above[x + 3], above[x])]
                        for x in range(3 * side)))
        number, best = min(enumerate(choices), key=lambda choice: sum(map(abs, choice[1])))
        filtered, above = filtered + bytes([number, *(each % 256 for each in best)]), row

    save("scan.ppm", b"P6 %d %d 255\n" % (side, side) + b"".join(rows))
    expect(["scan.ppm", "color.png"], 0, f"{HEADING}\n")
    assert read_png(load("color.png")) == Page(side, side, 3, b"".join(rows), None)
    assert len(load("color.png")) < 1.05 * len(zlib.compress(filtered, 6))


one_page()
idle_mark_of_differencing()
netpbm_whatever_the_name()
several_pages()
split_over_old_pages()
split_many_pages()
refusals()
scan_is_never_overwritten()
compression()
