#!/usr/bin/env python3
"""Gives the built program, $PROGRAM, damaged files, wasteful ones and the largest that it allows."""
import random
import struct
import sys
import zlib

from images import gray_tags, make_tiff, png_chunks, png_of, read_tiff
from program import load, save, undot

RUNS = int(sys.argv[1]) if len(sys.argv) > 1 else 600
rng = random.Random(1)


def outcome(file):
    """Either there's a whole TIFF and a list, or there's a message and OUT is as it was."""
    save("scan", file)
    save("out.tif", b"old")
    run = undot("scan", "out.tif")
    if run.returncode == 0:
        assert run.stdout and read_tiff(load("out.tif")), file
    else:
        assert (run.returncode, run.stdout, load("out.tif")) == (1, "", b"old"), (run, file)
    return run.stderr


def damaged(contents):
    contents = bytearray(contents)
    used = [at for at in range(len(contents)) if any(contents[max(at - 3, 0):at + 4])] or [0]
    for at in rng.choices(used, k=rng.randint(1, 3)):
        contents[at:at + 1] = [rng.choice([0, 1, 2, 3, 8, 127, 128, 255, rng.randrange(256)])]
    return bytes(contents)


def damaged_tiff():
    pixels = rng.randbytes(48)
    lzw = "".join(f"{code:09b}" for code in [256, *pixels[:44], 258, 259, 257])
    pages = [
        ({**gray_tags(4, 4), 258: [8, 8, 8], 262: [2], 277: [3], 317: [2]}, [pixels]),
        ({**gray_tags(4, 4), 262: [2], 277: [3], 284: [2]}, [pixels[:16]] * 3),
        ({**gray_tags(20, 3), 259: [8], 317: [2], 322: [16], 323: [3]}, [zlib.compress(pixels)] * 2),
        ({**gray_tags(30, 12), 258: [1], 259: [32773], 278: [6]}, [b"\xfda\x13" + pixels[:20]] * 2),
        ({**gray_tags(8, 6), 259: [5]}, [int(lzw, 2).to_bytes(len(lzw) // 8, "big")]),
        ({**gray_tags(8, 6), 254: [1]}, [pixels]),
    ]
    file = make_tiff(rng.sample(pages, 2), rng.choice("<>"))
    return file, damaged(file)


def damaged_png():
    """The checksums are made afterward, so that they don't hide the damage."""
    depth, kind, size = rng.choice([(2, 0, 1), (8, 2, 9), (4, 3, 2), (8, 4, 6), (8, 6, 12)])
    extra = [(b"iCCP", b"a\0\0" + zlib.compress(b"profile")), (b"PLTE", rng.randbytes(48))]
    rows = (b"\0" + b"\xff" * size) * 5
    chunks = png_chunks(3, 5, depth, kind, zlib.compress(rows), extra=extra)
    whole = png_of(chunks)
    at = rng.randrange(len(chunks) - 1)
    name, body = chunks[at]
    chunks[at] = name, zlib.compress(damaged(rows)) if name == b"IDAT" else damaged(body)
    return whole, png_of(chunks)


for number in range(RUNS):
    whole, changed = rng.choice([damaged_tiff, damaged_png])()
    outcome(changed)
    if number % 10 == 0:
        assert not outcome(whole) and outcome(whole[:rng.randrange(len(whole))])

# Each of 100,000 rows is a megabyte of PackBits that gives nothing, and then its pixel.
tall = {**gray_tags(1, 100_000), 259: [32773], 278: [1]}
assert "damaged" in outcome(make_tiff([(tall, [b"\x80" * 1_000_000 + b"\0a"] * 100_000)]))

# Each of 10,000 tiles shows one row of its 100,000.
wide = {**gray_tags(2_560_000, 1), 259: [8], 322: [256], 323: [100_000]}
assert "damaged" in outcome(make_tiff([(wide, [zlib.compress(bytes(25_600_000))] * 10_000)]))

# Each of 50,000 thumbnails begins one entry after the last, and has 50,000 entries.
entry = struct.pack("<HHIHH", 254, 3, 1, 1, 50_000)
links = b"".join(struct.pack("<I8x", 20 + 12 * at) for at in range(50_000))
assert "damaged" in outcome(b"II*\0" + struct.pack("<IH", 8, 50_000) + entry * 50_000 + links)

largest = ({**gray_tags(25_000, 20_000), 259: [8], 278: [100]}, [zlib.compress(bytes(2_500_000))] * 200)
save("largest.tif", make_tiff([largest]))
assert undot("largest.tif", "largest.png", seconds=120).returncode == 0
assert undot("largest.png", "/dev/null", seconds=120).returncode == 0
save("largest.tif", make_tiff([largest] * 9))
assert undot("largest.tif", "out.tif").returncode == 3
