"""Makes and reads TIFF and PNG files for the scripts, sharing no code with the program."""
import struct
import zlib
from collections import namedtuple
from fractions import Fraction

# `dpi` is across and down, or None.
Page = namedtuple("Page", "width height channels samples dpi")


def pixels(page, left, top, width, height):
    """Returns the samples of a rectangle, row by row."""
    starts = ((y * page.width + left) * page.channels for y in range(top, top + height))
    return b"".join(page.samples[at:at + width * page.channels] for at in starts)


def gray_tags(width, height):
    return {256: [width], 257: [height], 258: [8], 259: [1], 262: [1], 277: [1]}


def make_tiff(pages, order="<", is_circle=False):
    """Each page is its tags and its blocks. Equal blocks are stored once, after the directories."""
    places, blocks = {}, bytearray()
    start = 8 + sum(400 + 8 * len(page[1]) for page in pages)
    file = bytearray((b"II" if order == "<" else b"MM") + struct.pack(order + "HI", 42, 8))
    for number, (tags, page_blocks) in enumerate(pages, 1):
        for block in page_blocks:
            if block not in places:
                places[block] = start + len(blocks)
                blocks += block

        offsets, sizes = (324, 325) if 322 in tags else (273, 279)
        tags = {**tags, offsets: [places[block] for block in page_blocks],
                sizes: [len(block) for block in page_blocks]}
        end = len(file) + 6 + 12 * len(tags)
        file += struct.pack(order + "H", len(tags))
        outside = b""
        for tag, numbers in sorted(tags.items()):
            kind = 5 if tag in (282, 283) else 3 if max(numbers) < 65536 else 4
            values = struct.pack(f"{order}{len(numbers)}{'H' if kind == 3 else 'I'}", *numbers)
            if len(values) > 4:
                values, outside = struct.pack(order + "I", end + len(outside)), outside + values
            file += struct.pack(order + "HHI4s", tag, kind, 1 if kind == 5 else len(numbers), values)

        following = end + len(outside) if number < len(pages) else 8 if is_circle else 0
        file += struct.pack(order + "I", following) + outside
    return bytes(file.ljust(start, b"\0") + blocks)


def read_tiff(file):
    assert file[:4] == b"II*\0"
    pages, (at,) = [], struct.unpack_from("<I", file, 4)
    while at:
        assert at % 2 == 0
        tags, (count,) = {}, struct.unpack_from("<H", file, at)
        for entry in range(at + 2, at + 2 + 12 * count, 12):
            tag, kind, size, place = struct.unpack_from("<HHII", file, entry)
            assert tag > max(tags, default=0)
            form = "<" + {3: "H", 4: "I", 5: "II", 7: "B"}[kind] * size
            tags[tag] = struct.unpack_from(form, file, place if struct.calcsize(form) > 4 else entry + 8)

        (width,), (height,), (channels,), (start,) = tags[256], tags[257], tags[277], tags[273]
        assert (tags[258], tags[259], tags[262]) == ((8,) * channels, (1,), (1 + channels // 3,))
        assert tags[278] == (height,) and tags[279] == (width * height * channels,)
        dpi = None
        if 282 in tags:
            inch = {2: 1, 3: 2.54}[tags[296][0]]
            dpi = tuple(round(Fraction(*tags[tag]) * inch, 2) for tag in (282, 283))
        pages.append(Page(width, height, channels, file[start:start + tags[279][0]], dpi))
        (at,) = struct.unpack_from("<I", file, at + 2 + 12 * count)
    return pages


PNG_SIGNATURE = b"\x89PNG\r\n\x1a\n"


def png_of(chunks):
    return PNG_SIGNATURE + b"".join(
        struct.pack(">I", len(body)) + name + body + struct.pack(">I", zlib.crc32(name + body))
        for name, body in chunks)


def png_chunks(width, height, depth, kind, packed, interlacing=0, extra=()):
    header = struct.pack(">IIBBBBB", width, height, depth, kind, 0, 0, interlacing)
    return [(b"IHDR", header), *extra, (b"IDAT", packed), (b"IEND", b"")]


def guesses(left, above, corner):
    """What each of PNG's five filters guesses a byte to be."""
    paeth = min(left, above, corner, key=lambda near: abs(left + above - corner - near))
    return 0, left, above, (left + above) // 2, paeth


def read_png(file):
    chunks, at = [], len(PNG_SIGNATURE)
    while at < len(file):
        size, name = struct.unpack_from(">I4s", file, at)
        chunks.append((name, file[at + 8:at + 8 + size]))
        at += 12 + size
    assert png_of(chunks) == file and chunks[-1] == (b"IEND", b"")

    width, height, depth, kind, *rest = struct.unpack(">IIBBBBB", chunks[0][1])
    assert depth == 8 and rest == [0, 0, 0]
    step = {0: 1, 2: 3}[kind]
    stride = width * step
    rows = zlib.decompress(b"".join(body for name, body in chunks if name == b"IDAT"))
    assert len(rows) == (stride + 1) * height

    samples, above = bytearray(), bytearray(step + stride)
    for at in range(0, len(rows), stride + 1):
        row = bytearray(step) + rows[at + 1:at + 1 + stride]
        for x in range(stride):
            row[x + step] = (row[x + step] + guesses(row[x], above[x + step], above[x])[rows[at]]) % 256
        samples += row[step:]
        above = row

    dpi = None
    if b"pHYs" in dict(chunks):
        across, down, unit = struct.unpack(">IIB", dict(chunks)[b"pHYs"])
        assert unit == 1
        dpi = (round(across * 0.0254, 2), round(down * 0.0254, 2))
    return Page(width, height, step, bytes(samples), dpi)
