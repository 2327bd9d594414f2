# Reviews

Bugs 1, 2, 3, 4, 6 and 7 below have since been fixed. The owner accepts the rest, and NOTES.md gives each as a limit.

## 2027-01-07, at 05461dd
I found five bugs, all in deciding what to smooth, and none in reading, saving or splitting. Every page was generated, with blur, grain and real fonts. No real scan was tried.

What I tried:
- About 5,000 tints with four shapes of dot, 200 pairs of photographs with a caption between, pages of type, shaded boxes, a cartoon and dots that show through the paper.
- 1,775 random layouts. None panicked or changed a pixel outside its regions, and a TIFF OUT always matched a Netpbm one. Of 112 awkward letter pages, the slowest took 6 seconds.
- 993 pages that libtiff wrote in the supported ways, saved whole and split, and read back by libtiff and libpng. Each file was also cut short.
- Splits with odd names, links, a pipe, the scan inside the folder, six runs at once, a failing rename, no hard links, a scan that's rewritten, cut or replaced meanwhile, and a 500-million-pixel page. Memory was 26 MB for 2 pages and 34 MB for 40.

### Bugs, worst first
The script at the end makes the inputs. Run each as `undot NAME.pgm out.png`. Every one gives exit 0, with no warning.

1. **A table of small digits or letters is erased.**
   - Input: digits.pgm, which has 15 by 15 mixed digits, 22 pixels apart each way, and no dots.
   - Right: no regions, and the page unchanged, since type is left alone (SPEC.md, rule 2). NOTES.md excepts only a block of *one* repeated character.
   - Got: the region `0 0 396 396 21.00 0.0`, and a gray smear in which no digit can be read. The ink was 30, and the darkest pixel is now 181.
   - Digits in DejaVu Serif and Sans Mono were treated in all 40 tries from 16 to 24 pixels apart, and word-search puzzles in most. None was at 25 or more. So it takes lines of under about 6 points at 300 dpi, 9 at 200 or 12 at 150.
2. **Two photographs with different screens are treated as one, and one keeps its dots.**
   - Input: pair.pgm, whose left half has dots 7.06 apart and its right half 6. That's 85 and 100 lines to the inch at 600 dpi.
   - Right: two regions, each smooth and with its own spacing (rule 5).
   - Got: only `0 0 800 400 7.06 45.0`. The right half still shows dots, from 127 to 167. Alone, it comes out from 143 to 153.
   - It also happens with 8 pixels of paper or 200 of solid ink between them, with a photograph in a shaded box, and with spacings of 5 and 6 or 9.23 and 10.9. Screens at 38 and 45 degrees get one angle too. Spacings of 7.06 and 9.23 were told apart.
3. **A photograph in a shaded box is listed as the whole box, and its caption is blotched.**
   - Input: box.pgm, a tint at 9.23 with a caption, and a 300-pixel square at 7.06, whose corner is at 300, 100.
   - Right: the 7.06 region is the rectangle around that square (NOTES.md), and the caption stays sharp (rule 3), as it does in bare_box.pgm, which has no photograph.
   - Got: both regions are `0 0 900 700`. Parts of the strokes fade from 30 to as much as 113, against 36 in bare_box.pgm, and the even tint is mottled. With a real font, letters come out half sharp and half blurred. It depends on the tint's tone: with soft dots I saw it at 10% and 15% dark, and not at 20% or 30%.
4. **A small subject against an even background keeps its dots.**
   - Input: sky.pgm, a photograph of a plane in a clear sky, all printed with one screen.
   - Right: the dots are gone from all of a treated photograph (rule 5).
   - Got: the sky is smooth, but most of the plane is as it was scanned. The 90 by 10 pixels at 400, 345 still run from 30 to 235. With darker ground added below row 600, the same pixels come out from 100 to 102.
5. **Dark square dots are listed with the wrong spacing and angle, or missed.**
   - Input: squares.pgm, a tint that's 84% dark, with square dots 9.23 apart at 15 degrees.
   - Right: `9.23 15.0` (rule 5).
   - Got: `8.72 11.8`, though the dots are gone. In other sharp scans, from about 80% dark, the angle was up to 7 degrees off, or the tint wasn't found.

### For the owner to decide
These look deliberate, and most are in NOTES.md, but each could hurt a user. I saw each one happen.
- **A split that's killed between two renames leaves old and new pages mixed.** Only the hidden .undot-draft shows it. Running it again mends it.
- **A shorter scan that's split into a used folder leaves the earlier scan's later pages,** so the folder looks like one issue.
- **A folder named .undot-draft in OUT is deleted,** whatever it holds.
- **Exit 3 doesn't always mean that OUT is as it was.** If only the list can't be written, the pages have been replaced.
- **Dotted leaders and rows of stars are smoothed,** when they're as close down as across and within about 24 pixels. So is a mesh of lines 8 pixels apart.
- **A caption is softened** if it's in a shaded box with a photograph of the same screen, one dot's width from a photograph, or between photographs on dark paper (110, with a lid of 250).
- **A scan at 300 by 600 dpi keeps its dots** if the screen is at 0 or 15 degrees, though its file gives both resolutions. At 45 it's treated, and listed as 0.
- **Four-color printing isn't left alone.** It was listed and smoothed with the black ink's screen, which "left out" in NOTES.md doesn't suggest.

### The inputs
```python
import math

def dots(x, y, spacing, dark):  # round dots at 45 degrees
    k = math.pi * math.sqrt(2) / spacing
    wave = (math.cos(k * (x + y)) + math.cos(k * (x - y))) / 2
    return 235 - 205 * min(1, max(0, 2 * wave + 4 * dark - 1.5))

def squares(x, y, spacing, dark):  # square dots at 15 degrees
    c, s = math.cos(math.pi / 12) / spacing, math.sin(math.pi / 12) / spacing
    far = max(abs((x * c - y * s) % 1 - 0.5), abs((x * s + y * c) % 1 - 0.5))
    return 235 - 205 * min(1, max(0, 0.5 + spacing * (math.sqrt(dark) / 2 - far)))

def box(x, y, has_photo):
    if 500 <= y < 550 and 200 <= x < 700 and x % 40 < 7: return 30  # a caption's strokes
    if has_photo and 300 <= x < 600 and 100 <= y < 400: return dots(x, y, 7.06, 0.5)
    return dots(x, y, 9.23, 0.2)

def sky(x, y):
    is_plane = (abs(x - 500) < 120 and abs(y - 350) < 12) or (abs(x - 520) < 12 and abs(y - 350) < 90)
    return dots(x, y, 7.06, 0.6 if is_plane else 0.25)

def digits(x, y):  # a table of mixed digits, 22 pixels apart each way
    (column, x), (row, y) = divmod(x - 40, 22), divmod(y - 40, 22)
    if not (0 <= column < 15 and 0 <= row < 15 and x < 9 and y < 15): return 235
    shapes = [0o75557, 0o26227, 0o71747, 0o71717, 0o55711, 0o74717, 0o74757, 0o71111, 0o75757, 0o75717]
    shape = shapes[int(str(7 ** 300)[15 * row + column])]
    return 30 if shape >> (14 - y // 3 * 3 - x // 3) & 1 else 235

for name, w, h, tone in [
    ("digits", 400, 400, digits),
    ("pair", 800, 400, lambda x, y: dots(x, y, 7.06 if x < 400 else 6, 0.45)),
    ("box", 900, 700, lambda x, y: box(x, y, True)),
    ("bare_box", 900, 700, lambda x, y: box(x, y, False)),
    ("sky", 1000, 700, sky),
    ("squares", 500, 500, lambda x, y: squares(x, y, 9.23, 0.84)),
]:
    with open(name + ".pgm", "wb") as file:
        file.write(b"P5\n%d %d\n255\n" % (w, h))
        file.write(bytes(round(tone(x, y)) for y in range(h) for x in range(w)))
```

## 2027-01-07, at 64ebeb3
A second review of the same code, which looked where the first didn't. I found three more bugs, again all in deciding what to smooth. Every page was generated. No real scan was tried, and nor were refused permissions, since I ran as root.

What I tried, besides what's below:
- Colored inks and papers, negatives, white type on tints, full paragraphs on tints, striped tables, frames, drop shadows, inset captions, typewritten pages, bent pages and pages that had been JPEGs.
- 500 random photographs, and 700 tints with lettering, rules or frames, in gray, color and black and white. Every tint's region kept its tone within one level.
- Pages of 1 by 50 million pixels and the reverse, and ones of up to 269 million. The slowest was a broadsheet whose very faint tint broke into 1,081 regions, at 15 seconds.
- Limits on file size and open files, a closed or full standard output, 255-byte and non-UTF-8 names, two runs with one OUT, and undot's own output as a scan. One core, or valgrind's processor without AVX-512, gave the same bytes.

### Bugs, worst first
They're numbered on from the first review's, and the script at the end makes the inputs. Each gives exit 0, with no warning.

6. **A regular detail in a photograph, such as a building's windows or a checked cloth, is erased.**
   - Input: windows.pgm, a photograph printed with one screen, 4.51 apart, that shows a wall of windows 18 pixels apart. Each window is itself made of dots.
   - Right: one region at 4.51, with the windows still there. It's the printed dots that are to go (SPEC.md), one screen is measured for each photograph (NOTES.md), and the list gives the dots' true spacing (rule 5). wide_windows.pgm, with windows 30 apart, comes out that way.
   - Got: a second region, `266 171 361 361 18.72 0.0`, in which the wall is a blank gray square. The 200 by 200 pixels at 350, 250 run from 152 to 168, against 45 to 214 for wide_windows.pgm.
   - I saw it with details from 8 to 24 pixels apart, which is up to 1 mm at 600 dpi and 2 mm at 300, and screens from 3.53 to 7.06. With blur and grain, a false region was listed in 14 of 21 tries with windows of mixed tones whose rows widen, 14 with checks, and 12 with only about 8 by 8 windows. In one with a building at each side, the highlights between them were flattened too.
7. **A finely detailed part of a photograph keeps its dots, if it reaches the photograph's edge.**
   - Input: steps.pgm, a photograph with one screen, whose lower half is a flight of steps, 14 pixels apart.
   - Right: the region `45 45 810 610`, with the dots gone from all of it (rule 5), as in wide_steps.pgm, whose steps are 28 apart.
   - Got: `45 45 810 320`. The upper half is smooth, and the lower half is as it was scanned.
   - With blur and grain, stripes 3 dots apart kept their dots in 14 of 15 tries, on screens from 3.53 to 9.23. So did stripes up to 6 dots apart in some, and irregular detail like foliage in soft scans of screens at 3.53 and 4.51. Sometimes the part comes out in smooth and dotted blocks, inside a region that lists the whole photograph.
8. **Some letters of a dot-matrix headline are blurred, and others aren't.**
   - Input: headline.pgm, which is "1986 1986" in strokes three dots wide, from a printer with 72 dots to the inch, scanned at 600 dpi.
   - Right: no regions, and the page unchanged, since lines of type are left alone (SPEC.md, rule 2). Even an owner who wanted these dots gone would want both words alike.
   - Got: five regions, from `40 40 96 144 8.33 0.2` on. The first "1986" and the last "6" are soft and gray, and the other three digits are still black dots.
   - It also happened with DejaVu Sans Bold, printed that way at 18 to 48 points. A page of it at 24 points gave 474 regions. Type of 10 and 12 points was left alone, and so were my scans at 300 dpi.

### For the owner to decide
I saw each of these happen.
- **A line drawing's rows of small windows are erased,** at 14 to 22 pixels apart. NOTES.md warns only of meshes and of one repeated character.
- **Black type on a solid red panel is softened,** between two photographs with the same screen. NOTES.md allows that on solid ink. Yellow, orange and cyan panels were fine.
- **A PNG's mark of turning is dropped without a word.** With an eXIf chunk that says "turned", the run gives exit 0, and neither a PNG nor a TIFF OUT has the mark. README.md says that a marked scan needs a TIFF, but only a TIFF's mark is read.
- **A photograph that runs off the scan's edge keeps a rim of dots,** about half a dot wide, at 15 or 30 degrees. In cropped.pgm the top row runs from 116 to 209, and the inside from 162 to 164.
- **A photograph can be missed altogether near the fine end of "3 to 24 pixels".** It happened in soft scans at 3 and 3.53, which is 100 and 85 lines to the inch at 300 dpi. In black and white, very light or dark ones were missed at up to 6.
- **OUT named page.gif or page.pbm gets a PGM or PPM,** with exit 0, as README.md says.

### The inputs
```python
import math

def dots(x, y, spacing, dark, degrees=45):  # round dots
    c, s = (2 * math.pi / spacing * f(math.radians(degrees)) for f in (math.cos, math.sin))
    wave = (math.cos(x * c - y * s) + math.cos(x * s + y * c)) / 2
    return 235 - 205 * min(1, max(0, 2 * wave + 4 * dark - 1.5))

def photograph(x, y, detail):  # 133 lines to the inch at 600 dpi, with paper around it
    if not (50 <= x < 850 and 50 <= y < 650): return 235
    return dots(x, y, 4.51, detail or 0.35 + 0.15 * math.sin(x / 70) * math.cos(y / 50))

def windows(x, y, apart):
    if not (300 <= x < 600 and 200 <= y < 500): return photograph(x, y, None)
    return photograph(x, y, 0.85 if x % apart < apart / 2 and y % apart < apart * 0.6 else 0.2)

def steps(x, y, apart):
    return photograph(x, y, None if y < 350 else 0.75 if y % apart < apart / 2 else 0.25)

def headline(x, y):  # "1986 1986" from a dot-matrix printer, with 72 dots to the inch
    (column, dx), (row, dy) = divmod(x - 50, 600 / 72), divmod(y - 50, 600 / 72)
    place, column = divmod(int(column), 12)
    if not (0 <= place < 9 and column < 9 and 0 <= row < 15): return 235
    shape = [0o26227, 0o75717, 0o75757, 0o74757, 0][place % 5]
    if not shape >> (14 - int(row) // 3 * 3 - column // 3) & 1: return 235
    return 235 - 205 * min(1, max(0, 4.1 - math.hypot(dx - 4.17, dy - 4.17)))

for name, w, h, tone in [
    ("windows", 900, 700, lambda x, y: windows(x, y, 18)),
    ("wide_windows", 900, 700, lambda x, y: windows(x, y, 30)),
    ("steps", 900, 700, lambda x, y: steps(x, y, 14)),
    ("wide_steps", 900, 700, lambda x, y: steps(x, y, 28)),
    ("headline", 1000, 230, headline),
    ("cropped", 500, 400, lambda x, y: dots(x, y, 9.23, 0.4, 15)),
]:
    with open(name + ".pgm", "wb") as file:
        file.write(b"P5\n%d %d\n255\n" % (w, h))
        file.write(bytes(round(tone(x, y)) for y in range(h) for x in range(w)))
```
