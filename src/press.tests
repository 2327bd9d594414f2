// A pretend printing press and scanner, which make the pages that tests use.
import math { tau }
import random
import vectors { vec2 }
import ./mask { Mask }
import ./picture { Picture, Rect }
import ./scan { Scan }
import ./screen { Screen }

pub const paper = 235
pub const ink = 25

pub fn rect(left: Int, top: Int, width: Int, height: Int) -> Rect {
  Rect { left, top, right: left + width, bottom: top + height }
}

pub fn mask_of(window: Rect, is_in: fn(Int, Int) -> Bool) -> Mask {
  var cells = Mask.empty(window)
  for y in window.top..window.bottom { cells.set_row(y, x => is_in(x, y)) }
  cells
}

pub fn blank_page(width: Int, height: Int) -> Picture {
  Picture { width, height, channels: 1, samples: List.filled(width * height, u8(paper)) }
}

pub fn static_page(width: Int, height: Int, channels: Int, seed: Int) -> Picture {
  var rng = random.new(seed)
  Picture { width, height, channels, samples: rng.bytes(width * channels * height) }
}

// The tone at a point between a gray picture's pixels.
pub fn tone_between(gray: Picture, x: F64, y: F64) -> F64 {
  (left, top) = (x.to_int_clamped(0, gray.width - 2), y.to_int_clamped(0, gray.height - 2))
  (across, down) = (x - F64(left), y - F64(top))
  (upper, lower) = (gray.row(top), gray.row(top + 1))
  (1.0 - down) * ((1.0 - across) * F64(upper[left]) + across * F64(upper[left + 1]))
    + down * ((1.0 - across) * F64(lower[left]) + across * F64(lower[left + 1]))
}

// The angle is counterclockwise from the horizontal.
pub fn square_screen(spacing: F64, degrees: F64) -> Screen {
  u = vec2(degrees.to_radians().cos(), -degrees.to_radians().sin()).scale(spacing)
  Screen { u, v: u.perpendicular() }
}

// A scanner averages over each pixel, and this is how many points stand for that. Far fewer would
// add a moire of their own, which no filter of one repeat removes.
const points = 34

// Prints wherever `is_inked` says.
pub fn print(edit page: Picture, area: Rect, is_inked: fn(F64, F64) -> Bool) {
  for y in area.top..area.bottom {
    for x in area.left..area.right {
      var inked = 0
      for i in 0..points {
        across = (F64(i) + 0.5) / F64(points)
        down = (F64(i * 13 % points) + 0.5) / F64(points)
        inked += Int(is_inked(F64(x) + across, F64(y) + down))
      }

      edit pixel = page.samples[y * page.width + x]
      pixel = u8(pixel - (Int(pixel) - ink) * inked / points)
    }
  }
}

// Dots are round in the highlights, touch at a darkness of 0.5, and leave round holes above that.
pub fn is_dot(screen: Screen, x: F64, y: F64, darkness: F64) -> Bool {
  area = screen.u.cross(screen.v)
  (a, b) = (vec2(x, y).cross(screen.v) / area, screen.u.cross(vec2(x, y)) / area)
  (tau * a).cos() + (tau * b).cos() > 2.0 - 4.0 * darkness
}

// Oval dots join in chains along `u` well before they touch sideways. With an `ovalness` of 2, they
// do so from a darkness of a third to two thirds.
pub fn is_oval_dot(screen: Screen, x: F64, y: F64, darkness: F64, ovalness: F64) -> Bool {
  steps = screen.steps_in(vec2(x, y))
  wave = (tau * steps.x).cos() + ovalness * (tau * steps.y).cos()
  wave > (1.0 + ovalness) * (1.0 - 2.0 * darkness)
}

pub fn print_tint(edit page: Picture, area: Rect, screen: Screen, darkness: F64) {
  print(edit page, area, (x, y) => is_dot(screen, x, y, darkness))
}

// Parallel lines, as in an engraving.
pub fn print_hatching(edit page: Picture, area: Rect, spacing: F64, degrees: F64) {
  across = square_screen(1.0 / spacing, degrees).v
  print(edit page, area, (x, y) => vec2(x, y).dot(across).floor_mod(1.0) < 0.35)
}

// Lines that follow a screen's rows of dots, or its diagonals, and lie on one in every `rows`.
// `width` is a share of the way from one line to the next, and `offset` of the way to the next row.
pub data Hatching { rows: Int, is_diagonal: Bool, is_crossed: Bool, width: F64, offset: F64 }

// The dots are where `print_photograph` puts them.
pub fn print_in_step(edit page: Picture, area: Rect, screen: Screen, lines: Hatching) {
  print(edit page, area, (x, y) => {
    steps = screen.steps_in(vec2(x - 0.5, y - 0.5))
    (a, b) = if lines.is_diagonal {
      (steps.x + steps.y, steps.x - steps.y)
    } else {
      (steps.x, steps.y)
    }

    [a, b][..if lines.is_crossed { 2 } else { 1 }].any(row => {
      ((row - lines.offset) / F64(lines.rows) + lines.width / 2.0).floor_mod(1.0) < lines.width
    })
  })
}

// Two sets of lines, each a tenth as wide as they're apart, with a margin of paper.
pub fn cross_hatching(spacing: F64, degrees: F64, crossing: F64, inset: Int) -> Picture {
  sets = [degrees, degrees + crossing].map(angle => square_screen(1.0 / spacing, angle).v)
  var page = blank_page(200, 200)
  print(edit page, rect(inset, inset, 160, 160), (x, y) => {
    sets.any(across => vec2(x, y).dot(across).floor_mod(1.0) < 0.1)
  })

  add_grain(edit page, inset)
  page
}

// Letters of 5 by 7 squares, row by row.
const font: List<Text> = [
  ".###. #...# #...# ##### #...# #...# #...#",
  "##### #.... #.... ####. #.... #.... #####",
  "#...# #...# #...# ##### #...# #...# #...#",
  "..#.. ..... .##.. ..#.. ..#.. ..#.. .###.",
  "..... ..... ##.#. #.#.# #.#.# #.#.# #.#.#",
  "..... ..... .###. #...# #...# #...# .###.",
  "..... ..... #.##. ##..# #.... #.... #....",
  ".#... .#... ###.. .#... .#... .#..# ..##.",
  "..... ..... ..... ..... ..... ..... .....",
]

pub const all_letters = font.size

// Lines from a typewriter, whose strokes are `stroke` pixels thick. It uses the font's first
// `letters` letters, so with 1 it types the same one over and over.
pub fn print_type(edit page: Picture, area: Rect, stroke: F64, letters: Int, seed: Int) {
  var rng = random.new(seed)
  text = List.filled_by(997, _ => rng.below(letters))
  print(edit page, area, (x, y) => {
    column = ((x - F64(area.left)) / stroke).to_int() else panic("off the page")
    row = ((y - F64(area.top)) / stroke).to_int() else panic("off the page")
    letter = font[text[(row / 10 * 61 + column / 6) % text.size]]
    row % 10 < 7 and column % 6 < 5 and letter[row % 10 * 6 + column % 6] == '#'
  })
}

// Digits of 3 by 5 squares, with an octal digit for each row.
const digits: List<Text> = [
  "75557", "26227", "71747", "71717", "55711", "74717", "74757", "71111", "75757", "75717",
]

// Fills the area with mixed digits or letters, one at each point of the `grid`. They're `height`
// as tall as they're apart.
pub fn print_table(
  edit page: Picture,
  area: Rect,
  grid: Screen,
  height: F64,
  has_letters: Bool,
  seed: Int,
) {
  var rng = random.new(seed)
  text = List.filled_by(997, _ => rng.below(if has_letters { all_letters - 1 } else { 10 }))
  (across, down) = if has_letters { (5, 7) } else { (3, 5) }
  print(edit page, area, (x, y) => {
    steps = grid.steps_in(vec2(x - F64(area.left), y - F64(area.top)))
    place = (61.0 * steps.y.floor() + steps.x.floor()).to_int() else panic("off the page")
    inside = steps.map(step => step.floor_mod(1.0) * F64(down) / height)
    (column, row) = (inside.x.to_int_clamped(0, across), inside.y.to_int_clamped(0, down))
    character = text[place.floor_mod(text.size)]
    if column == across or row == down { return false }
    if has_letters { return font[character][row * 6 + column] == '#' }
    (digits[character][row] >> (2 - column)) & 1 == 1
  })
}

// Changes the tone of the ink, and that of the paper in each column.
pub fn retone(edit page: Picture, new_ink: Int, new_paper: fn(Int) -> Int) {
  for at, edit tone in page.samples {
    tone = u8(new_ink + (Int(tone) - ink) * (new_paper(at % page.width) - new_ink) / (paper - ink))
  }
}

// Blurs it as a scanner's lens does, by about a pixel each way.
pub fn softened(page: Picture) -> Picture {
  samples = List.filled_by(page.samples.size, at => {
    var total = 8
    for (dy, down) in [(-1, 1), (0, 2), (1, 1)] {
      row = page.row((at / page.width + dy).clamp(0, page.height - 1))
      for (dx, across) in [(-1, 1), (0, 2), (1, 1)] {
        total += down * across * row[(at % page.width + dx).clamp(0, page.width - 1)]
      }
    }

    u8(total / 16)
  })

  Picture { ..page, samples }
}

// Adds the grain of paper and the noise of a scanner.
pub fn add_grain(edit page: Picture, seed: Int) {
  var rng = random.new(seed)
  for edit sample in page.samples { sample = u8(Int(sample) + rng.between(-6, 6)) }
}

// A page of up to `max_side` pixels each way, with photographs, tints, type and solid ink thrown
// onto it anywhere. They overlap, touch and run off the page far more often than on a real one.
pub fn jumbled_page(max_side: Int, seed: Int) -> Picture {
  var rng = random.new(seed)
  var page = blank_page(rng.between(max_side / 3, max_side), rng.between(max_side / 3, max_side))
  for piece in 0..rng.between(1, 7) {
    (width, height) = (rng.between(30, page.width + 30), rng.between(30, page.height + 30))
    area =
      rect(rng.below(page.width) - width / 2, rng.below(page.height) - height / 2, width, height)
    screen = square_screen(3.0 + 17.0 * rng.float().powi(3), F64(15 * rng.below(6)) + rng.float())
    (darkness, swing) = (0.15 + 0.7 * rng.float(), F64(rng.below(2)) * rng.float())
    small = rect(area.left + width / 4, area.top + height / 3, width / 2, height / 4)
    match if piece == 0 { 0 } else { rng.below(6) } {
      0..=2 => print_photograph(edit page, area.within(page.bounds()), screen, darkness, swing)
      3 => print_photograph(edit page, small.within(page.bounds()), screen, darkness.round(), 1.0)
      else => print_type(edit page, small.within(page.bounds()), 1.0 + 3.0 * darkness, 8, seed)
    }
  }

  if rng.below(3) == 0 { page = yellowed(page) }
  if rng.below(4) > 0 { add_grain(edit page, seed) }
  page
}

// Hides what was there. The darkness varies by `swing`, which can make shadows and highlights.
pub fn print_photograph(edit page: Picture, area: Rect, screen: Screen, darkness: F64, swing: F64) {
  for y in area.top..area.bottom {
    for x in area.left..area.right {
      steps = screen.steps_in(vec2(F64(x), F64(y)))
      here = darkness + swing * (F64(x) / 37.0).sin() * (F64(y) / 29.0).cos()
      wave = (tau * steps.x).cos() + (tau * steps.y).cos() - 2.0 + 4.0 * here
      page.samples[y * page.width + x] = u8((130.0 - 150.0 * wave).to_int_clamped(ink, paper))
    }
  }
}

pub fn in_gray(page: Picture) -> Picture { Scan.of(page).read_gray(page.bounds()) }

pub fn yellowed(gray: Picture) -> Picture {
  var samples = List<u8>()
  for tone in gray.samples { samples.extend([tone, tone - 10, tone / 2]) }
  Picture { ..gray, channels: 3, samples }
}

pub fn samples_in(page: Picture, area: Rect) -> List<u8> {
  var samples = List<u8>()
  for y in area.top..area.bottom {
    samples.extend(page.row(y)[area.left * page.channels..area.right * page.channels])
  }

  samples
}

pub fn mean(tones: [u8]) -> F64 { F64(tones.sum(tone => Int(tone))) / F64(tones.size) }

// The standard deviation. It's about 85 for dots of a middle tone, and 0 once they're quite gone.
pub fn roughness(tones: [u8]) -> F64 {
  average = mean(tones)
  (tones.sum(tone => (F64(tone) - average).powi(2)) / F64(tones.size)).sqrt()
}
