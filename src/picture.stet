// A picture in memory: a whole page, or a part that was cut from one.

// Netpbm's own tools keep a width or a height in a signed 32-bit number.
pub type Length = Int where 1 <= it < 1 << 31

// One sample for each gray pixel, or three for red, green and blue.
pub type Channels = Int where it == 1 or it == 3

// The samples go row by row from the top left corner. 0 is black, and 255 is white.
pub data Picture { width: Length, height: Length, channels: Channels, samples: List<u8> }
  where samples.size == width * channels * height

// The number of samples in a row.
pub fn Picture.stride(self) -> Int { @width * @channels }

pub fn Picture.row(self, y: Int) -> [u8] { @samples[y * @stride()..][..@stride()] }

// Fills `out` with rows of `width` pixels. Whatever lies beyond the picture's edge is filled in
// with its mirror image. That keeps the average tone near the edge, which repeating a pixel
// wouldn't.
pub inline fn Picture.copy_block(self, left: Int, top: Int, width: Size, edit out: [u8]) {
  run = width * @channels
  is_inside = 0 <= left and left + width <= @width
  for y in 0..out.size / run {
    row = @row(mirrored(top + y, @height))
    edit to = out[y * run..][..run]
    if is_inside {
      to.copy_from(row[left * @channels..][..run])
    } else {
      copy_mirrored(row, @channels, left, edit to)
    }
  }
}

fn copy_mirrored(row: [u8], channels: Channels, left: Int, edit out: [u8]) {
  (width, count) = (row.size / channels, out.size / channels)
  first_inside = (-left).clamp(0, count)
  end_inside = (width - left).clamp(first_inside, count)
  if first_inside < end_inside {
    inside = row[(left + first_inside) * channels..(left + end_inside) * channels]
    out[first_inside * channels..end_inside * channels].copy_from(inside)
  }

  for (from, to) in [(0, first_inside), (end_inside, count)] {
    for x in from..to {
      source = mirrored(left + x, width)
      for channel in 0..channels {
        out[x * channels + channel] = row[source * channels + channel]
      }
    }
  }
}

fn mirrored(position: Int, size: Int) -> Int {
  require size > 0
  claim 0 <= result < size
  claim if 0 <= position < size { result == position }

  if 0 <= position < size { return position }
  folded = position.floor_mod(2 * size)
  if folded < size { folded } else { 2 * size - 1 - folded }
}

test mirrored {
  -1, 3 => 0
  -3, 3 => 2
  -4, 3 => 2
  3, 3  => 2
  9, 1  => 0
}

// Mixes the colors, since finding the dots needs only one channel.
pub fn Picture.to_gray(self) -> Picture {
  require @channels == 3

  var samples = List.filled(@width * @height, u8(0))
  samples.parallel_chunks(@width, (start, edit out) => mix_colors(@row(start / @width), edit out))
  Picture { width: @width, height: @height, channels: 1, samples }
}

simd fn mix_colors(row: [u8], edit out: [u8]) {
  require row.size == 3 * out.size

  for x in 0..out.size {
    out[x] = u8((u16(row[3 * x]) + 2 * u16(row[3 * x + 1]) + row[3 * x + 2] + 2) / 4)
  }
}

// The pixels from `left` and `top` up to, but not including, `right` and `bottom`.
pub data Rect { left: Int, top: Int, right: Int, bottom: Int } where left <= right and top <= bottom

pub fn Rect.width(self) -> Int { @right - @left }
pub fn Rect.height(self) -> Int { @bottom - @top }

pub fn Picture.bounds(self) -> Rect { Rect { left: 0, top: 0, right: @width, bottom: @height } }

pub fn Rect.has(self, x: Int, y: Int) -> Bool { @left <= x < @right and @top <= y < @bottom }

pub fn Rect.grown(self, by: Size) -> Rect {
  Rect { left: @left - by, top: @top - by, right: @right + by, bottom: @bottom + by }
}

pub fn Rect.scaled(self, by: Size) -> Rect {
  Rect { left: @left * by, top: @top * by, right: @right * by, bottom: @bottom * by }
}

// The part that's inside `limit`, which is empty if they don't overlap.
pub fn Rect.within(self, limit: Rect) -> Rect {
  Rect {
    left: @left.clamp(limit.left, limit.right),
    top: @top.clamp(limit.top, limit.bottom),
    right: @right.clamp(limit.left, limit.right),
    bottom: @bottom.clamp(limit.top, limit.bottom),
  }
}

pub fn Rect.contains(self, other: Rect) -> Bool { other.within(self) == other }

// The smallest rectangle around both.
pub fn Rect.joined(self, other: Rect) -> Rect {
  Rect {
    left: min(@left, other.left),
    top: min(@top, other.top),
    right: max(@right, other.right),
    bottom: max(@bottom, other.bottom),
  }
}

pub fn Rect.overlaps(self, other: Rect) -> Bool {
  @left < other.right and other.left < @right and @top < other.bottom and other.top < @bottom
}

// The square cells that it touches, counted from the page's corner.
pub fn Rect.in_cells(self, size: Size) -> Rect {
  Rect {
    left: @left.floor_div(size),
    top: @top.floor_div(size),
    right: @right.ceil_div(size),
    bottom: @bottom.ceil_div(size),
  }
}

// Cuts it into bands of `height` rows. The last may have fewer.
pub fn Rect.bands(self, height: Size) -> List<Rect> {
  List.filled_by(@height().ceil_div(height), i => {
    Rect { ..self, top: @top + i * height, bottom: min(@top + (i + 1) * height, @bottom) }
  })
}

// Where a point comes when the rectangle is read row by row.
pub fn Rect.index(self, x: Int, y: Int) -> Int { (y - @top) * @width() + x - @left }

// Replaces the pixels of `area` with the samples of `patch`, which go row by row.
pub fn Picture.paste(edit self, area: Rect, patch: [u8]) {
  require 0 <= area.left, area.right <= @width, 0 <= area.top, area.bottom <= @height
  claim @is_same_outside(old self, [area])

  run = area.width() * @channels
  for y in area.top..area.bottom {
    invariant @is_same_outside(old self, [area])

    start = y * @stride() + area.left * @channels
    @samples[start..start + run].copy_from(patch[(y - area.top) * run..][..run])
  }
}

// Whether the pictures have one shape, and every pixel that's in none of the areas is the same.
pub spec fn Picture.is_same_outside(self, other: Picture, areas: [Rect]) -> Bool {
  @width == other.width
    and @height == other.height
    and @channels == other.channels
    and every y in 0..@height {
      every x in 0..@width {
        every channel in 0..@channels {
          areas.any(area => area.has(x, y)) or @sample(x, y, channel) == other.sample(x, y, channel)
        }
      }
    }
}

spec fn Picture.sample(self, x: Int, y: Int, channel: Int) -> u8? {
  @samples.get(y * (@width * @channels) + x * @channels + channel)
}
