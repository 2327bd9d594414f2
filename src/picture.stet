// A picture in memory: a whole page, or a part that was cut from one.

// Netpbm's own tools keep a width or a height in a signed 32-bit number.
pub type Length = Int where 1 <= it < 1 << 31

// One sample for each gray pixel, or three for red, green and blue.
pub type Channels = Int where it == 1 or it == 3

// The samples go row by row from the top left corner, which is at `left` and `top` on the page. All
// positions are the page's. 0 is black, and 255 is white.
pub data Picture {
  width: Length,
  height: Length,
  channels: Channels,
  samples: List<u8>,
  left: Position = 0,
  top: Position = 0,
} where samples.size == width * channels * height

type Position = Int where 0 <= it < 1 << 31

pub fn Picture.at(area: Rect, channels: Channels, take samples: List<u8>) -> Picture {
  Picture {
    width: area.width(),
    height: area.height(),
    channels,
    samples,
    left: area.left,
    top: area.top,
  }
}

// The number of samples in a row.
pub fn Picture.stride(self) -> Int { @width * @channels }

pub fn Picture.row(self, y: Int) -> [u8] { @rows(y, y + 1) }

pub fn Picture.rows(self, top: Int, bottom: Int) -> [u8] {
  @samples[(top - @top) * @stride()..(bottom - @top) * @stride()]
}

// The samples of a row from column `left` up to `right`.
pub inline fn Picture.run(self, y: Int, left: Int, right: Int) -> edit [u8] {
  @samples[(y - @top) * @stride()..][..@stride()][
    (left - @left) * @channels..(right - @left) * @channels
  ]
}

// Whether any of its samples in the area is neither pure black nor pure white.
pub fn Picture.has_grays(self, area: Rect) -> Bool {
  claim never panics

  part = area.within(@bounds())
  for y in part.top..part.bottom {
    if @run(y, part.left, part.right).any(tone => 0 < tone < 255) { return true }
  }

  false
}

// The sample at a position on the page, where `column` counts samples and not pixels. Beyond the
// picture's edges, it's the mirror image's.
pub spec fn Picture.tone(self, column: Int, y: Int) -> Int {
  opaque

  claim 0 <= result <= 255

  row = mirror_of(y - @top, @height) * (@width * @channels)
  @samples.get(row + in_row(column - @left * @channels, @width, @channels)) else 0
}

spec fn in_row(column: Int, width: Int, channels: Int) -> Int {
  require width > 0, channels > 0

  mirror_of(column.floor_div(channels), width) * channels + column.floor_mod(channels)
}

spec fn mirror_of(position: Int, size: Int) -> Int {
  opaque

  require size > 0
  claim 0 <= result < size
  claim if 0 <= position < size { result == position }

  folded = position.floor_mod(2 * size)
  if folded < size { folded } else { 2 * size - 1 - folded }
}

// Copies `area` into rows that are `stride` samples apart. Whatever lies beyond the picture's edge
// is filled in with its mirror image. That keeps the average tone near the edge, which repeating
// the last pixel wouldn't.
pub fn Picture.copy_block(self, area: Rect, stride: Size, edit out: [u8]) {
  spec size = area.width() * @channels
  require area.is_near_page()
  require area.height() == 0 or (area.height() - 1) * stride + area.width() * @channels <= out.size
  claim never panics
  claim if size <= stride { @has_block(area, area.height(), stride, out) }

  (left, run) = (area.left - @left, area.width() * @channels)
  is_inside = 0 <= left and left + area.width() <= @width
  for y in 0..area.height() {
    row = @row(@top + mirrored(area.top + y - @top, @height))
    edit to = out[y * stride..][..run]
    if is_inside {
      to.copy_from(row[left * @channels..][..run])
    } else {
      copy_mirrored(row, @channels, left, edit to)
    }

    prove every at in 0..run {
      to[at] == row.get(in_row(left * @channels + at, @width, @channels))
    }

    prove every at in 0..run {
      out[y * stride + at] == @tone(area.left * @channels + at, area.top + y)
    } by {
      unfold @tone(area.left * @channels + at, area.top + y)
    }
  }
}

// Whether `out` has the area's first rows, `stride` samples apart.
pub spec fn Picture.has_block(self, area: Rect, rows: Int, stride: Int, out: [u8]) -> Bool {
  every y in 0..rows {
    every at in 0..(area.right - area.left) * @channels {
      Int(out.get(y * stride + at) else 0) == @tone(area.left * @channels + at, area.top + y)
    }
  }
}

fn copy_mirrored(row: [u8], channels: Channels, left: Int, edit out: [u8]) {
  proved require row.size >= channels, out.size % channels == 0, left.abs() <= 1 << 34
  claim never panics
  claim every at in 0..out.size {
    out[at] == row.get(in_row(left * channels + at, row.size / channels, channels))
  }

  (width, count) = (row.size / channels, out.size / channels)
  first_inside = (-left).clamp(0, count)
  end_inside = (width - left).clamp(first_inside, count)
  if first_inside < end_inside {
    inside = row[(left + first_inside) * channels..(left + end_inside) * channels]
    out[first_inside * channels..end_inside * channels].copy_from(inside)
  }

  copy_by_pixels(row, channels, left, 0, first_inside, edit out)
  copy_by_pixels(row, channels, left, end_inside, count, edit out)
}

// Fills in the pixels of `out` from `from` up to `to`.
fn copy_by_pixels(row: [u8], channels: Channels, left: Int, from: Int, to: Int, edit out: [u8]) {
  spec width = row.size / channels
  proved require row.size >= channels,
    0 <= from <= to,
    to * channels <= out.size,
    left.abs() <= 1 << 34
  claim never panics
  claim every at in 0..out.size {
    if from * channels <= at < to * channels {
      out[at] == row.get(in_row(left * channels + at, width, channels))
    } else {
      out[at] == (old out)[at]
    }
  }

  for x in from..to {
    source = mirrored(left + x, row.size / channels)

    for channel in 0..channels {
      out[x * channels + channel] = row[source * channels + channel]
    }
  }
}

fn mirrored(position: Int, size: Int) -> Int {
  require size > 0
  claim result == mirror_of(position, size)
  claim 0 <= result < size
  claim if 0 <= position < size { result == position }

  if 0 <= position < size { return position }
  folded = position.floor_mod(2 * size)
  if folded < size { folded } else { 2 * size - 1 - folded }
}

test mirrored {
  -1, 3 => 0
  -3, 3 => 2
  -4, 3 => 2
  3, 3  => 2
  9, 1  => 0
}

// The pixels from `left` and `top` up to, but not including, `right` and `bottom`.
pub data Rect { left: Int, top: Int, right: Int, bottom: Int } where left <= right and top <= bottom

// Whether it's close enough to any page that arithmetic on it can't overflow.
pub fn Rect.is_near_page(self) -> Bool {
  -(1 << 33) <= @left and -(1 << 33) <= @top and @right <= 1 << 33 and @bottom <= 1 << 33
}

// Whether it's where some page could have it, even if it sticks out by a cell or a tile.
pub fn is_on_a_page(area: Rect) -> Bool {
  0 <= area.left and 0 <= area.top and area.right <= 1 << 32 and area.bottom <= 1 << 32
}

pub fn is_page(area: Rect) -> Bool {
  area.left == 0 and area.top == 0 and 0 < area.right < 1 << 31 and 0 < area.bottom < 1 << 31
}

pub fn Rect.width(self) -> Int { @right - @left }
pub fn Rect.height(self) -> Int { @bottom - @top }

pub fn Picture.bounds(self) -> Rect {
  Rect { left: @left, top: @top, right: @left + @width, bottom: @top + @height }
}

pub fn Rect.is_empty(self) -> Bool { @left == @right or @top == @bottom }

pub fn Rect.has(self, x: Int, y: Int) -> Bool { @left <= x < @right and @top <= y < @bottom }

pub fn Rect.grown(self, by: Size) -> Rect {
  Rect { left: @left - by, top: @top - by, right: @right + by, bottom: @bottom + by }
}

pub fn Rect.scaled(self, by: Size) -> Rect {
  Rect { left: @left * by, top: @top * by, right: @right * by, bottom: @bottom * by }
}

// The part that's inside `limit`, which is empty if they don't overlap.
pub fn Rect.within(self, limit: Rect) -> Rect {
  Rect {
    left: @left.clamp(limit.left, limit.right),
    top: @top.clamp(limit.top, limit.bottom),
    right: @right.clamp(limit.left, limit.right),
    bottom: @bottom.clamp(limit.top, limit.bottom),
  }
}

// The part that's inside `limit`, with all that the rest mirrors there.
pub fn Rect.mirrored_into(self, limit: Rect) -> Rect {
  Rect {
    left: min(@left, 2 * limit.right - @right),
    top: min(@top, 2 * limit.bottom - @bottom),
    right: max(@right, 2 * limit.left - @left),
    bottom: max(@bottom, 2 * limit.top - @top),
  }.within(limit)
}

pub fn Rect.contains(self, other: Rect) -> Bool { other.within(self) == other }

// The smallest rectangle around both.
pub fn Rect.joined(self, other: Rect) -> Rect {
  Rect {
    left: min(@left, other.left),
    top: min(@top, other.top),
    right: max(@right, other.right),
    bottom: max(@bottom, other.bottom),
  }
}

pub fn Rect.overlaps(self, other: Rect) -> Bool {
  @left < other.right and other.left < @right and @top < other.bottom and other.top < @bottom
}

// The square cells that it touches, counted from the page's corner.
pub fn Rect.in_cells(self, size: Size) -> Rect {
  Rect {
    left: @left.floor_div(size),
    top: @top.floor_div(size),
    right: @right.ceil_div(size),
    bottom: @bottom.ceil_div(size),
  }
}

// Cuts it into bands of `height` rows. The last may have fewer.
pub fn Rect.bands(self, height: Size) -> List<Rect> {
  require height > 0, height <= 1 << 32, @is_near_page()
  claim never panics
  claim result.size == @height().ceil_div(height)
  claim every i, band in result {
    band.left == @left
      and band.right == @right
      and band.top == @top + i * height
      and band.bottom == min(band.top + height, @bottom)
  }

  List.filled_by(@height().ceil_div(height), i => {
    Rect { ..self, top: @top + i * height, bottom: min(@top + (i + 1) * height, @bottom) }
  })
}

// Where a point comes when the rectangle is read row by row.
pub fn Rect.index(self, x: Int, y: Int) -> Int { (y - @top) * @width() + x - @left }

// Replaces the pixels of `area` with the samples of `patch`, which go row by row.
pub fn Picture.paste(edit self, area: Rect, patch: [u8]) {
  require @left <= area.left, area.right <= @left + @width
  require @top <= area.top, area.bottom <= @top + @height
  claim @is_same_outside(old self, [area])

  run = area.width() * @channels
  for y in area.top..area.bottom {
    invariant @is_same_outside(old self, [area])

    start = (y - @top) * @stride() + (area.left - @left) * @channels
    @samples[start..start + run].copy_from(patch[(y - area.top) * run..][..run])
  }
}

// Whether the pictures have one shape, and every pixel that's in none of the areas is the same.
pub spec fn Picture.is_same_outside(self, other: Picture, areas: [Rect]) -> Bool {
  @width == other.width
    and @height == other.height
    and @channels == other.channels
    and @left == other.left
    and @top == other.top
    and every y in 0..@height {
      every x in 0..@width {
        every channel in 0..@channels {
          areas.any(area => area.has(@left + x, @top + y))
            or @sample(x, y, channel) == other.sample(x, y, channel)
        }
      }
    }
}

// Whether each row is what the page has in the same place. The page's rows have `stride` samples.
pub spec fn Picture.is_cut_from(self, page: [u8], stride: Int) -> Bool {
  has_rows(@samples, @height, @width * @channels, page, @top * stride + @left * @channels, stride)
}

// Whether each pixel that's in none of the areas is what the page has in the same place.
pub spec fn Picture.is_page_outside(self, page: [u8], stride: Int, areas: [Rect]) -> Bool {
  every y in 0..@height {
    every x in 0..@width {
      every channel in 0..@channels {
        areas.any(area => area.has(@left + x, @top + y))
          or @sample(x, y, channel)
            == page.get((@top + y) * stride + (@left + x) * @channels + channel)
      }
    }
  }
}

pub proof fn edited_cut(cut: Picture, edited: Picture, page: [u8], stride: Int, areas: [Rect]) {
  require cut.is_cut_from(page, stride), edited.is_same_outside(cut, areas)
  claim edited.is_page_outside(page, stride, areas)
}

// Whether `samples` begins with `count` rows of `size`, which the page has `stride` apart from
// `start` on.
pub spec fn has_rows(
  samples: [u8],
  count: Int,
  size: Int,
  page: [u8],
  start: Int,
  stride: Int,
) -> Bool {
  every y in 0..count {
    every at in 0..size {
      samples.get(y * size + at) == page.get(start + y * stride + at)
    }
  }
}

pub spec fn Picture.sample(self, x: Int, y: Int, channel: Int) -> u8? {
  @samples.get(y * (@width * @channels) + x * @channels + channel)
}
