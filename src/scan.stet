// The scanned page, which is looked at a piece at a time.
//
// A piece is read from the file each time that it's needed. The system has the file in its cache,
// so that's about as fast as keeping a copy, and takes far less memory.
import cpu/simd512
import ./contents { Contents }
import ./netpbm
import ./picture { Channels, Picture, Rect, has_rows, is_page }

// The samples are in `contents` from `start` on.
pub type Scan {
  pub readonly bounds: Rect,
  pub readonly channels: Channels,
  contents: Contents,
  start: Size,
}
  claim is_page(@bounds)
  claim @start + @bounds.right * @channels * @bounds.bottom <= @contents.size

// Whether all that has been read of the scan agrees with `file`. A proof can't know that a file
// stays as it is, so claims about the scan's pixels have this as their condition.
pub spec fn Scan.is_read_from(self, file: [u8]) -> Bool { @contents.is_read_from(file) }

// The page's samples, row by row.
pub spec fn Scan.samples(self, file: [u8]) -> [u8] {
  all = @contents.bytes(file)
  all[min(@start, all.size)..]
}

// The number of samples in a row.
pub fn Scan.stride(self) -> Int { @bounds.width() * @channels }

pub fn Scan.of(take page: Picture) -> Scan {
  require page.left == 0, page.top == 0
  claim every file: List<u8> { result.samples(file) == page.samples }
  claim result.bounds == page.bounds() and result.channels == page.channels

  (bounds, channels) = (page.bounds(), page.channels)
  Scan { bounds, channels, contents: Contents.of(take page.samples), start: 0 }
}

// A file with a longer header than this, or more blanks after its last pixel, is read whole.
const max_extra_bytes = 4096

// Returns none unless it's an ordinary file with a gray or color page, and nothing is wrong with
// it.
pub fn Scan.open(path: Path) -> Scan? {
  claim never panics

  contents = try Contents.open(path)
  size = contents.size
  {
    layout = try netpbm.locate(contents.read(0, min(size, max_extra_bytes)), size)
    if size - layout.end > max_extra_bytes { return none }
    if not netpbm.is_padding(contents.read(layout.end, size - layout.end)) { return none }

    bounds = Rect { left: 0, top: 0, right: layout.width, bottom: layout.height }
    Scan { bounds, channels: layout.channels, contents, start: layout.start }
  } catch _ {
    none
  }
}

// Fails if the pieces that were read might not all be of one page.
pub fn Scan.confirm_unchanged(self) { @contents.confirm_unchanged() }

// A call on the system takes about as long as copying this many bytes.
const bytes_per_call = 4096

// Whether the area has any of the page's pixels, or of their mirror images.
pub fn Scan.can_read(self, area: Rect) -> Bool {
  area.is_near_page() and not area.mirrored_into(@bounds).is_empty()
}

// Returns a piece of the page that has all of `area`. If that sticks out of the page, the piece has
// whatever is mirrored there, so `Picture.copy_block` gives the same as it would for the whole
// page.
pub fn Scan.read(self, area: Rect) -> Picture {
  require @can_read(area)
  claim never panics
  claim if succeeds { result.bounds() == @widened(area.mirrored_into(@bounds)) }
  claim if succeeds {
    result.channels == @channels
      and @bounds.contains(result.bounds())
      and result.bounds().contains(area.within(@bounds))
  }

  // Each of its rows comes from the right place.
  claim every file: List<u8> {
    if succeeds and @is_read_from(file) { result.is_cut_from(@samples(file), @stride()) }
  }

  piece = @widened(area.mirrored_into(@bounds))
  var samples = List<u8>()
  samples.reserve(piece.width() * piece.height() * @channels)
  spec size = piece.width() * @channels
  spec start = piece.top * @stride() + piece.left * @channels
  spec var rows = 0
  chunks = @in_chunks(piece)
  for done, band in chunks {
    invariant rows >= 0 and samples.size == rows * size
    invariant piece.top + rows == if done < chunks.size { chunks[done].top } else { piece.bottom }
    invariant every file: List<u8> {
      if @is_read_from(file) {
        has_rows(samples, rows, size, @samples(file), start, @stride())
      }
    }

    spec before = samples
    @append(band, edit samples)
    prove every file: List<u8> {
      if @is_read_from(file) {
        has_rows(samples, rows + band.height(), size, @samples(file), start, @stride())
      }
    } by {
      prove band.left == piece.left and band.right == piece.right and band.top == piece.top + rows
      prove band.top * @stride() + band.left * @channels == start + rows * @stride()
      prove band.height() <= 1 or size == @stride()
      more_rows(before, samples, rows, band.height(), size, @samples(file), start, @stride())
    }

    spec rows += band.height()
  }

  Picture.at(piece, @channels, samples)
}

// Like `read`, but it mixes the colors, since finding the dots needs only one channel.
pub fn Scan.read_gray(self, area: Rect) -> Picture {
  require @can_read(area)
  claim never panics
  claim if succeeds {
    result.channels == 1 and result.top == area.mirrored_into(@bounds).top
  }

  claim if succeeds {
    result.left == 0 or result.left == area.mirrored_into(@bounds).left
  }

  if @channels == 1 { return @read(area) }

  piece = area.mirrored_into(@bounds)
  var samples = List<u8>(), color = List<u8>()
  samples.reserve(piece.width() * piece.height())
  chunks = @in_chunks(@widened(piece))
  for done, band in chunks {
    invariant samples.size
      == ((if done < chunks.size { chunks[done].top } else { piece.bottom }) - piece.top)
        * piece.width()

    color.clear()
    @append(band, edit color)
    for y in band.top..band.bottom {
      invariant samples.size == (y - piece.top) * piece.width()

      samples.grow_by(piece.width(), 0)
      row = color[3 * band.index(piece.left, y)..][..3 * piece.width()]
      mix_colors(row, edit samples[piece.index(piece.left, y)..])
    }
  }

  Picture.at(piece, 1, samples)
}

// Whole rows can be read together.
fn Scan.widened(self, piece: Rect) -> Rect {
  is_wide = (@bounds.width() - piece.width()) * @channels <= bytes_per_call
  if is_wide { Rect { ..@bounds, top: piece.top, bottom: piece.bottom } } else { piece }
}

// A buffer is zeroed before it's read into, so it's best done in chunks that stay in the cache.
const chunk_size = 64 * 1024

fn Scan.in_chunks(self, piece: Rect) -> List<Rect> {
  piece.bands(
    if piece.width() < @bounds.width() { 1 } else { chunk_size.ceil_div(piece.width() * @channels) }
  )
}

// `chunk` is a part of one row, or whole rows.
fn Scan.append(self, chunk: Rect, edit samples: List<u8>) {
  spec added = chunk.width() * @channels * chunk.height()
  spec from = chunk.top * @stride() + chunk.left * @channels
  proved require @bounds.contains(chunk), chunk.height() == 1 or chunk.width() == @bounds.width()
  claim if succeeds {
    samples.size == old samples.size + added and (old samples).is_prefix_of(samples)
  }

  claim every file: List<u8> {
    if succeeds and @is_read_from(file) {
      every i in 0..added {
        samples.get(old samples.size + i) == @samples(file).get(from + i)
      }
    }
  }

  at = @bounds.index(chunk.left, chunk.top) * @channels
  @contents.append(@start + at, chunk.width() * chunk.height() * @channels, edit samples)
}

// One row, or whole rows, are a single run of the page.
proof fn more_rows(
  before: [u8],
  after: [u8],
  rows: Int,
  more: Int,
  size: Int,
  page: [u8],
  start: Int,
  stride: Int,
) {
  require rows >= 0, more >= 0, size >= 0, more <= 1 or size == stride
  require before.size == rows * size, before.is_prefix_of(after)
  require has_rows(before, rows, size, page, start, stride)
  require every i in 0..size * more {
    after.get(before.size + i) == page.get(start + rows * stride + i)
  }

  claim has_rows(after, rows + more, size, page, start, stride)

  prove every y in 0..rows + more {
    every at in 0..size {
      after.get(y * size + at) == page.get(start + y * stride + at)
    }
  } by {
    if y < rows {
      prove (y + 1) * size <= rows * size
    } else {
      i = (y - rows) * size + at
      prove (y - rows + 1) * size <= more * size
      prove (y - rows) * size == (y - rows) * stride
      prove after.get(before.size + i) == page.get(start + rows * stride + i)
    }
  }
}

simd fn mix_colors(row: [u8], edit out: [u8]) {
  require row.size == 3 * out.size

  simd512.enable()
  for x in 0..out.size {
    out[x] = u8((u16(row[3 * x]) + 2 * u16(row[3 * x + 1]) + row[3 * x + 2] + 2) / 4)
  }
}
