// The scanned page, which is looked at a piece at a time.
//
// A piece is read from the file each time that it's needed. The system has the file in its cache,
// so that's about as fast as keeping a copy, and takes far less memory.
import io
import cpu/simd512
import ./netpbm
import ./picture { Channels, Picture, Rect }

pub type Scan { pub readonly bounds: Rect, pub readonly channels: Channels, source: Source }

// `start` is where the samples begin, and `stat` is from before anything was read.
type Source = in_memory(List<u8>) | in_file(file: io.File, start: Size, stat: io.Stat)

// The file couldn't be read any more, or isn't what it was when it was opened.
pub data Disturbed {}

pub fn Scan.of(take page: Picture) -> Scan {
  Scan { bounds: page.bounds(), channels: page.channels, source: :in_memory(take page.samples) }
}

// A file with a longer header than this, or more blanks after its last pixel, is read whole.
const max_extra_bytes = 4096

// Returns none unless it's an ordinary file with a gray or color page, and nothing is wrong with
// it.
pub fn Scan.open(path: Path) -> Scan? {
  {
    // Opening a pipe only to look at it would lose what's written to it.
    if io.stat(path)?.kind != :file { return none }

    file = io.open(path)
    stat = file.stat()
    size = try Size.of(stat.size)
    layout = try netpbm.locate(try file.read_exact(0, min(size, max_extra_bytes)), size)
    if size - layout.end > max_extra_bytes { return none }
    if not netpbm.is_padding(try file.read_exact(layout.end, size - layout.end)) { return none }

    bounds = Rect { left: 0, top: 0, right: layout.width, bottom: layout.height }
    Scan { bounds, channels: layout.channels, source: :in_file(file, layout.start, stat) }
  } catch _ {
    none
  }
}

// Fails if the pieces that were read might not all be of one page.
pub fn Scan.confirm_unchanged(self) {
  :in_file(file, _, stat) = @source else return
  if (file.stat() catch _ { fail Disturbed {} }) != stat { fail Disturbed {} }
}

// A call on the system takes about as long as copying this many bytes.
const bytes_per_call = 4096

// Returns a piece of the page that has all of `area`. If that sticks out of the page, the piece has
// whatever is mirrored there, so `Picture.copy_block` gives the same as it would for the whole
// page.
pub fn Scan.read(self, area: Rect) -> Picture {
  piece = @widened(area.mirrored_into(@bounds))
  var samples = List<u8>()
  samples.reserve(piece.width() * piece.height() * @channels)
  for band in @in_chunks(piece) { @append(band, edit samples) }
  Picture.at(piece, @channels, samples)
}

// Like `read`, but it mixes the colors, since finding the dots needs only one channel.
pub fn Scan.read_gray(self, area: Rect) -> Picture {
  if @channels == 1 { return @read(area) }

  piece = area.mirrored_into(@bounds)
  var samples = List<u8>(), color = List<u8>()
  samples.reserve(piece.width() * piece.height())
  for band in @in_chunks(@widened(piece)) {
    color.clear()
    @append(band, edit color)
    for y in band.top..band.bottom {
      samples.grow_by(piece.width(), 0)
      row = color[3 * band.index(piece.left, y)..][..3 * piece.width()]
      mix_colors(row, edit samples[piece.index(piece.left, y)..])
    }
  }

  Picture.at(piece, 1, samples)
}

// Whole rows can be read together.
fn Scan.widened(self, piece: Rect) -> Rect {
  is_wide = (@bounds.width() - piece.width()) * @channels <= bytes_per_call
  if is_wide { Rect { ..@bounds, top: piece.top, bottom: piece.bottom } } else { piece }
}

// A buffer is zeroed before it's read into, so it's best done in chunks that stay in the cache.
const chunk_size = 64 * 1024

fn Scan.in_chunks(self, piece: Rect) -> List<Rect> {
  piece.bands(
    if piece.width() < @bounds.width() { 1 } else { chunk_size.ceil_div(piece.width() * @channels) }
  )
}

// `chunk` is a part of one row, or whole rows.
fn Scan.append(self, chunk: Rect, edit samples: List<u8>) {
  at = @bounds.index(chunk.left, chunk.top) * @channels
  count = chunk.width() * chunk.height() * @channels
  match @source {
    :in_memory(page) => samples.extend(page[at..][..count])
    :in_file(file, start, _) => {
      end = samples.size
      samples.grow_by(count, 0)
      got = file.read_at(start + at, edit samples[end..]) catch _ { fail Disturbed {} }
      if got < count { fail Disturbed {} }
    }
  }
}

simd fn mix_colors(row: [u8], edit out: [u8]) {
  require row.size == 3 * out.size

  simd512.enable()
  for x in 0..out.size {
    out[x] = u8((u16(row[3 * x]) + 2 * u16(row[3 * x + 1]) + row[3 * x + 2] + 2) / 4)
  }
}
