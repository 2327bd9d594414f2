// The scanned page, which is looked at a piece at a time.
import cpu/simd512
import ./picture { Channels, Picture, Rect }

pub type Scan { pub readonly bounds: Rect, pub readonly channels: Channels, page: Picture }

pub fn Scan.of(take page: Picture) -> Scan {
  Scan { bounds: page.bounds(), channels: page.channels, page }
}

// Returns a piece of the page that has all of `area`. If that sticks out of the page, the piece has
// whatever is mirrored there, so `Picture.copy_block` gives the same as it would for the whole
// page.
pub fn Scan.read(self, area: Rect) -> Picture {
  piece = area.mirrored_into(@bounds)
  var samples = List<u8>()
  for y in piece.top..piece.bottom { samples.extend(@page.run(y, piece.left, piece.right)) }
  Picture.at(piece, @channels, samples)
}

// Like `read`, but it mixes the colors, since finding the dots needs only one channel.
pub fn Scan.read_gray(self, area: Rect) -> Picture {
  if @channels == 1 { return @read(area) }

  // A few rows at a time stay in the cache.
  piece = area.mirrored_into(@bounds)
  var samples = List.filled(piece.width() * piece.height(), u8(0))
  for band in piece.bands(8) {
    color = @read(band)
    for y in band.top..band.bottom {
      edit out = samples[piece.index(piece.left, y)..][..piece.width()]
      mix_colors(color.run(y, piece.left, piece.right), edit out)
    }
  }

  Picture.at(piece, 1, samples)
}

simd fn mix_colors(row: [u8], edit out: [u8]) {
  require row.size == 3 * out.size

  simd512.enable()
  for x in 0..out.size {
    out[x] = u8((u16(row[3 * x]) + 2 * u16(row[3 * x + 1]) + row[3 * x + 2] + 2) / 4)
  }
}
