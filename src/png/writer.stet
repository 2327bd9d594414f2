// Writes a PNG file as its rows come.
import crc
import gzip
import io
import ../format { png_signature }
import ../picture { Channels, Rect }
import ../tags { Tags }
import ./filters { Filter }

// The pixels are cut into chunks of this many bytes.
const chunk_size = 1 << 16

// Passes `add` the file of a page. `fill` has to pass its own argument all the rows, from the top
// down and any number at a time.
pub fn write<E>(
  page: Rect,
  channels: Channels,
  tags: Tags,
  add: fn([u8]) fails io.Error,
  fill: fn(fn([u8]) fails io.Error) fails E | io.Error,
) fails E | io.Error {
  kind: u8 = if channels == 1 { 0 } else { 2 }
  size = concat([u32(page.width()).be_bytes(), u32(page.height()).be_bytes()])
  add(concat([png_signature, chunk("IHDR", size + [8, kind, 0, 0, 0]), tag_chunks(tags)]))

  var compressor = gzip.Compressor.new(:zlib), packed = List<u8>()
  var above = List.filled(page.width() * channels, u8(0))
  fill(rows => {
    compressor.write(filtered(rows, above, channels), edit packed)
    above.copy_from(rows.last_items(above.size))

    whole = packed.size - packed.size % chunk_size
    for piece in packed[..whole].chunks(chunk_size) { add(chunk("IDAT", piece)) }
    packed.remove_range(0, whole)
  })

  compressor.finish(edit packed)
  add(chunk("IDAT", packed) + chunk("IEND", ""))
}

fn tag_chunks(tags: Tags) -> List<u8> {
  var chunks = List<u8>()
  if not tags.profile.is_empty() {
    chunks += chunk("iCCP", concat(["ICC profile", [0, 0], deflated(tags.profile)]))
  }

  if tags.resolution is some(resolution) {
    (across, down) = resolution.in_whole_numbers()
    unit: u8 = if resolution.unit is :unknown { 0 } else { 1 }
    chunks += chunk("pHYs", concat([across.be_bytes(), down.be_bytes(), [unit]]))
  }

  chunks
}

pub fn deflated(bytes: [u8]) -> List<u8> {
  var packed = List<u8>()
  gzip.Compressor.new(:zlib).compress_to(piece => packed.extend(piece), add => add(bytes))
  packed
}

pub fn chunk(name: Str, body: [u8]) -> List<u8> {
  checksum = crc.crc32(crc.crc32(0, name), body)
  concat([u32(body.size).be_bytes(), name, body, checksum.be_bytes()])
}

// Each row gets the filter that leaves its differences smallest, as in most image editors.
fn filtered(rows: [u8], first_above: [u8], channels: Channels) -> List<u8> {
  stride = first_above.size
  var out = List<u8>(), differences = List.filled(stride, u8(0))
  for at in 0..rows.size by stride {
    row = rows[at..][..stride]
    above = if at == 0 { first_above } else { rows[at - stride..at] }
    best = Filter.all.min_by(filter => {
      filter.apply(row, above, channels, edit differences)
      differences.sum(difference => Int(i8.wrap(difference)).abs())
    }) else never

    best.apply(row, above, channels, edit differences)
    out.push(u8(Int(best)))
    out.extend(differences)
  }

  out
}
