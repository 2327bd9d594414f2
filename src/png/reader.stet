// Reads a PNG file.
import crc
import cursor
import ../flaw { Extent, Flaw, Side, max_pixels }
import ../format { png_signature }
import ../packing { Depth, inflate, sample_at }
import ../picture { Channels, Picture }
import ../tags { Resolution, Tags }
import ./filters { Filter, Step }

// A pixel has `samples` in the file, and `channels` on the page.
table Kind    | code: u8 | samples: Step | channels: Channels {
  gray        | 0        | 1             | 1
  color       | 2        | 3             | 3
  palette     | 3        | 1             | 3
  gray_alpha  | 4        | 2             | 1
  color_alpha | 6        | 4             | 3
}

data Header { extent: Extent, kind: Kind, depth: Depth, is_interlaced: Bool }
  where depth == 8 or kind.samples == 1

// The chunks that matter. `transparency` is the tRNS chunk's.
data Chunks {
  header: Header,
  packed: List<u8> = [],
  palette: List<u8> = [],
  transparency: List<u8> = [],
  tags: Tags = Tags {},
}

pub fn decode(take file: List<u8>) -> (Picture, Tags) {
  claim never panics
  claim if succeeds { result.0.left == 0 and result.0.top == 0 }
  claim if succeeds { result.0.width * result.0.height <= 500_000_000 }

  chunks = read_chunks(file) catch cursor.Error(_) { fail Flaw.cut_short }
  (chunks.picture(), take chunks.tags)
}

fn read_chunks(file: [u8]) -> Chunks {
  var rest = cursor.new(file)
  _ = rest.bytes(png_signature.size)
  (first, fields) = next_chunk(edit rest)
  if first != "IHDR".bytes { fail Flaw.damaged("header") }

  var chunks = Chunks { header: read_header(fields) }
  loop {
    (name, body) = next_chunk(edit rest)
    match name.utf8() else fail Flaw.damaged("list of chunks") {
      "IDAT" => chunks.packed.extend(body)
      "PLTE" => chunks.palette = copy body
      "tRNS" => chunks.transparency = copy body
      "pHYs" => chunks.tags.resolution = read_resolution(body)
      "iCCP" => if chunks.tags.profile.is_empty() { chunks.tags.profile = read_profile(body) }
      "IEND" => return chunks
      "IHDR" => fail Flaw.damaged("header")

      // A capital first letter means that the pixels can't be understood without it.
      else => if name is ['A'..='Z', ..] {
        fail Flaw.unsupported("a chunk named {name.percent_encode()}")
      }
    }
  }
}

// Returns its name and its body.
fn next_chunk(edit rest: cursor.Cursor) -> ([u8], [u8]) {
  claim if succeeds { rest.remaining() < old rest.remaining() }

  size = rest.be32()
  name = rest.bytes(4)
  body = rest.bytes(size)
  if rest.be32() != crc.crc32(crc.crc32(0, name), body) { fail Flaw.bad_checksum }
  (name, body)
}

fn read_header(fields: [u8]) -> Header {
  [_, _, _, _, _, _, _, _, bits, code, 0, 0, interlacing] = fields else fail Flaw.damaged("header")
  if bits == 16 { fail Flaw.unsupported("16-bit samples") }

  kind = Kind.all.first_where(kind => kind.code == code) else fail Flaw.damaged("header")
  depth = Depth.of(bits) else fail Flaw.damaged("header")
  if interlacing > 1 or (depth < 8 and kind.samples > 1) { fail Flaw.damaged("header") }

  extent = Extent.of(fields.load_be32(0), fields.load_be32(4))
  Header { extent, kind, depth, is_interlaced: interlacing == 1 }
}

fn read_resolution(fields: [u8]) -> Resolution? {
  if fields.size != 9 { fail Flaw.damaged("resolution") }

  (across, down) = (fields.load_be32(0), fields.load_be32(4))
  match fields[8] {
    0 => Resolution.of((across, 1), (down, 1), :unknown)
    1 => Resolution.of((across, 100), (down, 100), :centimeter)
    else => none
  }
}

// The profile's name and a 0 come first. It may be as large as a gray page.
fn read_profile(body: [u8]) -> List<u8> {
  packed = body.cut(0).1?.strip_prefix([0]) else fail Flaw.damaged("color profile")
  inflate(packed, max_pixels, "color profile")
}

// The pixels are stored in one pass, or in seven. Each has those that are whole steps across and
// down from its first.
data Pass { left: u8, top: u8, across: u8, down: u8 } where left < across and top < down

const one_pass = [Pass { left: 0, top: 0, across: 1, down: 1 }]

const seven_passes = [
  Pass { left: 0, top: 0, across: 8, down: 8 },
  Pass { left: 4, top: 0, across: 8, down: 8 },
  Pass { left: 0, top: 4, across: 4, down: 8 },
  Pass { left: 2, top: 0, across: 4, down: 4 },
  Pass { left: 0, top: 2, across: 2, down: 4 },
  Pass { left: 1, top: 0, across: 2, down: 2 },
  Pass { left: 0, top: 1, across: 1, down: 2 },
]

// Returns none if the page is too small to have any of its pixels.
fn Pass.extent_in(self, page: Extent) -> Extent? {
  claim if result is some(part) {
    @left + (part.width - 1) * @across < page.width
      and @top + (part.height - 1) * @down < page.height
  }

  if page.width <= @left or page.height <= @top { return none }
  Extent {
    width: (page.width - @left).ceil_div(@across),
    height: (page.height - @top).ceil_div(@down),
  }
}

// It doesn't count the filter's number, which comes before each row.
fn Header.row_size(self, width: Side) -> Size { (width * @kind.samples * @depth).ceil_div(8) }

fn Header.size_of(self, pass: Pass) -> u32 {
  claim never panics

  part = pass.extent_in(@extent) else return 0
  u32((1 + @row_size(part.width)) * part.height)
}

fn Chunks.picture(self) -> Picture {
  Header { extent, kind, is_interlaced, .. } = @header
  passes: [Pass] = if is_interlaced { seven_passes } else { one_pass }
  size = passes.sum(pass => Int(@header.size_of(pass)))

  // The page gets its memory only once the file has shown that it has the pixels.
  rows = inflate(@packed, size, "pixel data")
  if rows.size < size { fail Flaw.cut_short }

  var samples = List.filled(extent.width * kind.channels * extent.height, u8(0))
  var at: Size = 0
  for pass in passes { @read_pass(pass, rows, edit at, edit samples) }
  Picture { width: extent.width, height: extent.height, channels: kind.channels, samples }
}

// The pass's rows begin `at` this place in `rows`.
fn Chunks.read_pass(self, pass: Pass, rows: [u8], edit at: Size, edit samples: [u8]) {
  require samples.size == @header.extent.width * @header.kind.channels * @header.extent.height
  claim never panics

  Header { extent, kind, .. } = @header
  part = pass.extent_in(extent) else return
  (size, stride) = (@header.row_size(part.width), extent.width * kind.channels)
  var above = List.filled(size, u8(0)), row = List.filled(size, u8(0))
  for y in 0..part.height {
    stored = rows.slice(at, at + 1 + size) else fail Flaw.cut_short
    filter = Filter.all.get(stored[0]) else fail Flaw.damaged("pixel data")
    row.copy_from(stored[1..])
    filter.undo(edit row, above, kind.samples)

    edit out = samples[(pass.top + y * pass.down) * stride..][..stride]
    for x in 0..part.width {
      color = @color_at(row, x)
      edit pixel = out[(pass.left + x * pass.across) * kind.channels..][..kind.channels]
      for channel in 0..kind.channels { pixel[channel] = color[channel] }
    }

    swap(edit above, edit row)
    at += 1 + size
  }
}

// Fails unless the pixel is opaque.
inline fn Chunks.color_at(self, row: [u8], x: Size) -> [u8; 3] {
  Header { kind, depth, .. } = @header
  key = @transparency[..]
  (color, is_opaque) = match kind {
    :gray => {
      (level, white) = (sample_at(row, x, depth), u8(255) >> (8 - depth))
      ([level * (255 / white); 3], not (key is [_, clear] and (clear & white) == level))
    }
    :palette => {
      index = Int(sample_at(row, x, depth))
      [red, green, blue] =
        @palette.slice(3 * index, 3 * index + 3) else fail Flaw.damaged("palette")
      ([red, green, blue], index >= key.size or key[index] == 255)
    }
    :color => {
      color = [row[3 * x], row[3 * x + 1], row[3 * x + 2]]
      (color, not (key is [_, red, _, green, _, blue] and [red, green, blue] == color))
    }
    :gray_alpha => ([row[2 * x]; 3], row[2 * x + 1] == 255)
    :color_alpha => ([row[4 * x], row[4 * x + 1], row[4 * x + 2]], row[4 * x + 3] == 255)
  }

  if not is_opaque { fail Flaw.unsupported("transparent pixels") }
  color
}
