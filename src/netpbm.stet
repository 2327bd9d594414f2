// Reads and writes the binary Netpbm formats: PBM (P4), PGM (P5) and PPM (P6).
import ./picture { Channels, Length, Picture, Rect }

pub table Problem | message: Str {
  not_netpbm      | "it isn't a TIFF, a PNG or a binary PGM, PPM or PBM file, so convert it first"
  bad_header      | "its header is damaged"
  not_8_bits      | "its samples don't go from 0 to 255, so convert it to 8 bits first"
  truncated       | "it ends before its last pixel"
  trailing_data   | "it has more data after its last pixel, such as a second page"
}

table Format | channels: Channels {
  bitmap     | 1
  gray       | 1
  color      | 3
}

const blank = ascii_set(" \t\r\n")
const digits = ascii_set("0123456789")
const line_ends = ascii_set("\r\n")

// `size` is the header's own, in bytes.
data Header { format: Format, width: Length, height: Length, size: Size }

fn read_header(file: [u8]) -> Header {
  claim if succeeds { result.size <= file.size }

  format: Format = match file[..] {
    ['P', '4', ..] => :bitmap
    ['P', '5', ..] => :gray
    ['P', '6', ..] => :color
    else => fail Problem.not_netpbm
  }

  var at: Size = 2
  width = Length.of(read_number(file, edit at)) else fail Problem.bad_header
  height = Length.of(read_number(file, edit at)) else fail Problem.bad_header
  if format is not :bitmap and read_number(file, edit at) != 255 { fail Problem.not_8_bits }

  // Exactly one blank ends the header, because the first sample may look like another.
  skip_comment(file, edit at)
  if at == file.size or not blank.has(file[at]) { fail Problem.bad_header }
  Header { format, width, height, size: at + 1 }
}

// A bitmap becomes a gray picture, since its smoothed photographs will need the tones in between.
pub fn decode(take file: List<u8>) -> Picture {
  claim never panics
  claim if succeeds { result.left == 0 and result.top == 0 }

  Header { format, width, height, size } = read_header(file)
  file.remove_range(0, size)

  row_size = if format is :bitmap { width.ceil_div(8) } else { width * format.channels }
  if file.size / row_size < height { fail Problem.truncated }
  if not is_padding(file[row_size * height..]) { fail Problem.trailing_data }
  file.truncate(row_size * height)

  samples = if format is :bitmap { unpack_bits(file, width, height) } else { take file }
  Picture { width, height, channels: format.channels, samples }
}

// Where a file's samples are. They go from `start` up to `end`, row by row.
pub data Layout { width: Length, height: Length, channels: Channels, start: Size, end: Size }

// Finds the samples from a file's first bytes and its size. Returns none if they can't be read in
// place, or if anything is amiss, which `decode` can explain.
pub fn locate(head: [u8], file_size: Size) -> Layout? {
  claim never panics
  claim if result is some(found) {
    found.end == found.start + found.width * found.channels * found.height
      and found.end <= file_size
  }

  Header { format, width, height, size } = read_header(head) catch _ { return none }
  row_size = width * format.channels
  if format is :bitmap or (file_size - size) / row_size < height { return none }
  Layout { width, height, channels: format.channels, start: size, end: size + row_size * height }
}

// Whether these bytes may follow the last pixel.
pub fn is_padding(rest: [u8]) -> Bool { rest.trim().is_empty() }

// A file is this header, followed by the picture's samples.
pub fn header(page: Rect, channels: Channels) -> Text {
  magic = if channels == 1 { "P5" } else { "P6" }
  "{magic}\n{page.width()} {page.height()}\n255\n"
}

fn read_number(file: [u8], edit at: Size) -> Int {
  require at <= file.size
  claim at <= file.size

  loop {
    at = file.skip(at, blank)
    if file.get(at) != '#' { break }
    skip_comment(file, edit at)
  }

  start = at
  at = file.skip(at, digits)
  file[start..at].to_int() else fail Problem.bad_header
}

fn skip_comment(file: [u8], edit at: Size) {
  require at <= file.size
  claim at <= file.size

  if file.get(at) == '#' { at += file[at..].find_in_or_end(line_ends) }
}

// A set bit is black, and each row is padded to a whole byte.
fn unpack_bits(packed: [u8], width: Length, height: Length) -> List<u8> {
  require packed.size == width.ceil_div(8) * height
  claim result.size == width * height

  row_size = width.ceil_div(8)
  var samples = List<u8>()
  for y in 0..height {
    row = packed[y * row_size..][..row_size]
    for x in 0..width {
      samples.push(if (row[x / 8] >> (7 - x % 8)) & 1 == 1 { 0 } else { 255 })
    }
  }

  samples
}
