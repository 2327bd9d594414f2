// Undoes the ways that PNG and TIFF pack their samples.
import gzip
import streams
import cursor/bits
import ./flaw { Flaw }

// The number of bits in a sample.
pub type Depth = Int where it == 1 or it == 2 or it == 4 or it == 8

// Samples of under 8 bits fill each byte from its highest bit down.
pub inline fn sample_at(row: [u8], at: Size, depth: Depth) -> u8 {
  require at * depth < 8 * row.size

  bit = at * depth
  (row[bit / 8] <<% (bit % 8)) >> (8 - depth)
}

// Unpacks a zlib stream, which `part` names if it's damaged or has more than `max_size` bytes.
// Memory is taken only as the bytes come.
pub fn inflate(packed: [u8], max_size: Size, part: Str) -> List<u8> {
  var unpacker = gzip.Decompressor.new(:zlib, max_size), at: Size = 0, bytes = List<u8>()
  {
    while unpacker.next(() => streams.next_from(packed, edit at)) is some(piece) {
      bytes.extend(piece)
    }
  } catch problem {
    match problem {
      :trailing_data => {}  // Some writers pad a stream, and its checksum has passed by then.
      :truncated => fail Flaw.cut_short
      :bad_checksum => fail Flaw.bad_checksum
      :corrupt | :needs_dictionary | :too_big => fail Flaw.damaged(part)
    }
  }

  bytes
}

// Returns the first `size` bytes of PackBits' runs.
pub fn unpack_runs(packed: [u8], size: u32) -> List<u8> {
  claim never panics
  claim terminates
  claim if succeeds { result.size == size }

  var bytes = List<u8>(), at: Size = 0
  while bytes.size < size {
    decreases packed.size - at

    count = Int(i8.wrap(packed.get(at) else fail Flaw.cut_short))
    if count >= 0 {
      bytes.extend(packed.slice(at + 1, at + 2 + count) else fail Flaw.cut_short)
      at += 2 + count
    } else if count > -128 {
      bytes.grow_by(1 - count, packed.get(at + 1) else fail Flaw.cut_short)
      at += 2
    } else {
      at += 1
    }
  }

  bytes.truncate(size)
  bytes
}

// A lower code of LZW stands for a byte, and a higher one for a string.
const clear_code = 256
const end_code = 257
const first_string = 258
const max_code_bits = 12

// Returns the first `size` bytes of TIFF's LZW.
pub fn unpack_lzw(packed: [u8], size: u32) -> List<u8> {
  claim never panics
  claim terminates
  claim if succeeds { result.size == size }

  var codes = bits.reader(packed), bytes = List<u8>()
  if next_code(edit codes, 9) != clear_code { fail Flaw.damaged("pixel data") }

  // Each string is what an earlier code gave, and the byte after that. So it's enough to know where
  // each code's bytes began.
  var starts = List<Size>()
  while bytes.size < size {
    invariant every start in starts { start < bytes.size }
    invariant every at in 1..starts.size { starts[at - 1] < starts[at] }
    decreases codes.remaining()

    code = next_code(edit codes, min(u16(first_string + starts.size).bit_width(), max_code_bits))
    if code == end_code { fail Flaw.cut_short }
    if code == clear_code {
      starts.clear()
      continue
    }

    if starts.size < 1 << max_code_bits { starts.push(bytes.size) }
    if code < clear_code {
      bytes.push(u8(code))
    } else {
      string = code - first_string
      [first, last] = starts.slice(string, string + 2) else fail Flaw.damaged("pixel data")
      repeat(edit bytes, first, last)
    }
  }

  bytes.truncate(size)
  bytes
}

// The last byte may be the one that's added first.
fn repeat(edit bytes: List<u8>, first: Size, last: Size) {
  require first < last <= bytes.size
  claim never panics
  claim bytes.size > old bytes.size

  end = bytes.size
  bytes.grow_by(last - first, 0)
  bytes.copy_items(first, end, last - first)
  bytes.push(bytes[last])
}

inline fn next_code(edit codes: bits.Reader, width: Int) -> Int {
  codes.unsigned(width) catch _ { fail Flaw.cut_short }
}
