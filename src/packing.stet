// Undoes the ways that PNG and TIFF pack their samples.
import gzip
import streams
import ./flaw { Flaw }

// The number of bits in a sample.
pub type Depth = Int where it == 1 or it == 2 or it == 4 or it == 8

// Samples of under 8 bits fill each byte from its highest bit down.
pub inline fn sample_at(row: [u8], at: Size, depth: Depth) -> u8 {
  require at * depth < 8 * row.size

  bit = at * depth
  (row[bit / 8] <<% (bit % 8)) >> (8 - depth)
}

// Unpacks a zlib stream, which `part` names if it's damaged or has more than `max_size` bytes.
// Memory is taken only as the bytes come.
pub fn inflate(packed: [u8], max_size: Size, part: Str) -> List<u8> {
  var unpacker = gzip.Decompressor.new(:zlib, max_size), at: Size = 0, bytes = List<u8>()
  {
    while unpacker.next(() => streams.next_from(packed, edit at)) is some(piece) {
      bytes.extend(piece)
    }
  } catch problem {
    match problem {
      :trailing_data => {}  // Some writers pad a stream, and its checksum has passed by then.
      :truncated => fail Flaw.cut_short
      :bad_checksum => fail Flaw.bad_checksum
      :corrupt | :needs_dictionary | :too_big => fail Flaw.damaged(part)
    }
  }

  bytes
}
