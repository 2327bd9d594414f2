import random
import ./tiff/maker { lzw }

test "PackBits' own example unpacks" {
  packed: [u8] = [
    0xfe, 0xaa, 2, 0x80, 0, 0x2a, 0xfd, 0xaa, 0x80, 3, 0x80, 0, 0x2a, 0x22, 0xf7, 0xaa,
  ]
  start: List<u8> = [0xaa, 0xaa, 0xaa, 0x80, 0, 0x2a, 0xaa, 0xaa, 0xaa, 0xaa, 0x80, 0, 0x2a, 0x22]
  expect unpack_runs(packed, 24) == start + List.filled(10, 0xaa)
  expect unpack_runs(packed, 5) == start[..5]
  expect unpack_runs(packed[..each(0..packed.size)], 24) fails :cut_short
}

fn nine_bit(codes: [Int]) -> List<u8> {
  var out = bits.Writer.new()
  for code in codes { out.put(code, 9) }
  out.finish()
}

test "LZW's own example unpacks" {
  packed = nine_bit([256, 7, 258, 8, 8, 258, 6, 6, 257])
  expect unpack_lzw(packed, 9) == [7, 7, 7, 8, 8, 7, 7, 6, 6]
  expect unpack_lzw(packed, 2) == [7, 7]
  expect unpack_lzw(packed, 10) fails :cut_short
  expect unpack_lzw(packed[..5], 9) fails :cut_short
}

test "LZW's codes widen, and its table starts again" {
  (size, tones) = each((6000, 256), (9000, 4), (3000, 1))
  var rng = random.new(1)
  bytes = List.filled_by(size, _ => u8(rng.below(tones)))
  expect unpack_lzw(lzw(bytes), u32(size)) == bytes
}

test "an LZW code that has no meaning yet is refused" {
  codes: List<Int> = each([7, 7], [256, 258], [256, 7, 259], [256, 7, 7, 256, 258])
  expect unpack_lzw(nine_bit(codes), 9) fails :damaged("pixel data")
}
