import codec
import ../press { rect }
import ../tags { Resolution }

test "a page's directory is as the standard has it" {
  tags = Tags { resolution: Resolution.of((600, 1), (300, 1), :inch), profile: copy "abcde".bytes }
  expected = [
    "49492a00 08000000 0d00",
    "0001 0400 01000000 03000000  0101 0400 01000000 01000000  0201 0300 03000000 aa000000",
    "0301 0300 01000000 01000000  0601 0300 01000000 02000000  1101 0400 01000000 c6000000",
    "1501 0300 01000000 03000000  1601 0400 01000000 01000000  1701 0400 01000000 09000000",
    "1a01 0500 01000000 b0000000  1b01 0500 01000000 b8000000  2801 0300 01000000 02000000",
    "7387 0700 05000000 c0000000  d0000000",
    "080008000800  5802000001000000  2c01000001000000  616263646500",
  ]

  var writer = Writer()
  head = writer.begin_page(rect(0, 0, 3, 1), 3, tags, is_last: false)
  expect codec.hex(head) == expected.join("").replace(" ", "")

  // The nine samples end at an odd place.
  expect writer.begin_page(rect(0, 0, 1, 1), 1, Tags {}, is_last: true) is [0, 9, 0, ..]
}

test "a file can't pass 4 GB" {
  var writer = Writer()
  _ = writer.begin_page(rect(0, 0, 1 << 30, 1), 3, Tags {}, is_last: false)
  room = max_file_size - Int(writer.size) - 114
  expect writer.begin_page(rect(0, 0, room + 1, 1), 1, Tags {}, is_last: true) fails TooLarge {}
  _ = writer.begin_page(rect(0, 0, room, 1), 1, Tags {}, is_last: true)
  expect writer.size == 0xffff_ffff

  var other = Writer()
  huge = rect(0, 0, 0x7fff_ffff, 0x7fff_ffff)
  expect other.begin_page(huge, 3, Tags {}, is_last: true) fails TooLarge {}
}
