// Makes the TIFF files that tests read. It shares no code with the program's own writer.
import cursor/bits

// Each field is a tag and its numbers. `blocks` are the strips or the tiles, as they're stored.
pub data Image { fields: List<(u16, List<u32>)>, blocks: List<List<u8>> }

// One strip of 8-bit gray.
pub fn gray(width: u32, height: u32, samples: [u8]) -> Image {
  Image {
    fields: [(256, [width]), (257, [height]), (258, [8]), (262, [1])],
    blocks: [copy samples],
  }
}

pub fn Image.and_tag(take self, tag: u16, numbers: [u32]) -> Image {
  @fields.retain(field => field.0 != tag)
  @fields.push((tag, copy numbers))
  self
}

// Each image has its blocks, then its longer values, and then its directory. The last directory
// leads back to the first if the file `is_circle`.
pub fn tiff_of(images: [Image], is_big_endian: Bool = false, is_circle: Bool = false) -> List<u8> {
  var file: List<u8> = if is_big_endian { ['M', 'M', 0, 42] } else { ['I', 'I', 42, 0] }
  var link = file.size
  file.grow_by(4, 0)
  for image in images {
    var offsets = List<u32>()
    for block in image.blocks {
      offsets.push(u32(file.size))
      file.extend(block)
    }

    is_tiled = image.fields.any(field => field.0 == 322)
    sizes = image.blocks.map(block => u32(block.size))
    var fields = copy image.fields
    fields.push((if is_tiled { 324 } else { 273 }, offsets))
    fields.push((if is_tiled { 325 } else { 279 }, sizes))
    fields.sort_by(field => field.0)
    fields.dedup_by(field => field.0)

    var entries = ordered(fields.size, 2, is_big_endian)
    for (tag, numbers) in fields { entries += entry(tag, numbers, is_big_endian, edit file) }
    file[link..link + 4].copy_from(ordered(file.size, 4, is_big_endian))
    file += entries
    link = file.size
    file += if is_circle { copy file[4..8] } else { List.filled(4, 0) }
  }

  file
}

// Values that don't fit in it are added to the file.
fn entry(tag: u16, numbers: [u32], is_big_endian: Bool, edit file: List<u8>) -> List<u8> {
  (kind, size, count) = match tag {
    282 | 283 => (5, 4, numbers.size / 2)
    34675 => (7, 1, numbers.size)
    else => if numbers.all(n => n < 65536) { (3, 2, numbers.size) } else { (4, 4, numbers.size) }
  }

  var values = numbers.flat_map(number => ordered(number, size, is_big_endian))
  if values.size > 4 {
    place = file.size
    file += values
    values = ordered(place, 4, is_big_endian)
  }

  values.grow_to(4, 0)
  head = [(Int(tag), 2), (kind, 2), (count, 4)]
  head.flat_map(((number, bytes)) => ordered(number, bytes, is_big_endian)) + values
}

fn ordered(number: Int, size: Int, is_big_endian: Bool) -> List<u8> {
  bytes = List.filled_by(size, at => u8.wrap(number >> (8 * at)))
  if is_big_endian { bytes.reversed() } else { bytes }
}

// The slow and obvious way to write TIFF's LZW.
pub fn lzw(bytes: [u8]) -> List<u8> {
  var out = bits.Writer.new(), known = Map<List<u8>, Int>(), width = 9, from = 0
  out.put(256, width)
  while from < bytes.size {
    var to = from + 1
    while to < bytes.size and known.has(bytes[from..to + 1]) { to += 1 }
    out.put(known.get(bytes[from..to]) else Int(bytes[from]), width)

    next = 258 + known.size
    if to < bytes.size { known[copy bytes[from..to + 1]] = next }
    if next is 511 | 1023 | 2047 { width += 1 }
    if next == 4093 {
      out.put(256, width)
      (known, width) = (Map(), 9)
    }

    from = to
  }

  out.put(257, width)
  out.finish()
}
