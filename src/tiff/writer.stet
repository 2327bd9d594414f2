// Writes an uncompressed TIFF, in which each page is a directory and then one strip of samples.
import ../picture { Channels, Rect, is_page }
import ../tags { Ratio, Tags }
import ./fields { Kind, Tag, entry_size, inline_size }

// A place in the file is a 32-bit number.
pub const max_file_size = (1 << 32) - 1

pub data TooLarge {}

data Field { tag: Tag, kind: Kind, values: List<u8> }

// `size` is that of the file, up to the end of the last page that was begun.
pub type Writer { pub readonly size: u32 = 0 }

pub fn Writer.new() -> Writer { Writer {} }

// Returns the bytes that go before a page's samples, which the caller has to add.
pub fn Writer.begin_page(
  edit self,
  page: Rect,
  channels: Channels,
  tags: Tags,
  is_last: Bool,
) -> List<u8> {
  require is_page(page)

  sample_count = u32.of(i128(page.width()) * page.height() * channels) else fail TooLarge {}

  // A directory has to be at an even place. The strip's own place is filled in once it's known.
  var head: List<u8> = if @size == 0 { copy file_header } else { List.filled(@size % 2, 0) }
  at = Int(@size) + head.size
  start = at + directory_size(fields_for(page, channels, tags, 0, sample_count))
  end = start + sample_count
  next = if is_last { 0 } else { end.round_up(2) }
  if max(end, next) > max_file_size { fail TooLarge {} }

  head += directory(fields_for(page, channels, tags, u32(start), sample_count), at, u32(next))
  @size = u32(end)
  head
}

const file_header: [u8] = ['I', 'I', 42, 0, 8, 0, 0, 0]

fn fields_for(page: Rect, channels: Channels, tags: Tags, start: u32, count: u32) -> List<Field> {
  var fields: List<Field> = [
    long(:width, u32(page.width())),
    long(:height, u32(page.height())),
    shorts(:bits_per_sample, List.filled(channels, 8)),
    shorts(:compression, [1]),
    shorts(:photometric, [if channels == 1 { 1 } else { 2 }]),
    long(:strip_offsets, start),
    shorts(:samples_per_pixel, [u16(channels)]),
    long(:rows_per_strip, u32(page.height())),
    long(:strip_sizes, count),
  ]

  if tags.resolution is some(resolution) {
    fields.push(rational(:resolution_across, resolution.across))
    fields.push(rational(:resolution_down, resolution.down))
    fields.push(shorts(:resolution_unit, [resolution.unit.tiff_code]))
  }

  if tags.orientation is some(mark) { fields.push(shorts(:orientation, [mark])) }
  if not tags.profile.is_empty() {
    fields.push(Field { tag: :profile, kind: :undefined, values: tags.profile })
  }

  fields.sorted_by(field => field.tag.code)
}

fn shorts(tag: Tag, numbers: [u16]) -> Field {
  Field { tag, kind: :short, values: numbers.flat_map(number => number.le_bytes()) }
}

fn long(tag: Tag, number: u32) -> Field { Field { tag, kind: :long, values: number.le_bytes() } }

fn rational(tag: Tag, ratio: Ratio) -> Field {
  Field { tag, kind: :rational, values: concat([ratio.pixels.le_bytes(), ratio.units.le_bytes()]) }
}

// The values that don't fit in their entries follow the directory, each at an even place.
fn Field.outside_size(self) -> Int {
  if @values.size > inline_size { @values.size.round_up(2) } else { 0 }
}

fn table_size(fields: [Field]) -> Int { 2 + entry_size * fields.size + 4 }

fn directory_size(fields: [Field]) -> Int {
  table_size(fields) + fields.sum(field => field.outside_size())
}

fn directory(fields: [Field], at: Int, next: u32) -> List<u8> {
  var entries = List<u8>(), outside = List<u8>()
  entries.put_le16(u16(fields.size))
  for field in fields {
    entries.put_le16(field.tag.code)
    entries.put_le16(field.kind.code)
    entries.put_le32(u32(field.values.size / field.kind.size))
    if field.outside_size() == 0 {
      entries.extend(padded(field.values, inline_size))
    } else {
      entries.put_le32(u32(at + table_size(fields) + outside.size))
      outside.extend(padded(field.values, field.outside_size()))
    }
  }

  entries.put_le32(next)
  entries + outside
}

fn padded(take values: List<u8>, size: Int) -> List<u8> {
  values.grow_to(size, 0)
  values
}
