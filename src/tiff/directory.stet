// Reads a TIFF's directories, each of which describes a page or a thumbnail.
import ../contents { Contents }
import ../flaw { Flaw }
import ./fields { Kind, Tag, entry_size, inline_size }

// `first` is the place of its first directory.
pub type Tiff { pub readonly contents: Contents, is_big_endian: Bool, pub readonly first: u32 }

pub fn Tiff.new(take contents: Contents) -> Tiff {
  header = contents.read(0, 8)
  is_big_endian = header[0] == 'M'
  Tiff { contents, is_big_endian, first: number_in(header[4..], is_big_endian) }
}

fn number_in(bytes: [u8], is_big_endian: Bool) -> u32 {
  var number: u32 = 0
  for at in 0..bytes.size {
    number = (number <<% 8) | bytes[if is_big_endian { at } else { bytes.size - 1 - at }]
  }

  number
}

// `at` is the place of its values.
data Field { kind: Kind, count: u32, at: Size }

fn Field.size(self) -> Size { Int(@count) * @kind.size }

// `next` is the place of the next one, or 0. `size` doesn't count the values outside its entries.
pub type Directory {
  pub readonly tiff: read Tiff,
  fields: Map<u32, Field>,
  pub readonly next: u32,
  pub readonly size: Size,
}

pub fn Tiff.directory(self, at: u32) -> Directory {
  claim never panics

  count = Int(number_in(@contents.read(at, 2), @is_big_endian))
  start = Int(at) + 2
  entries = @contents.read(start, count * entry_size + 4)

  var fields = Map<u32, Field>()
  for index in 0..count {
    entry = entries[index * entry_size..][..entry_size]
    (tag, code) = (number_in(entry[..2], @is_big_endian), number_in(entry[2..4], @is_big_endian))

    // The standard asks for a field of an unknown type to be skipped.
    kind = Kind.all.first_where(kind => kind.code == code) else continue
    values = number_in(entry[4..8], @is_big_endian)
    place = if Int(values) * kind.size <= inline_size {
      start + index * entry_size + 8
    } else {
      Int(number_in(entry[8..], @is_big_endian))
    }

    _ = fields.get_or_insert(tag, Field { kind, count: values, at: place })
  }

  next = number_in(entries.last_items(4), @is_big_endian)
  Directory { tiff: self, fields, next, size: 2 + entries.size }
}

// A file that has lost the end of any field is cut short, even if that one isn't used.
pub fn Directory.check_fields(self) {
  for _, field in @fields { @tiff.contents.check_has(field.at, field.size()) }
}

// The number of values that the tag has, which is 0 if it's missing.
pub fn Directory.count(self, tag: Tag) -> u32 { @fields.get(tag.code)?.count else 0 }

// Returns its first `count` values.
pub fn Directory.numbers(self, tag: Tag, count: u32) -> List<u32> {
  claim never panics
  claim if succeeds { result.size == count }

  field = @fields.get(tag.code) else fail tag.damage()
  if field.count < count or field.kind is not :byte | :short | :long { fail tag.damage() }

  size = Int(field.kind.size)
  bytes = @tiff.contents.read(field.at, count * size)
  List.filled_by(count, at => number_in(bytes[at * size..][..size], @tiff.is_big_endian))
}

// Returns its first value, or none if it's missing.
pub fn Directory.number(self, tag: Tag) -> u32? {
  if @count(tag) == 0 { none } else { @required(tag) }
}

pub fn Directory.required(self, tag: Tag) -> u32 { @numbers(tag, 1)[0] }

// Returns a numerator and a denominator.
pub fn Directory.fraction(self, tag: Tag) -> (u32, u32)? {
  field = try @fields.get(tag.code)
  if field.kind is :short | :long { return (try @number(tag), 1) }
  if field.kind is not :rational or field.count == 0 { return none }

  bytes = @tiff.contents.read(field.at, 8)
  (number_in(bytes[..4], @tiff.is_big_endian), number_in(bytes[4..], @tiff.is_big_endian))
}

// They're empty if it's missing.
pub fn Directory.bytes(self, tag: Tag) -> List<u8> {
  field = @fields.get(tag.code) else return []
  @tiff.contents.read(field.at, field.size())
}

// Returns the tags that have each block's place and size. Some writers use the strips' for tiles.
pub fn Directory.block_tags(self) -> (Tag, Tag) {
  if @count(:tile_offsets) > 0 {
    (:tile_offsets, :tile_sizes)
  } else {
    (:strip_offsets, :strip_sizes)
  }
}

pub fn Directory.is_thumbnail(self) -> Bool {
  (@number(:subfile_flags) else 0) % 2 == 1 or @number(:subfile_type) == 2
}
