// The names of the numbers in a TIFF's directories.

pub table Tag       | code: u16 {
  width             | 256
  height            | 257
  bits_per_sample   | 258
  compression       | 259
  photometric       | 262
  strip_offsets     | 273
  samples_per_pixel | 277
  rows_per_strip    | 278
  strip_sizes       | 279
  resolution_across | 282
  resolution_down   | 283
  resolution_unit   | 296
  profile           | 34675
}

// The type of a field's values, each of which takes `size` bytes.
pub table Kind | code: u16 | size: u8 {
  short        | 3         | 2
  long         | 4         | 4
  rational     | 5         | 8
  undefined    | 7         | 1
}

// A directory is a count, an entry for each field, and the place of the next directory.
pub const entry_size = 12

// An entry has the values themselves if they fit in this many bytes, and otherwise their place.
pub const inline_size = 4
