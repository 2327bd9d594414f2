// The names of the numbers in a TIFF's directories.
import ../flaw { Flaw }

pub table Tag          | code: u16 {
  subfile_flags        | 254
  subfile_type         | 255
  width                | 256
  height               | 257
  bits_per_sample      | 258
  compression          | 259
  photometric          | 262
  fill_order           | 266
  strip_offsets        | 273
  orientation          | 274
  samples_per_pixel    | 277
  rows_per_strip       | 278
  strip_sizes          | 279
  resolution_across    | 282
  resolution_down      | 283
  planar_configuration | 284
  resolution_unit      | 296
  predictor            | 317
  tile_width           | 322
  tile_height          | 323
  tile_offsets         | 324
  tile_sizes           | 325
  sample_format        | 339
  profile              | 34675
}

pub fn Tag.words(self) -> Text { @name.replace("_", " ") }

pub fn Tag.damage(self) -> Flaw { :damaged("{@words()} tag") }

// The type of a field's values, each of which takes `size` bytes.
pub table Kind    | code: u16 | size: u8 {
  byte            | 1         | 1
  text            | 2         | 1
  short           | 3         | 2
  long            | 4         | 4
  rational        | 5         | 8
  signed_byte     | 6         | 1
  undefined       | 7         | 1
  signed_short    | 8         | 2
  signed_long     | 9         | 4
  signed_rational | 10        | 8
  float           | 11        | 4
  double          | 12        | 8
  place           | 13        | 4
}

// A directory is a count, an entry for each field, and the place of the next directory.
pub const entry_size = 12

// An entry has the values themselves if they fit in this many bytes, and otherwise their place.
pub const inline_size = 4
