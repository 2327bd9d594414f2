// Why a PNG or a TIFF can't be used.
import ./picture { Length }

// `unsupported` names what the file has, and `damaged` names the part of it that's wrong.
pub type Flaw =
  | unsupported(Text)
  | too_large
  | cut_short
  | bad_checksum
  | damaged(Text)
  | circle
  | no_pages

pub fn Flaw.message(self) -> Text {
  match self {
    :unsupported(what) => "it has {what}, which isn't supported"
    :too_large => "it has over 500 million pixels"
    :cut_short => "it's cut short"
    :bad_checksum => "it fails a checksum"
    :damaged(part) => "its {part} is damaged"
    :circle => "its pages run in a circle"
    :no_pages => "it has no pages"
  }
}

pub const max_pixels = 500_000_000

// The size of a page or a tile, in pixels.
pub data Extent { width: Side, height: Side } where width * height <= max_pixels

pub type Side = Length where it <= max_pixels

pub fn Extent.of(width: u32, height: u32) -> Extent {
  claim succeeds == (1 <= Int(width) * height <= 500_000_000)
  claim if succeeds { result.width == width and result.height == height }

  if width == 0 or height == 0 { fail Flaw.damaged("size") }
  if width > max_pixels or Int(width) * height > max_pixels { fail Flaw.too_large }
  Extent { width, height }
}
