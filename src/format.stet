// Tells which format a file is in.

pub type Format = netpbm | png | tiff

// A format that's known, but can't be read or written.
pub data Foreign { name: Text }

pub const png_signature: [u8] = [0x89, 'P', 'N', 'G', '\r', '\n', 0x1a, '\n']

// Goes by a file's first bytes. What's unknown is left for Netpbm's reader to refuse.
pub fn Format.of_contents(head: [u8]) -> Format {
  if head.starts_with(png_signature) { return :png }

  name = match head {
    ['I', 'I', 42, 0, ..] | ['M', 'M', 0, 42, ..] => return :tiff
    [0xff, 0xd8, 0xff, ..] => "JPEG"
    [0, 0, 0, 12, 'j', 'P', ' ', ' ', ..] | [0xff, 0x4f, 0xff, 0x51, ..] => "JPEG 2000"
    ['%', 'P', 'D', 'F', ..] => "PDF"
    ['G', 'I', 'F', '8', ..] => "GIF"
    ['B', 'M', ..] => "BMP"
    ['R', 'I', 'F', 'F', _, _, _, _, 'W', 'E', 'B', 'P', ..] => "WebP"
    ['I', 'I', 43, 0, ..] | ['M', 'M', 0, 43, ..] => "BigTIFF"
    else => return :netpbm
  }

  fail Foreign { name }
}

// Goes by the ending of the name that a file is to have.
pub fn Format.for_name(name: Str) -> Format {
  (_, some(ending)) = name.cut_last('.') else return :netpbm
  match ending.lower_ascii() {
    "png" => :png
    "tif" | "tiff" => :tiff
    "jpg" | "jpeg" => fail Foreign { name: "JPEG" }
    "pdf" => fail Foreign { name: "PDF" }
    else => :netpbm
  }
}
