import io
import system { FakeDisk }
import ./contents { Disturbed }
import ./press { rect, static_page }

with Fs, Disk, FileInfo, FileControl = FakeDisk.new()

fn opened(file: [u8]) -> Scan? {
  io.save("scan.pnm", file)
  Scan.open("scan.pnm")
}

fn block(picture: Picture, area: Rect) -> List<u8> {
  var samples = List.filled(area.width() * area.height() * picture.channels, u8(0))
  picture.copy_block(area, area.width() * picture.channels, edit samples)
  samples
}

type Small = Int where 1 <= it <= 12

test "a piece has what the whole page has, even beyond its edges" (size: Small, margin: Small) {
  // Only the wide page is read a row at a time.
  page = static_page(each(5, 4200), 9, each(1, 3), seed: size)
  file = concat([netpbm.header(page.bounds(), page.channels), page.samples, "\n"])
  scan = opened(file) else panic("it wasn't opened")
  for (x, y) in [(0, 0), (page.width / 2, 4), (page.width - 1, 8)] {
    area = rect(x, y, size, size).grown(margin - 1)
    expect block(scan.read(area), area) == block(page, area)
  }
}

test "any file but an ordinary PGM or PPM is left to be read whole" {
  expect opened("P5 2 1 255\nab") is not none
  expect opened(each("", "P4 8 1\na", "P5 2 1 255\na", "P5 2 1 255\nabc", "P5 2 1 15\nab")) is none
  expect opened("P5 #{"x".repeat(5000)}\n2 1 255\nab") is none
  expect Scan.open("missing.pnm") is none
}

test "a file that changes while it's open is noticed" {
  scan = opened("P5 2 2 255\nabcd") else panic("it wasn't opened")
  scan.confirm_unchanged()

  io.open_to_write("scan.pnm").resize(13)
  expect scan.confirm_unchanged() fails Disturbed {}
  expect scan.read(scan.bounds) fails Disturbed {}
}

type Blanks = Int where 0 <= it <= 3

test "a file that's read in place has the page that reading it whole gives" (
  width: Small,
  height: Small,
  blanks: Blanks,
) {
  page = static_page(width, height, each(1, 3), seed: width)
  (magic, gap) = (if page.channels == 1 { "P5" } else { "P6" }, " ".repeat(blanks))
  comment = each("", "# 7 7\n", "#{"x".repeat(4080)}\n")
  file = concat(["{magic}\n{comment}{gap}{width} {gap}{height}\n255\n", page.samples, gap])
  expect netpbm.decode(copy file) == page

  // A header that ends beyond the first bytes is left to be read whole.
  scan = opened(file)
  expect (scan is none) == (file.size - page.samples.size - blanks > max_extra_bytes)
  if scan is some(found) { expect found.read(found.bounds) == page }
}
