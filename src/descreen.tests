// The two ways of writing a page, and odd pages. What becomes of each kind of print is tested in
// page_tests/.
import system { FakeDisk }
import ./in_order { descreen_in_order }
import ./netpbm
import ./page_tests/checks { descreened, is_unchanged_outside }
import ./picture { Picture }
import ./press { blank_page, rect, square_screen }

with Fs, Disk, FileInfo, FileControl = FakeDisk.new()

test "a jumbled page comes out as the plain version's does" (seed: u32) {
  set_time_limit(120s)
  scan = press.jumbled_page(360, seed)
  (page, regions) = descreened(scan)
  expect is_unchanged_outside(scan, page, regions)
}

test "a photograph that skimming misses is found later, and its rows are written again" {
  var scan = blank_page(600, 260)
  press.print_photograph(edit scan, rect(5, 5, 100, 110), square_screen(5.0, 45.0), 0.4, 0.2)
  missed = rect(395, 10, 100, each(100, 121))
  press.print_photograph(edit scan, missed, square_screen(6.0, 15.0), 0.5, 0.2)
  skimmed = skim(Scan.of(scan), rect(0, 0, 600, 128))
  expect not skimmed.readings.any(reading => reading.tile.overlaps(missed))

  expect descreened(scan).1.size == 2
}

// Its bands are half as high, so a skim's band has four of them.
test "every row of a very wide page is written" {
  scan = press.static_page(2731, each(1, 33), 3, seed: 1)
  expect descreened(scan) == (scan, [])
}

test "a wide page comes out the same in order, or with guesses" (seed: u32) {
  set_time_limit(120s)
  var scan = blank_page(900, 140)
  for i in 0..3 {
    part = press.in_gray(press.jumbled_page(140, Int(seed) + i))
    scan.paste(rect(300 * i + Int(seed) % 150, 0, part.width, part.height), part.samples)
  }

  var samples = List<u8>()
  regions = descreen_in_order(Scan.of(scan), rows => samples.extend(rows))
  expect descreened(scan) == (Picture { ..scan, samples }, regions)
}

test "a page of any size or shape is handled" (width: u8, height: u8, is_color: Bool) {
  scan = press.static_page(Int(width) + 1, Int(height) + 1, if is_color { 3 } else { 1 }, width)
  expect descreened(scan) == (scan, [])
}

const narrow_page: [u8] = embed "samples/narrow.pgm"

// It's 31 pixels high, and its dots are clearest in a quarter of a tile that's wholly below it.
test "a region isn't outlined from a mirror image beyond the page's edge" {
  scan = netpbm.decode(copy narrow_page)
  (page, regions) = descreened(scan)
  expect is_unchanged_outside(scan, page, regions)
  expect survey.survey(Scan.of(scan)).all(reading => reading.tile.overlaps(scan.bounds()))
}
