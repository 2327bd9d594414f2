// A caption or a drawing that's beside a photograph isn't touched, whatever the paper is like.
import system { FakeDisk }
import ./checks { Between, Degrees, descreened, is_unchanged_outside, shrunk }
import ../press { add_grain, blank_page, print_hatching, print_tint, print_type, rect, roughness }
import ../press { samples_in, square_screen }
import ../screen { Screen }

with Fs, Disk, FileInfo, FileControl = FakeDisk.new()

// A portrait of sorts: a round face that's lit from one side, on a darker ground.
fn portrait_darkness(x: F64, y: F64) -> F64 {
  if (x - 90.0).hypot(y - 80.0) < 40.0 { 0.15 + (x - 50.0) / 300.0 } else { 0.55 + y / 600.0 }
}

test "a newsletter's photographs are smoothed, and its type and drawings aren't touched" {
  (fine, coarse) = (square_screen(4.2, 45.0), square_screen(6.5, 15.0))
  (portrait, tint) = (rect(20, 20, 150, 130), rect(200, 130, 120, 110))
  (caption, column, drawing) =
    (rect(20, 162, 150, 80), rect(185, 10, 70, 100), rect(260, 10, 70, 100))
  var scan = blank_page(340, 260)
  press.print(edit scan, portrait, (x, y) => press.is_dot(fine, x, y, portrait_darkness(x, y)))
  print_tint(edit scan, tint, coarse, 0.3)
  print_type(edit scan, caption, 2.0, press.all_letters, 1)
  print_type(edit scan, column, 1.0, press.all_letters, 2)
  print_hatching(edit scan, drawing, 4.2, 45.0)
  add_grain(edit scan, 1)

  (page, regions) = descreened(scan)
  expect regions.map(region => region.screen.spacing().to_fixed(1)) == ["4.2", "6.5"]
  expect is_unchanged_outside(scan, page, regions)
  for area in [caption, column, drawing] { expect samples_in(page, area) == samples_in(scan, area) }
  for area in [
    rect(80, 60, 16, 40),
    rect(26, 26, 130, 10),
    rect(26, 130, 130, 14),
    shrunk(tint, 8),
  ] {
    expect roughness(samples_in(page, area)) < 5.0
  }

  // The face's edge is still there, and only about a dot wide.
  expect page.row(80)[54] > page.row(80)[45] + 100
}

// Two photographs with a caption between them. A solid shadow cuts the first in two, and the last
// `lid` columns are the scanner's white lid.
fn check_caption(screen: Screen, ink: Int, lid: Int, paper_at: fn(Int) -> Int) {
  (upper, caption, lower) =
    (rect(20, 20, 220, 100), rect(20, 145, 220, 40), rect(20, 210, 220, 100))
  var scan = blank_page(260 + lid, 330)
  for area in [upper, lower] { press.print_photograph(edit scan, area, screen, 0.45, 0.1) }
  press.print_photograph(edit scan, rect(140, 20, 50, 100), screen, 2.0, 0.0)
  print_type(edit scan, caption, 2.0, press.all_letters, 1)
  press.retone(edit scan, ink, x => if x < 260 { paper_at(x) } else { 249 })
  add_grain(edit scan, 1)

  (page, regions) = descreened(scan)
  expect samples_in(page, caption) == samples_in(scan, caption)
  expect regions.size == 2
  for at, area in [upper, lower] {
    expect regions[at].area.contains(area) and area.grown(20).contains(regions[at].area)
  }
}

test "a caption on yellowed paper stays sharp, with the scanner's white lid beside the page" {
  check_caption(square_screen(7.06, 45.0), 25, 40, _ => 190)
}

test "a caption stays sharp on a page that darkens toward the binding" {
  check_caption(square_screen(7.06, 45.0), 25, 0, x => 160 + x * 75 / 260)
}

// `left` and `right` are the paper's tones, as percentages of the way from the ink's to white.
test "whatever the tones of ink, paper and lid, photographs are whole and a caption is untouched" (
  tenths: Between<35, 80>,
  degrees: Degrees,
  ink: Between<10, 130>,
  left: Between<55, 100>,
  right: Between<55, 100>,
  has_lid: Bool,
) {
  set_time_limit(120s)
  screen = square_screen(F64(tenths) / 10.0, F64(degrees))
  check_caption(screen, ink, if has_lid { 40 } else { 0 }, x => {
    ink + (249 - ink) * (left * (260 - x) + right * x) / (100 * 260)
  })
}
