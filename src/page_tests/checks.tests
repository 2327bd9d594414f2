// What the tests of whole pages share. Each file in this folder tries one kind of print.
import io
import ../descreen { descreen }
import ../draft { Draft }
import ../filter { Filter }
import ../kernel { Kernel }
import ../netpbm
import ../photograph { Region }
import ../picture { Picture, Rect }
import ../plain/descreen as plain
import ../press { rect, samples_in }
import ../scan { Scan }
import ../screen { Screen }
import ../sheet { Sheet }

// A test's parameters give their own ranges. `tenths` is always a spacing, in tenths of a pixel,
// and a darkness is a percentage.
pub type Between<low, high> = Int where low <= it <= high

pub type Degrees = Between<0, 89>
pub type Darkness = Between<15, 85>
pub type Skew = Int where -4 <= it <= 4  // in degrees

// Every page that a test passes here is also compared with the plain version's.
pub fn descreened(scan: Picture) -> (Picture, List<Region>) {
  (source, draft) = (Scan.of(scan), Draft.beside("page") else panic("there's no draft"))
  regions = draft.save(() => descreen(source, Sheet(draft, source)))
  page = netpbm.decode(io.read("page"))
  var plain_page = copy scan
  plain_regions = plain.descreen(edit plain_page)
  expect regions.map(each => (each.area, each.screen))
    == plain_regions.map(each => (each.area, each.screen))
  expect page == plain_page
  (page, regions)
}

pub fn is_unchanged_outside(scan: Picture, page: Picture, regions: [Region]) -> Bool {
  for at, sample in scan.samples {
    (x, y) = (at / scan.channels % scan.width, at / scan.channels / scan.width)
    if page.samples[at] != sample and not regions.any(region => region.area.has(x, y)) {
      return false
    }
  }

  true
}

// The page is one region, and all through `area` it's the scan's average over one of the screen's
// repeats. So it has no dots, and has lost nothing that's larger than they are. Returns the
// region's area.
pub fn check_only_dots_go(scan: Picture, photograph: Rect, area: Rect, screen: Screen) -> Rect {
  (page, regions) = descreened(scan)
  expect regions.size == 1 and regions[0].area.contains(photograph)
  expect regions[0].screen.spacing().is_near(screen.spacing(), 0.01 * screen.spacing())

  averages = Filter(Kernel.one_repeat(screen), 1).apply(scan, area)
  var worst = 0
  for at, tone in samples_in(page, area) { worst = max(worst, (Int(tone) - averages[at]).abs()) }
  expect worst <= 6
  regions[0].area
}

pub fn shrunk(area: Rect, by: Int) -> Rect {
  rect(area.left + by, area.top + by, area.width() - 2 * by, area.height() - 2 * by)
}

// The difference between two angles, given that a square screen repeats every 90 degrees.
pub fn angle_between(a: F64, b: F64) -> F64 { ((a - b + 45.0).floor_mod(90.0) - 45.0).abs() }

pub fn twenty_dots(screen: Screen) -> Int {
  (20.0 * screen.spacing()).ceil().to_int_clamped(0, 500)
}

pub fn channel_in(page: Picture, channel: Int, area: Rect) -> List<u8> {
  samples_in(page, area).chunks(page.channels).map(pixel => pixel[channel])
}
