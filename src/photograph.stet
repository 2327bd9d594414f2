// Makes any part of the new page, once the photographs have been found.
import ./filter { Filter }
import ./kernel { Kernel }
import ./lettering { Lettering, find_lettering }
import ./mask { Mask }
import ./outline { Outline }
import ./picture { Picture, Rect }
import ./scan { Scan }
import ./screen { Screen }
import ./sighting { Sighting }

// `area` is the rectangle around a photograph, in pixels. `sighting` is from the tile that it was
// outlined from.
pub data Region { area: Rect, screen: Screen, tile: Rect, sighting: Sighting }
  where area.overlaps(tile)

// Whether its screen has two directions, and a tile of it was seen to repeat in two.
pub spec fn Region.repeats_both_ways(self) -> Bool {
  @screen.has_two_directions()
    and @area.overlaps(@tile)
    and @sighting.steps.has_two_directions()
    and @sighting.evidence.is_clear_both_ways(@sighting.max_blur)
    and @sighting.max_blur <= 0.4
}

// Whether they'd be listed alike.
pub spec fn Region.is_like(self, other: Region) -> Bool {
  @area == other.area and (@screen == other.screen or identical(@screen, other.screen))
}

// Whether the two lists have the same regions, of those that reach into `band`.
pub spec fn are_same_in(band: Rect, these: [Region], those: [Region]) -> Bool {
  opaque

  are_among(band, these, those) and are_among(band, those, these)
}

pub proof fn same_as_itself(band: Rect, regions: [Region]) {
  about are_same_in(band, regions, regions)
  claim are_same_in(band, regions, regions)
}

pub proof fn same_in_turn(band: Rect, first: [Region], second: [Region], third: [Region]) {
  about are_same_in(band, first, second), are_same_in(band, second, third)
  claim if are_same_in(band, first, second) and are_same_in(band, second, third) {
    are_same_in(band, first, third)
  }
}

spec fn are_among(band: Rect, these: [Region], those: [Region]) -> Bool {
  every ours in these {
    not ours.area.overlaps(band) or any theirs in those { ours.is_like(theirs) }
  }
}

pub type Photograph {
  pub readonly region: Region,
  cell_size: Size,
  uncovered: Mask,  // the cells that are left as they are
  filter: Filter,
  lettering: Lettering? = none,
}

pub spec fn regions_of(photographs: [Photograph]) -> [Region] {
  photographs.map(each => each.region)
}

// Photographs are smoothed one after another, which matters where they touch.
pub fn Photograph.new(
  scan: Scan,
  region: Region,
  outline: Outline,
  earlier: [Photograph],
) -> Photograph {
  bare = Photograph {
    region,
    cell_size: outline.cell_size,
    uncovered: Mask.full(outline.cover.window).without(outline.cover),
    filter: Filter(Kernel.one_repeat(region.screen), scan.channels),
  }

  lettering = find_lettering(
    scan,
    outline,
    region.area,
    part => bare.smoothed(render(scan, earlier, part.grown(bare.filter.reach())), part),
    part => render(scan, earlier, part),
  )

  Photograph { ..bare, lettering }
}

// Returns a piece of the page that has `wanted`, with the photographs smoothed there. What it has
// besides may be smoothed or not.
pub fn render(scan: Scan, photographs: [Photograph], wanted: Rect) -> Picture {
  claim if succeeds {
    result.channels == scan.channels
      and scan.bounds.contains(result.bounds())
      and result.bounds().contains(wanted.within(scan.bounds))
  }

  // Outside the photographs' regions, the piece is the scan.
  claim every file: List<u8> {
    if succeeds and scan.is_read_from(file) {
      result.is_page_outside(
        scan.samples(file),
        scan.stride(),
        photographs.map(each => each.region.area),
      )
    }
  }

  parts = parts_for(photographs, wanted)
  var whole = wanted
  for (at, part) in parts {
    whole = whole.joined(part.grown(photographs[at].filter.reach()))
  }

  var piece = scan.read(whole)
  spec scanned = piece
  smooth_parts(edit piece, photographs, parts)
  prove every file: List<u8> {
    if scan.is_read_from(file) {
      piece.is_page_outside(
        scan.samples(file),
        scan.stride(),
        photographs.map(each => each.region.area),
      )
    }
  } by {
    picture.edited_cut(
      scanned,
      piece,
      scan.samples(file),
      scan.stride(),
      photographs.map(each => each.region.area),
    )
  }

  piece
}

// Whether `render` is sure to give the same pixels in `wanted` with either list.
pub fn is_rendered_alike(these: [Photograph], those: [Photograph], wanted: Rect) -> Bool {
  claim if result { are_same_in(wanted, regions_of(these), regions_of(those)) }

  (ours, theirs) = (parts_for(these, wanted), parts_for(those, wanted))
  if ours.size != theirs.size { return false }
  for i in 0..ours.size {
    if not these[ours[i].0].is_like(those[theirs[i].0]) { return false }
  }

  true
}

// It doesn't matter which tile they were found from.
fn Photograph.is_like(self, other: Photograph) -> Bool {
  @region.area == other.region.area
    and @region.screen == other.region.screen
    and @cell_size == other.cell_size
    and @uncovered == other.uncovered
    and @filter == other.filter
    and @lettering == other.lettering
}

// The photographs that affect `wanted`, by their indexes, each with the part of it that does.
fn parts_for(photographs: [Photograph], wanted: Rect) -> List<(Int, Rect)> {
  claim every part in result { 0 <= part.0 < photographs.size }
  claim every at, photograph in photographs {
    not photograph.region.area.overlaps(wanted) or any part in result { part.0 == at }
  }

  // A filter reads around what it changes, so earlier photographs may be needed further out.
  var needed: List<Rect> = [wanted], parts = List<(Int, Rect)>()
  for at, photograph in reverse photographs {
    part = part_within(photograph.region.area, needed) else continue
    parts.push((at, part))
    needed.push(part.grown(photograph.filter.reach()))
  }

  parts.reverse()
  parts
}

// The rectangle around all that `area` shares with the others.
fn part_within(area: Rect, others: [Rect]) -> Rect? {
  claim (result is none) == every other in others { not other.overlaps(area) }

  var part: Rect? = none
  for other in others {
    if other.overlaps(area) { part = (part else other).joined(other) }
  }

  part?.within(area)
}

fn smooth_parts(edit piece: Picture, photographs: [Photograph], parts: [(Int, Rect)]) {
  // Pixels outside the listed regions are copied exactly.
  claim piece.is_same_outside(old piece, photographs.map(each => each.region.area))

  for (at, part) in parts {
    area = part.within(photographs[at].region.area)
    piece.paste(area, photographs[at].smoothed(piece, area).samples)
  }
}

// Returns the new pixels of a part of the region. Those outside the outline are unchanged.
fn Photograph.smoothed(self, page: Picture, part: Rect) -> Picture {
  var patch = Picture.at(part, page.channels, @filter.apply(page, part))
  @uncovered.each_rect_in(part, @cell_size, rect => {
    for y in rect.top..rect.bottom {
      patch.run(y, rect.left, rect.right).copy_from(page.run(y, rect.left, rect.right))
    }
  })

  if @lettering is some(lettering) { lettering.restore(page, edit patch) }
  patch
}
