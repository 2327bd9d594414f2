// Makes any part of the new page, once the photographs have been found.
import ./filter { Filter }
import ./kernel { Kernel }
import ./lettering { Lettering, find_lettering }
import ./mask { Mask }
import ./outline { Outline }
import ./picture { Picture, Rect }
import ./scan { Scan }
import ./screen { Screen }

// `area` is the rectangle around a photograph, in pixels.
pub data Region { area: Rect, screen: Screen }

pub type Photograph {
  pub readonly region: Region,
  cell_size: Size,
  uncovered: Mask,  // the cells that are left as they are
  filter: Filter,
  lettering: Lettering? = none,
}

// Photographs are smoothed one after another, which matters where they touch.
pub fn Photograph.new(
  scan: Scan,
  region: Region,
  outline: Outline,
  earlier: [Photograph],
) -> Photograph {
  bare = Photograph {
    region,
    cell_size: outline.cell_size,
    uncovered: Mask.full(outline.cover.window).without(outline.cover),
    filter: Filter(Kernel.one_repeat(region.screen), scan.channels),
  }

  lettering = find_lettering(outline, region.area, scan.channels, part => {
    bare.smoothed(render(scan, earlier, part.grown(bare.filter.reach)), part)
  })

  Photograph { ..bare, lettering }
}

// Returns a piece of the page that has `wanted`, with the photographs smoothed there. What it has
// besides may be smoothed or not.
pub fn render(scan: Scan, photographs: [Photograph], wanted: Rect) -> Picture {
  parts = parts_for(photographs, wanted)
  var whole = wanted
  for (at, part) in parts {
    whole = whole.joined(part.grown(photographs[at].filter.reach))
  }

  var piece = scan.read(whole)
  smooth_parts(edit piece, photographs, parts)
  piece
}

// Whether `render` is sure to give the same pixels in `wanted` with either list.
pub fn is_rendered_alike(these: [Photograph], those: [Photograph], wanted: Rect) -> Bool {
  (ours, theirs) = (parts_for(these, wanted), parts_for(those, wanted))
  if ours.size != theirs.size { return false }
  for i in 0..ours.size {
    if these[ours[i].0] != those[theirs[i].0] { return false }
  }

  true
}

// The photographs that affect `wanted`, by their indexes, each with the part of it that does.
fn parts_for(photographs: [Photograph], wanted: Rect) -> List<(Int, Rect)> {
  // A filter reads around what it changes, so earlier photographs may be needed further out.
  var needed: List<Rect> = [wanted], parts = List<(Int, Rect)>()
  for at, photograph in reverse photographs {
    part = part_within(photograph.region.area, needed) else continue
    parts.push((at, part))
    needed.push(part.grown(photograph.filter.reach))
  }

  parts.reverse()
  parts
}

// The rectangle around all that `area` shares with the others.
fn part_within(area: Rect, others: [Rect]) -> Rect? {
  var part: Rect? = none
  for other in others {
    if other.overlaps(area) { part = (part else other).joined(other) }
  }

  part?.within(area)
}

fn smooth_parts(edit piece: Picture, photographs: [Photograph], parts: [(Int, Rect)]) {
  // Pixels outside the listed regions are copied exactly.
  claim piece.is_same_outside(old piece, photographs.map(each => each.region.area))

  for (at, part) in parts {
    area = part.within(photographs[at].region.area)
    piece.paste(area, photographs[at].smoothed(piece, area).samples)
  }
}

// Returns the new pixels of a part of the region. Those outside the outline are unchanged.
fn Photograph.smoothed(self, page: Picture, part: Rect) -> Picture {
  var patch = Picture.at(part, page.channels, @filter.apply(page, part))
  @uncovered.each_rect_in(part, @cell_size, rect => {
    for y in rect.top..rect.bottom {
      patch.run(y, rect.left, rect.right).copy_from(page.run(y, rect.left, rect.right))
    }
  })

  if @lettering is some(lettering) { lettering.restore(page, edit patch) }
  patch
}
