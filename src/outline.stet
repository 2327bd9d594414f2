// Follows the dots outward from a measured tile, to the edges of the photograph that it's in.
import ./cells { Contents, Thresholds }
import ./mask { Mask, is_among, size_of }
import ./picture { Picture, Rect }
import ./scan { Scan }
import ./survey { Reading }
import ./typeset { is_typeset }

// Both masks are of cells that are `cell_size` pixels wide.
pub data Outline {
  cell_size: Size,
  cover: Mask,            // what to smooth
  dots: Mask,             // where the screen was seen, which no later outline may take
  is_type: Bool = false,  // if so, nothing is smoothed, and the outline only keeps others away
}

// A few evenly spaced marks, such as a row of colons, aren't a photograph.
const min_dotted_cells = 25

// Ink that sticks out of a photograph by no more than this many cells is a detail at its edge.
const max_overhang = 6

// How many cells around a photograph have to be in view: its rim, overhang and fringe, and one
// more.
const border = 2 + max_overhang + 2

// Returns none if there are too few dots at the tile, apart from those of `earlier` outlines.
//
// `likely_area` guesses at the photograph's pixels, given how many of its guesses have been too
// small. It affects only how long this takes.
pub fn find_outline(
  scan: Scan,
  thresholds: Thresholds,
  reading: Reading,
  earlier: [Outline],
  likely_area: fn(Size) -> Rect,
) -> Outline? {
  cell_size = cells.cell_size(reading.screen)
  page = scan.bounds.in_cells(cell_size)
  tile = reading.tile.in_cells(cell_size)

  // The photograph's size isn't known yet, so the window doubles on each side that it runs into.
  // That overshoots a lot, so cells are classified only as far out as they could matter.
  var window = tile.grown(tile.width()).within(page)
  var known = classified(scan, thresholds, reading, window, earlier)
  var misses: Size = 0
  loop {
    limit = known.printed.window
    scene = Scene(known, window.within(limit))
    (body, reach) = try scene.body_at(tile)
    wanted = reach.grown(border).within(window)
    if not limit.contains(wanted) {
      likely = likely_area(misses).in_cells(cell_size).grown(border + max_overhang).joined(limit)
      wider = widened_toward(likely, wanted, 2).within(page)
      known = classified(scan, thresholds, reading, wider, earlier)
      misses += 1
      continue
    }

    needed = (try body.bounds()).grown(border).within(page)
    if window.contains(needed) {
      outline = try scene.seen_through(needed).outline(body.seen_through(needed), cell_size)
      inside = outline.cover.shrunk().shrunk()
      if not is_typeset(scan, reading.screen, outline.dots, inside) { return outline }
      return Outline { ..outline, dots: outline.cover, is_type: true }
    }

    window = widened_toward(window, needed, 1).within(page)
  }
}

// The pixels that `has_start` looks at.
pub fn start_pixels(reading: Reading, page: Rect) -> Rect {
  cells.pixels_for(reading.screen, start_window(reading, page))
}

fn start_window(reading: Reading, page: Rect) -> Rect {
  size = cells.cell_size(reading.screen)
  reading.tile.in_cells(size).grown(1).within(page.in_cells(size))
}

// A quick test, from a piece that has the `start_pixels`. If it's false, `find_outline` would
// return none, with these earlier outlines or with more.
pub fn has_start(gray: Picture, page: Rect, reading: Reading, earlier: [Outline]) -> Bool {
  (size, window) = (cells.cell_size(reading.screen), start_window(reading, page))
  no_ink = Thresholds { ink_below: 0, solid_below: 0 }
  Contents { printed, dotted } = take cells.classify_piece(gray, no_ink, reading.screen, window)
  scene = Scene(Contents { printed, dotted: apart_from(earlier, dotted, size) }, window)
  scene.dotted.nearest_in(reading.tile.in_cells(size)) is not none
}

fn classified(
  scan: Scan,
  thresholds: Thresholds,
  reading: Reading,
  window: Rect,
  earlier: [Outline],
) -> Contents {
  Contents { printed, dotted } = take cells.classify(scan, thresholds, reading.screen, window)
  Contents { printed, dotted: apart_from(earlier, dotted, cells.cell_size(reading.screen)) }
}

// Whether the pixel is in a dotted cell or beside one.
pub fn Outline.has_dots_near(self, x: Int, y: Int) -> Bool {
  (column, row) = (x / @cell_size, y / @cell_size)
  if not @dots.window.has(column, row) { return false }
  [-1, 0, 1].any(dy => [-1, 0, 1].any(dx => @dots.has(column + dx, row + dy)))
}

// Leaves out of the cover any photograph that's set into this one, with a screen of its own.
pub fn Outline.make_way_for(edit self, later: [Outline]) {
  @cover = apart_from(later.filter(other => not other.is_type), @cover, @cell_size)
}

fn apart_from(others: [Outline], take mask: Mask, size: Size) -> Mask {
  for other in others {
    mask.retain_in(other.dots.window.scaled(other.cell_size).in_cells(size), (x, y) => {
      not other.has_dots_near(x * size + size / 2, y * size + size / 2)
    })
  }

  mask
}

// Adds its own size, divided by `divisor`, on each side where `needed` sticks out.
fn widened_toward(window: Rect, needed: Rect, divisor: Size) -> Rect {
  (across, down) = (window.width().ceil_div(divisor), window.height().ceil_div(divisor))
  Rect {
    left: window.left - if needed.left < window.left { across } else { 0 },
    top: window.top - if needed.top < window.top { down } else { 0 },
    right: window.right + if needed.right > window.right { across } else { 0 },
    bottom: window.bottom + if needed.bottom > window.bottom { down } else { 0 },
  }
}

// What's printed in a window, seen with one screen in mind. The dotted cells are printed ones too.
// `seem_dotted` also has the strays, of which type has a few, though hardly ever four together.
data Scene { printed: Mask, seem_dotted: Mask, dotted: Mask }

fn Scene.new(contents: Contents, window: Rect) -> Scene {
  seem_dotted = contents.dotted.seen_through(window)
  dotted = seem_dotted.intersection(seem_dotted.crowded())
  Scene { printed: contents.printed.seen_through(window), seem_dotted, dotted }
}

fn Scene.seen_through(self, window: Rect) -> Scene {
  Scene {
    printed: @printed.seen_through(window),
    seem_dotted: @seem_dotted.seen_through(window),
    dotted: @dotted.seen_through(window),
  }
}

// The dots at the tile, and all that's joined to them by more dots or by broad ink, as in a shadow.
// Blank paper stops it short of a caption, and a thin line doesn't lead it into a drawing.
//
// It comes with a rectangle around all that was considered. If that's well clear of one of the
// window's edges, nothing beyond that edge would change the body.
fn Scene.body_at(self, tile: Rect) -> (Mask, Rect)? {
  start = try @dotted.nearest_in(tile)
  broad = @printed.shrunk().grown()
  passable = @dotted.grown().intersection(@printed).union(broad)
  joined = passable.parts_where(part => is_among(start, part))

  // Islands are dots that a bleached highlight cuts off, such as the eyes in a pale face. A caption
  // on a white inset is cut off in the same way, but far fewer of its cells seem dotted.
  gaps = joined.intersection(@dotted).spanned().without(joined)
  cut_off =
    @printed.without(joined.grown()).parts_where(part => 2 * gaps.count_in(part) > size_of(part))
  islands = cut_off.parts_where(part => 5 * @seem_dotted.count_in(part) >= max(size_of(part), 10))
  (joined.union(islands), try joined.union(cut_off).bounds())
}

fn Scene.outline(self, body: Mask, cell_size: Size) -> Outline? {
  dots = body.intersection(@dotted)
  if dots.size() < min_dotted_cells { return none }

  // Ink that has no dots beyond it may be a heading or a dark border that the photograph touches.
  var inked = body.intersection(dots.spanned())

  // The last dots at an edge have no neighbors to match, so they weren't counted as dotted.
  for _ in 0..2 { inked = inked.grown().intersection(@printed) }
  inked = inked.union(@overhangs(inked))

  // The filter spreads those dots' ink a little way onto the paper. A fringe receives it, so that
  // the tone is kept, except where the fringe would pick up a blur of something else.
  fringe = inked.grown().without(@printed.without(inked).grown())

  Outline { cell_size, cover: inked.union(fringe), dots }
}

fn Scene.overhangs(self, inked: Mask) -> Mask {
  touching = inked.grown()
  var near = copy touching
  for _ in 1..max_overhang { near = near.grown() }
  @printed.without(inked).parts_where(part => {
    touching.count_in(part) > 0 and near.count_in(part) == size_of(part)
  })
}
