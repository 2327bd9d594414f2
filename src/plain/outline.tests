// Follows the dots outward from a measured tile, to the edges of the photograph that it's in.
import ./cells { Thresholds }
import ./mask { Mask }
import ../picture { Picture, Rect }
import ./survey { Reading }
import ./typeset { is_typeset }

// Both masks are of cells that are `cell_size` pixels wide.
pub data Outline {
  cell_size: Size,
  cover: Mask,            // what to smooth
  dots: Mask,             // where the screen was seen, which no later outline may take
  is_type: Bool = false,  // if so, nothing is smoothed, and the outline only keeps others away
}

// A few evenly spaced marks, such as a row of colons, aren't a photograph.
const min_dotted_cells = 25

// Ink that sticks out of a photograph by no more than this many cells is a detail at its edge.
const max_overhang = 6

// How many cells around a photograph have to be in view: its rim, overhang and fringe, and one
// more.
const border = 2 + max_overhang + 2

// Returns none if there are too few dots at the tile, apart from those of `earlier` outlines.
pub fn find_outline(
  gray: Picture,
  thresholds: Thresholds,
  reading: Reading,
  earlier: [Outline],
) -> Outline? {
  cell_size = cells.cell_size(reading.screen)
  page = gray.bounds().in_cells(cell_size)
  tile = reading.tile.in_cells(cell_size)

  // The photograph's size isn't known yet, so the window doubles on each side that it runs into.
  var window = tile.grown(tile.width()).within(page)
  loop {
    scene = Scene(gray, thresholds, reading, window, earlier)
    body = try scene.body_at(tile)
    needed = (try body.bounds()).grown(border).within(page)
    if needed.within(window) == needed {
      outline = try scene.outline(body, cell_size)
      inside = outline.cover.crowded(9).crowded(9)
      if not is_typeset(gray, reading.screen, cell_size, outline.dots, inside) { return outline }
      return Outline { ..outline, dots: outline.cover, is_type: true }
    }

    window = doubled_toward(window, needed).within(page)
  }
}

// Whether the pixel is in a dotted cell or beside one.
pub fn Outline.has_dots_near(self, x: Int, y: Int) -> Bool {
  (column, row) = (x / @cell_size, y / @cell_size)
  if not @dots.window.has(column, row) { return false }
  [-1, 0, 1].any(dy => [-1, 0, 1].any(dx => @dots.has(column + dx, row + dy)))
}

// The covered pixels of `area`, as a rectangle for each unbroken run of cells in a row.
pub fn Outline.runs_in(self, area: Rect) -> List<Rect> {
  window = area.in_cells(@cell_size)
  var runs = List<Rect>()
  for y in window.top..window.bottom {
    var left = window.left
    for x in window.left..=window.right {
      if x < window.right and @cover.has(x, y) { continue }
      if left < x {
        runs.push(Rect { left, top: y, right: x, bottom: y + 1 }.scaled(@cell_size).within(area))
      }

      left = x + 1
    }
  }

  runs
}

// Leaves out of the cover any photograph that's set into this one, with a screen of its own.
pub fn Outline.make_way_for(edit self, later: [Outline]) {
  @cover = apart_from(later.filter(other => not other.is_type), @cover, @cell_size)
}

fn apart_from(others: [Outline], take mask: Mask, size: Size) -> Mask {
  for other in others {
    if other.dots.window.scaled(other.cell_size).overlaps(mask.window.scaled(size)) {
      mask.retain((x, y) => not other.has_dots_near(x * size + size / 2, y * size + size / 2))
    }
  }

  mask
}

fn doubled_toward(window: Rect, needed: Rect) -> Rect {
  Rect {
    left: window.left - if needed.left < window.left { window.width() } else { 0 },
    top: window.top - if needed.top < window.top { window.height() } else { 0 },
    right: window.right + if needed.right > window.right { window.width() } else { 0 },
    bottom: window.bottom + if needed.bottom > window.bottom { window.height() } else { 0 },
  }
}

// What's printed in a window, seen with one screen in mind. The dotted cells are printed ones too.
// `seem_dotted` also has the strays, of which type has a few, though hardly ever four together.
data Scene { printed: Mask, seem_dotted: Mask, dotted: Mask }

fn Scene.new(
  gray: Picture,
  thresholds: Thresholds,
  reading: Reading,
  window: Rect,
  earlier: [Outline],
) -> Scene {
  size = cells.cell_size(reading.screen)
  contents = cells.classify(gray, thresholds, reading.screen, window)
  printed = Mask(window, (x, y) => contents[window.index(x, y)] is not :blank)
  repeating = Mask(window, (x, y) => contents[window.index(x, y)] is :dotted)
  dotted = apart_from(earlier, repeating, size)
  Scene { printed, seem_dotted: dotted, dotted: dotted.intersection(dotted.crowded(4)) }
}

// The dots at the tile, and all that's joined to them by more dots or by broad ink, as in a shadow.
// Blank paper stops it short of a caption, and a thin line doesn't lead it into a drawing.
fn Scene.body_at(self, tile: Rect) -> Mask? {
  start = try @dotted.nearest_in(tile)
  broad = @printed.crowded(9).grown()
  passable = @dotted.grown().intersection(@printed).union(broad)
  joined = passable.parts_where(part => part.has(start))
  dots = joined.intersection(@dotted)
  joined.union(@islands(dots.spanned().without(joined), joined))
}

// Dots that a bleached highlight cuts off, such as the eyes in a pale face. A caption on a white
// inset is cut off in the same way, but far fewer of its cells seem dotted.
fn Scene.islands(self, gaps: Mask, body: Mask) -> Mask {
  @printed.without(body.grown()).parts_where(part => {
    2 * gaps.count_in(part) > part.size and 5 * @seem_dotted.count_in(part) >= max(part.size, 10)
  })
}

fn Scene.outline(self, body: Mask, cell_size: Size) -> Outline? {
  dots = body.intersection(@dotted)
  if dots.size() < min_dotted_cells { return none }

  // Ink that has no dots beyond it may be a heading or a dark border that the photograph touches.
  var inked = body.intersection(dots.spanned())

  // The last dots at an edge have no neighbors to match, so they weren't counted as dotted.
  for _ in 0..2 { inked = inked.grown().intersection(@printed) }
  inked = inked.union(@overhangs(inked))

  // The filter spreads those dots' ink a little way onto the paper. A fringe receives it, so that
  // the tone is kept, except where the fringe would pick up a blur of something else.
  fringe = inked.grown().without(@printed.without(inked).grown())

  Outline { cell_size, cover: inked.union(fringe), dots }
}

fn Scene.overhangs(self, inked: Mask) -> Mask {
  touching = inked.grown()
  var near = copy touching
  for _ in 1..max_overhang { near = near.grown() }
  @printed.without(inked).parts_where(part => {
    touching.count_in(part) > 0 and near.count_in(part) == part.size
  })
}
