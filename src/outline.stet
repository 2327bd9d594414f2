// Follows the dots outward from a measured tile, to the edges of the photograph that it's in.
import ./cells
import ./mask { Mask }
import ./picture { Picture, Rect }
import ./survey { Reading }

// Both masks are of cells that are `cell_size` pixels wide.
pub data Outline {
  cell_size: Size,
  cover: Mask,  // what to smooth
  dots: Mask,   // where the screen was seen, which no later outline may take
}

// A few evenly spaced marks, such as a row of colons, aren't a photograph.
const min_dotted_cells = 25

// How many cells the rim and the fringe can add on each side.
const border = 4

// Returns none if there are too few dots at the tile, apart from those of `earlier` outlines.
pub fn find_outline(
  gray: Picture,
  ink_below: Int,
  reading: Reading,
  earlier: [Outline],
) -> Outline? {
  cell_size = cells.cell_size(reading.screen)
  page = gray.bounds().in_cells(cell_size)
  tile = reading.tile.in_cells(cell_size)

  // The photograph's size isn't known yet, so the window doubles on each side that it runs into.
  var window = tile.grown(tile.width()).within(page)
  loop {
    scene = Scene(gray, ink_below, reading, window, earlier)
    body = try scene.body_at(tile)
    needed = (try body.bounds()).grown(border).within(page)
    if needed.within(window) == needed { return scene.outline(body, cell_size) }
    window = doubled_toward(window, needed).within(page)
  }
}

pub fn Outline.has_dots_at(self, x: Int, y: Int) -> Bool {
  @dots.has(x / @cell_size, y / @cell_size)
}

// The covered pixels of `area`, as a rectangle for each unbroken run of cells in a row.
pub fn Outline.runs_in(self, area: Rect) -> List<Rect> {
  window = area.in_cells(@cell_size)
  var runs = List<Rect>()
  for y in window.top..window.bottom {
    var left = window.left
    for x in window.left..=window.right {
      if x < window.right and @cover.has(x, y) { continue }
      if left < x {
        runs.push(Rect { left, top: y, right: x, bottom: y + 1 }.scaled(@cell_size).within(area))
      }

      left = x + 1
    }
  }

  runs
}

fn doubled_toward(window: Rect, needed: Rect) -> Rect {
  Rect {
    left: window.left - if needed.left < window.left { window.width() } else { 0 },
    top: window.top - if needed.top < window.top { window.height() } else { 0 },
    right: window.right + if needed.right > window.right { window.width() } else { 0 },
    bottom: window.bottom + if needed.bottom > window.bottom { window.height() } else { 0 },
  }
}

// What's printed in a window, seen with one screen in mind. The dotted cells are printed ones too.
data Scene { printed: Mask, dotted: Mask }

fn Scene.new(
  gray: Picture,
  ink_below: Int,
  reading: Reading,
  window: Rect,
  earlier: [Outline],
) -> Scene {
  size = cells.cell_size(reading.screen)
  contents = cells.classify(gray, ink_below, reading.screen, window)
  printed = Mask(window, (x, y) => contents[window.index(x, y)] is not :blank)
  var dotted = Mask(window, (x, y) => contents[window.index(x, y)] is :dotted)

  for other in earlier {
    if other.dots.window.scaled(other.cell_size).overlaps(window.scaled(size)) {
      dotted = Mask(window, (x, y) => {
        dotted.has(x, y) and not other.has_dots_at(x * size + size / 2, y * size + size / 2)
      })
    }
  }

  // Type has a stray dotted cell here and there, but hardly ever four together.
  Scene { printed, dotted: dotted.intersection(dotted.crowded(4)) }
}

// The dots at the tile, and all that's joined to them by more dots or by broad ink, as in a shadow.
// Blank paper stops it short of a caption, and a thin line doesn't lead it into a drawing.
fn Scene.body_at(self, tile: Rect) -> Mask? {
  (x, y) = try @dotted.nearest_in(tile)
  broad = @printed.crowded(9).grown()
  passable = @dotted.grown().intersection(@printed).union(broad)
  passable.connected_to(Mask(@printed.window, (each_x, each_y) => each_x == x and each_y == y))
}

fn Scene.outline(self, body: Mask, cell_size: Size) -> Outline? {
  dots = body.intersection(@dotted)
  if dots.size() < min_dotted_cells { return none }

  // Ink that has no dots beyond it may be a heading or a dark border that the photograph touches.
  var inked = body.intersection(dots.spanned())

  // The last dots at an edge have no neighbors to match, so they weren't counted as dotted.
  for _ in 0..2 { inked = inked.grown().intersection(@printed) }

  // The filter spreads those dots' ink a little way onto the paper. A fringe receives it, so that
  // the tone is kept, except where the fringe would pick up a blur of something else.
  fringe = inked.grown().without(@printed.without(inked).grown())

  Outline { cell_size, cover: inked.union(fringe), dots: dots.grown() }
}
