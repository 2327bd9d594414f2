// Follows the dots outward from a measured tile, to the edges of the photograph that it's in.
import ./cells { Thresholds, under }
import ./hatching { hatched_cells }
import ./mask { Cell, Mask }
import ../picture { Picture, Rect }
import ./rivals { could_print, find_rivals, is_beaten_at, is_in_step, lost_to }
import ../screen { Screen }
import ./survey { Reading }
import ./typeset { has_dot_shape, is_typeset }
import ./waves { drifting_rows, even_cells, steady_cells }

// The masks are of cells that are `cell_size` pixels wide.
pub data Outline {
  first: Reading,  // the one that it was started from
  has_join: Bool,  // whether it meets another outline's dots
  cell_size: Size,
  cover: Mask,            // what to smooth
  clear: Mask,            // where its dots are plain to see
  dots: Mask,             // those and its fine detail, which no later outline may take
  is_type: Bool = false,  // if so, nothing is smoothed, and the outline only keeps others away
}

// A few evenly spaced marks, such as a row of colons, aren't a photograph.
const min_dotted_cells = 25

// Ink that sticks out of a photograph by no more than this many cells is a detail at its edge.
const max_overhang = 6

// How many cells around a photograph have to be in view: its rim, overhang and fringe, and one
// more.
const border = 2 + max_overhang + 2

// Returns the outline of the reading's photograph, and then those of other screens that it meets.
// It has none if there are too few dots at the tile, apart from those of `earlier` outlines.
pub fn find_outlines(
  gray: Picture,
  thresholds: Thresholds,
  reading: Reading,
  earlier: [Outline],
) -> List<Outline> {
  var all = copy earlier, waiting: List<Reading> = [reading], done = 0
  while done < waiting.size {
    next = waiting[done]
    done += 1
    if all.any(each => each.has(next)) { continue }

    // Hatching that's in step with a screen repeats along with its dots.
    near = all.filter(each => each.cover.window.scaled(each.cell_size).overlaps(next.tile))
    is_suspect = near.any(each => is_in_step(each.first.screen, next.screen))
    if is_suspect and not has_dot_shape(gray, next.screen, next.tile) { continue }

    plain = scene_at(gray, thresholds, next, all) else continue
    scene = with_detail(gray, thresholds, next, all, plain) else continue
    (outline, rivals) = scene.settled(gray, next, all)
    if done == 1 or outline is not none { waiting.extend(rivals) }
    if outline is some(own) { all.push(own) }
  }

  all.split_off(earlier.size)
}

fn scene_at(gray: Picture, thresholds: Thresholds, reading: Reading, earlier: [Outline]) -> Scene? {
  cell_size = cells.cell_size(reading.screen)
  page = gray.bounds().in_cells(cell_size)
  tile = reading.tile.in_cells(cell_size)

  // The photograph's size isn't known yet, so the window doubles on each side that it runs into.
  var window = tile.grown(tile.width()).within(page)
  loop {
    scene = Scene(gray, thresholds, reading, window, earlier)
    body = try scene.body_at(tile)
    needed = (try body.bounds()).grown(border).within(page)
    if needed.within(window) == needed { return Scene(gray, thresholds, reading, needed, earlier) }
    window = doubled_toward(window, needed).within(page)
  }
}

// Adds the dots that fine detail hides, and widens the scene if those lead any further. Returns
// none if it has too few others.
fn with_detail(
  gray: Picture,
  thresholds: Thresholds,
  reading: Reading,
  earlier: [Outline],
  take scene: Scene,
) -> Scene? {
  cell_size = cells.cell_size(reading.screen)
  (page, tile) = (gray.bounds().in_cells(cell_size), reading.tile.in_cells(cell_size))
  body = try scene.body_at(tile)
  if body.intersection(scene.dotted).size() < min_dotted_cells { return none }

  loop {
    window = scene.printed.window
    scene.add_detail(gray, reading.screen, body)
    needed = (try (try scene.body_at(tile)).bounds()).grown(border).within(page)
    if needed.within(window) == needed { return scene }
    scene = Scene(gray, thresholds, reading, doubled_toward(window, needed).within(page), earlier)
  }
}

// Whether the reading's tile is centered on its dots.
pub fn Outline.has(self, reading: Reading) -> Bool {
  Rect { left, top, right, bottom } = reading.tile
  @has_dots_near((left + right) / 2, (top + bottom) / 2)
}

// Whether the pixel is in a dotted cell or beside one.
pub fn Outline.has_dots_near(self, x: Int, y: Int) -> Bool {
  (column, row) = (x / @cell_size, y / @cell_size)
  if not @dots.window.has(column, row) { return false }
  [-1, 0, 1].any(dy => [-1, 0, 1].any(dx => @dots.has(column + dx, row + dy)))
}

// The covered pixels of `area`, as a rectangle for each unbroken run of cells in a row.
pub fn Outline.runs_in(self, area: Rect) -> List<Rect> {
  window = area.in_cells(@cell_size)
  var runs = List<Rect>()
  for y in window.top..window.bottom {
    var left = window.left
    for x in window.left..=window.right {
      if x < window.right and @cover.has(x, y) { continue }
      if left < x {
        runs.push(Rect { left, top: y, right: x, bottom: y + 1 }.scaled(@cell_size).within(area))
      }

      left = x + 1
    }
  }

  runs
}

// Its cover, less what `later` outlines cover. It keeps the rim of its own dots, unless that lies
// on any finer ones.
pub fn Outline.cover_beside(self, earlier: [Outline], later: [Outline]) -> Mask {
  (size, rim) = (@cell_size, @dots.grown().grown())
  finer = (earlier + later).filter(other => other.cell_size < size)
  Mask(@cover.window, (x, y) => {
    is_covered = later.any(other => other.has_under(other.cover, x, y, size))
    is_on_finer = finer.any(other => other.has_under(other.dots, x, y, size))
    @dots.has(x, y) or (@cover.has(x, y) and not is_on_finer and (rim.has(x, y) or not is_covered))
  })
}

// Whether one of its masks has the middle of a cell of another size.
fn Outline.has_under(self, mask: Mask, x: Int, y: Int, size: Size) -> Bool {
  mask.has(under(x, size, @cell_size), under(y, size, @cell_size))
}

// Whether a cell of another outline is on its dots, or beside them unless they're far coarser.
fn Outline.holds(self, x: Int, y: Int, size: Size) -> Bool {
  if 2 * @cell_size >= 3 * size { return @has_under(@dots, x, y, size) }
  @has_dots_near(x * size + size / 2, y * size + size / 2)
}

fn doubled_toward(window: Rect, needed: Rect) -> Rect {
  Rect {
    left: window.left - if needed.left < window.left { window.width() } else { 0 },
    top: window.top - if needed.top < window.top { window.height() } else { 0 },
    right: window.right + if needed.right > window.right { window.width() } else { 0 },
    bottom: window.bottom + if needed.bottom > window.bottom { window.height() } else { 0 },
  }
}

// What's printed in a window, seen with one screen in mind. The dotted cells are printed ones too.
// `seem_dotted` also has the strays, of which type has a few, though hardly ever four together.
// What other screens have is `ceded`, and doesn't count as printed.
// `detail` has dots that only their `steady` waves show.
data Scene {
  printed: Mask,
  seem_dotted: Mask,
  dotted: Mask,
  ceded: Mask,
  steady: Mask,
  detail: Mask,
}

fn Scene.new(
  gray: Picture,
  thresholds: Thresholds,
  reading: Reading,
  window: Rect,
  earlier: [Outline],
) -> Scene {
  size = cells.cell_size(reading.screen)
  contents = cells.classify(gray, thresholds, reading.screen, window)
  printed = Mask(window, (x, y) => contents[window.index(x, y)] is not :blank)
  repeating = Mask(window, (x, y) => contents[window.index(x, y)] is :dotted)
  ceded =
    printed.intersection(Mask(window, (x, y) => earlier.any(other => other.holds(x, y, size))))
  seem_dotted = repeating.without(ceded)
  dotted = seem_dotted.intersection(seem_dotted.crowded(4))
  empty = Mask(window, (_, _) => false)
  Scene {
    printed: printed.without(ceded),
    seem_dotted,
    dotted,
    ceded,
    steady: empty,
    detail: empty,
  }
}

fn Scene.add_detail(edit self, gray: Picture, screen: Screen, body: Mask) {
  window = @printed.window
  near = @printed
    .grown()
    .grown()
    .parts_where(part => part.any(cell => body.has(cell.0, cell.1)))
    .intersection(@printed)
  unclear = near.without(@dotted.crowded(9).grown().grown().grown())
  step = if cells.cell_size(screen) < 8 { 8 } else { 4 }
  (crowded, rows) =
    (unclear.intersection(unclear.crowded(4)), drifting_rows(gray, screen, near, step))
  doubtful = Mask(window, (x, y) => crowded.has(x, y) or rows.any(row => (row - y).abs() <= step))
  steady = steady_cells(gray, screen, window).intersection(doubtful).intersection(near)
  @steady = steady.union(@dotted.without(doubtful))
  in_step = steady.intersection(unclear)
  hidden = in_step.intersection(even_cells(gray, screen, window))
  between_dots = Mask(window, (x, y) => body.has(x, y) and @dotted.has(x, y)).spanned()
  beyond = in_step.intersection(in_step.crowded(4)).without(between_dots)
  hatched = hatched_cells(gray, screen, beyond, 0.2)
  @detail = hidden.intersection(hidden.crowded(4)).without(hatched)

  // White stripes of up to four dots cut off the ones between them, so they count as printed.
  stripes = @printed.parts_where(part => is_thin(part) and 2 * @detail.count_in(part) > part.size)
  between = @detail.union(@dotted).grown().grown().crowded(9).crowded(9)
  @printed = @printed.union(between.intersection(stripes.grown().grown()).without(@ceded))
}

fn is_thin(part: [Cell]) -> Bool {
  (xs, ys) = (part.map(cell => cell.0).sorted(), part.map(cell => cell.1).sorted())
  part.size <= 6 * (xs[part.size - 1] - xs[0] + 1 + ys[part.size - 1] - ys[0] + 1)
}

// Gives up the cells of any other screens, and outlines what's left. Returns their readings too.
fn Scene.settled(
  self,
  gray: Picture,
  first: Reading,
  earlier: [Outline],
) -> (Outline?, List<Reading>) {
  (screen, cell_size) = (first.screen, cells.cell_size(first.screen))
  (tile, window) = (first.tile.in_cells(cell_size), @printed.window)
  whole = @body_at(tile) else panic("a scene has no body")

  // The pattern may be a detail of a finer photograph.
  bounds = whole.bounds() else panic("a body is empty")
  var rivals = List<Reading>(), leads = List<Reading>()
  for other in earlier {
    is_near = other.cover.window.scaled(other.cell_size).overlaps(bounds.scaled(cell_size))
    if is_near and not other.is_type and could_print(other.first.screen, screen) {
      rivals.push(other.first)
    }
  }

  searched = whole.union(whole.intersection(@detail).grown().grown())
  for rival in find_rivals(gray, first, searched, @dotted, @steady) {
    if rivals.any(each => each.screen.is_like(rival.screen)) {
      leads.push(rival)
    } else if is_beaten_at(gray, first, rival) {
      rivals.push(rival)
      leads.push(rival)
    }
  }

  won = rivals.map(rival => lost_to(gray, first, rival, bounds))
  lost = Mask(window, (x, y) => @printed.has(x, y) and won.any(each => each.has(x, y)))
  scene = Scene {
    printed: @printed.without(lost),
    seem_dotted: @seem_dotted.without(lost),
    dotted: @dotted.without(lost),
    ceded: @ceded.union(lost),
    steady: @steady,
    detail: @detail.without(lost),
  }

  body = scene.body_at(tile) else return (none, leads)
  clear = body.intersection(scene.dotted)
  if clear.size() < min_dotted_cells { return (none, leads) }

  dots = clear.union(body.intersection(scene.detail))
  cover = scene.cover(body, dots)
  has_join = cover.intersection(scene.ceded).size() > 0
  is_type = is_typeset(gray, screen, cell_size, clear, cover.crowded(9).crowded(9))
  held = if is_type { copy cover } else { dots }
  (Outline { first, has_join, cell_size, cover, clear, dots: held, is_type }, leads)
}

// The dots at the tile, and all that's joined to them by more dots or by broad ink, as in a shadow.
// Blank paper stops it short of a caption, and a thin line doesn't lead it into a drawing.
fn Scene.body_at(self, tile: Rect) -> Mask? {
  start = try @dotted.nearest_in(tile)
  broad = @printed.crowded(9).grown()
  passable = @dotted.union(@detail).grown().intersection(@printed).union(broad)
  joined = passable.parts_where(part => part.has(start))
  dots = joined.intersection(@dotted)
  joined.union(@islands(dots.spanned().without(joined), joined))
}

// Dots that a bleached highlight cuts off, such as the eyes in a pale face. A caption on a white
// inset is cut off in the same way, but far fewer of its cells seem dotted.
fn Scene.islands(self, gaps: Mask, body: Mask) -> Mask {
  @printed.without(body.grown()).parts_where(part => {
    2 * gaps.count_in(part) > part.size and 5 * @seem_dotted.count_in(part) >= max(part.size, 10)
  })
}

fn Scene.cover(self, body: Mask, dots: Mask) -> Mask {
  // Ink that has no dots beyond it may be a heading or a dark border that the photograph touches.
  var inked = body.intersection(dots.spanned())

  // The last dots at an edge have no neighbors to match, so they weren't counted as dotted.
  for _ in 0..2 { inked = inked.grown().intersection(@printed) }

  // Waves fade sooner still in a corner, so detail has a wider rim, as far as the sides reach.
  var rim = dots.intersection(@detail)
  for _ in 0..3 { rim = rim.grown().intersection(@printed) }
  sides = inked.bounds() else panic("nothing is inked")
  inked = inked.union(Mask(inked.window, (x, y) => rim.has(x, y) and sides.has(x, y)))
  inked = inked.union(@overhangs(inked))

  // The filter spreads those dots' ink a little way onto the paper. A fringe receives it, so that
  // the tone is kept, except where the fringe would pick up a blur of something else.
  fringe = inked.grown().without(@printed.without(inked).grown())
  inked.union(fringe)
}

fn Scene.overhangs(self, inked: Mask) -> Mask {
  touching = inked.grown()
  var near = copy touching
  for _ in 1..max_overhang { near = near.grown() }
  @printed.union(@ceded).without(inked).parts_where(part => {
    touching.count_in(part) > 0 and near.count_in(part) == part.size
  })
}
