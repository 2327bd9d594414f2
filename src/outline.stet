// Follows the dots outward from a measured tile, to the edges of the photograph that it's in.
import ./cells { Printing, Thresholds, under }
import ./dots { has_dot_shape }
import ./mask { Mask }
import ./picture { Picture, Rect }
import ./reading { Reading }
import ./rivals { Rivals, could_print, find_rivals, is_in_step, lost_to }
import ./scan { Scan }
import ./scene { Ground, Scene, border, max_overhang, rim_width }
import ./screen { Screen }
import ./typeset { is_typeset }

// A table of characters repeats as dots do. It isn't smoothed, and is outlined only so that no
// photograph takes it.
pub type Kind = photograph | table

// The masks are of cells that are `cell_size` pixels wide, and all have one window.
pub data Outline {
  kind: Kind,
  first: Reading,  // the one that it was started from
  has_join: Bool,  // whether it meets another outline's dots
  cell_size: Size,
  cover: Mask,  // all of it, with its shadows and its rim
  clear: Mask,  // where its dots are plain to see
  dots: Mask,   // those and its fine detail
}

// The pixels that its masks lie over.
pub fn Outline.window(self) -> Rect { @cover.window.scaled(@cell_size) }

// The cells that no later outline may take.
fn Outline.taken(self) -> read Mask {
  match @kind {
    :photograph => @dots
    :table => @cover
  }
}

// Whether the reading's tile is centered on what it has taken.
pub fn Outline.has(self, reading: Reading) -> Bool {
  Rect { left, top, right, bottom } = reading.tile
  @is_near((left + right) / 2, (top + bottom) / 2)
}

// Whether a pattern in this area may be a detail of its photograph, such as a wall of windows.
fn Outline.could_have_printed(self, pattern: Screen, area: Rect) -> Bool {
  @kind is :photograph and could_print(@first.screen, pattern) and @window().overlaps(area)
}

// Whether the reading is from near it, and of a coarser pattern that fits its dots.
fn Outline.is_in_step_with(self, reading: Reading) -> Bool {
  @window().overlaps(reading.tile) and is_in_step(@first.screen, reading.screen)
}

// Whether the pixel is in a cell that it has taken, or beside one.
pub fn Outline.is_near(self, x: Int, y: Int) -> Bool {
  (column, row) = (x / @cell_size, y / @cell_size)
  if not @cover.window.has(column, row) { return false }
  taken = @taken()
  [-1, 0, 1].any(dy => [-1, 0, 1].any(dx => taken.has(column + dx, row + dy)))
}

// Its cover, less what `later` outlines cover. It keeps the rim of its own dots, unless that lies
// on any finer ones.
pub fn Outline.cover_beside(self, earlier: [Outline], later: [Outline]) -> Mask {
  var cover = copy @cover, own = @dots.grown(rim_width).intersection(@cover)
  for other in later { remove(edit cover, @cell_size, other.cover, other.cell_size) }
  cover = cover.union(own)
  for others in [earlier, later] {
    for other in others {
      if other.cell_size >= @cell_size { continue }
      remove(edit cover, @cell_size, other.dots, other.cell_size)
    }
  }

  cover.union(@dots)
}

// A few evenly spaced marks, such as a row of colons, aren't a photograph.
const min_dotted_cells = 25

// Adds the outline of the reading's photograph, and then those of other screens that it meets. It
// has none if there are too few dots at the tile, apart from those that are already outlined.
//
// `likely_area` guesses at a photograph's pixels, given the outlines from before this call and how
// many of its guesses have been too small. It affects only how long this takes.
pub fn add_outlines(
  scan: Scan,
  thresholds: Thresholds,
  reading: Reading,
  edit outlines: List<Outline>,
  likely_area: fn(Reading, [Outline], Size) -> Rect,
) {
  var waiting: List<Reading> = [reading], done = 0
  earlier = outlines.size
  while done < waiting.size {
    next = waiting[done]
    attempt = Attempt { scan, thresholds, reading: next, others: outlines }
    Finding { outline, leads } =
      take attempt.follow(misses => likely_area(next, outlines[..earlier], misses))

    // Rivals that lead nowhere aren't followed any further, so that this ends.
    if done == 0 or outline is not none { waiting.extend(leads) }
    if outline is some(own) { outlines.push(own) }
    done += 1
  }
}

// Whether `add_outlines` would add any.
pub fn would_add_outlines(
  scan: Scan,
  thresholds: Thresholds,
  reading: Reading,
  outlines: [Outline],
  likely_area: fn(Reading, [Outline], Size) -> Rect,
) -> Bool {
  attempt = Attempt { scan, thresholds, reading, others: outlines }
  first = attempt.follow(misses => likely_area(reading, outlines, misses))
  first.outline is not none or first.leads.any(lead => {
    second = Attempt { ..attempt, reading: lead }
    second.follow(misses => likely_area(lead, outlines, misses)).outline is not none
  })
}

// An attempt to outline what's at one reading's tile, beside the `others` that have been made.
type Attempt { scan: read Scan, thresholds: Thresholds, reading: Reading, others: [Outline] }

// What came of one. `leads` are the readings of the other screens that it met.
data Finding { outline: Outline? = none, leads: List<Reading> = [] }

fn Attempt.follow(self, likely_area: fn(Size) -> Rect) -> Finding {
  if @others.any(other => other.has(@reading)) or @is_hatching() { return Finding {} }

  plain = @plain_scene(likely_area) else return Finding {}
  @settled(@with_detail(plain) else return Finding {})
}

// Hatching that's in step with a screen repeats along with its dots, at a coarser spacing.
fn Attempt.is_hatching(self) -> Bool {
  @others.any(other => other.is_in_step_with(@reading)) and not has_dot_shape(@scan, @reading)
}

fn Attempt.cell_size(self) -> Size { cells.cell_size(@reading.screen) }

// The page and the reading's tile, in cells.
fn Attempt.page(self) -> Rect { @scan.bounds.in_cells(@cell_size()) }
fn Attempt.tile(self) -> Rect { @reading.tile.in_cells(@cell_size()) }

// All that's around the body at the reading's tile, or none if it has no dots.
fn Attempt.plain_scene(self, likely_area: fn(Size) -> Rect) -> Scene? {
  (page, tile) = (@page(), @tile())

  // The photograph's size isn't known yet, so the window doubles on each side that it runs into.
  // That overshoots a lot, so cells are classified only as far out as they could matter.
  var window = tile.grown(tile.width()).within(page)
  var known = @ground(window)
  var misses: Size = 0
  loop {
    limit = known.printed.window
    scene = Scene(known, window.within(limit))
    (body, reach) = try scene.body_at(tile)
    wanted = reach.grown(border).within(window)
    if not limit.contains(wanted) {
      likely = likely_area(misses).in_cells(@cell_size()).grown(border + max_overhang).joined(limit)
      wider = widened_toward(likely, wanted, 2).within(page)
      known = @ground(wider)
      misses += 1
      continue
    }

    needed = (try body.bounds()).grown(border).within(page)
    if window.contains(needed) { return scene.seen_through(needed) }
    window = widened_toward(window, needed, 1).within(page)
  }
}

// Adds the dots that fine detail hides, and widens the scene if those lead any further. Returns
// none if it has too few others.
fn Attempt.with_detail(self, take scene: Scene) -> Scene? {
  (page, tile) = (@page(), @tile())
  (body, _) = try scene.body_at(tile)
  if body.intersection(scene.dotted).size() < min_dotted_cells { return none }

  loop {
    window = scene.window()
    scene.add_detail(@scan, @reading.screen, body.seen_through(window))
    is_as_it_was = scene.detail.size() == 0 and window == body.window
    bounds = if is_as_it_was { body.bounds() } else { (try scene.body_at(tile)).0.bounds() }
    needed = (try bounds).grown(border).within(page)
    if window.contains(needed) { return scene }

    wider = widened_toward(window, needed, 1).within(page)
    scene = Scene(@ground(wider), wider)
  }
}

fn Attempt.ground(self, window: Rect) -> Ground {
  Printing { printed, dotted } = take cells.classify(@scan, @thresholds, @reading.screen, window)
  free = apart_from(@others, printed, @cell_size())
  Ground { dotted: dotted.intersection(free), ceded: printed.without(free), printed: free }
}

// Gives up the cells of any other screens, and outlines what's left.
fn Attempt.settled(self, take scene: Scene) -> Finding {
  (whole, _) = scene.body_at(@tile()) else panic("a scene has no body")
  bounds = whole.bounds() else panic("a body is empty")

  searched = scene.with_gaps_in_detail(whole)
  found = find_rivals(@scan, @reading, searched, scene.dotted, scene.steady)
  Rivals { all, leads } = take Rivals(@scan, @reading, @possible_printers(bounds), found)
  if all.is_empty() { return Finding { outline: @outline_of(scene, whole), leads } }

  for rival in all { scene.cede(lost_to(@scan, @reading, rival, bounds)) }
  (rest, _) = scene.body_at(@tile()) else return Finding { leads }
  Finding { outline: @outline_of(scene, rest), leads }
}

// The readings of the photographs that the pattern in these cells may be a detail of.
fn Attempt.possible_printers(self, bounds: Rect) -> List<Reading> {
  area = bounds.scaled(@cell_size())
  @others.filter_map(other => {
    if other.could_have_printed(@reading.screen, area) { other.first } else { none }
  })
}

// Returns none if the body has too few dots.
fn Attempt.outline_of(self, scene: Scene, body: Mask) -> Outline? {
  clear = body.intersection(scene.dotted)
  if clear.size() < min_dotted_cells { return none }

  dots = clear.union(body.intersection(scene.detail))
  cover = scene.cover(body, dots)
  is_table = is_typeset(@scan, @reading.screen, clear, cover.shrunk(rim_width))
  Outline {
    kind: if is_table { :table } else { :photograph },
    first: @reading,
    has_join: cover.intersection(scene.ceded).size() > 0,
    cell_size: @cell_size(),
    cover,
    clear,
    dots,
  }
}

// The pixels that `has_start` looks at.
pub fn start_pixels(reading: Reading, page: Rect) -> Rect {
  cells.pixels_for(reading.screen, start_window(reading, page))
}

fn start_window(reading: Reading, page: Rect) -> Rect {
  size = cells.cell_size(reading.screen)
  reading.tile.in_cells(size).grown(1).within(page.in_cells(size))
}

// A quick test, from a piece that has the `start_pixels`. If it's false, `add_outlines` would
// add none, with these earlier outlines or with more.
pub fn has_start(gray: Picture, page: Rect, reading: Reading, earlier: [Outline]) -> Bool {
  (size, window) = (cells.cell_size(reading.screen), start_window(reading, page))
  no_ink = Thresholds { ink_below: 0, solid_below: 0 }
  Printing { printed, dotted } = take cells.classify_piece(gray, no_ink, reading.screen, window)
  ground = Ground { printed, dotted: apart_from(earlier, dotted, size), ceded: Mask.empty(window) }
  scene = Scene(ground, window)
  scene.dotted.nearest_in(reading.tile.in_cells(size)) is not none
}

fn apart_from(others: [Outline], take mask: Mask, size: Size) -> Mask {
  for other in others {
    if not other.window().overlaps(mask.window.scaled(size)) { continue }

    // The cells beside far coarser dots would reach well past the join.
    margin = if is_far_coarser(other.cell_size, size) { 0 } else { 1 }
    remove(edit mask, size, other.taken().grown(margin), other.cell_size)
  }

  mask
}

fn is_far_coarser(size: Size, other_size: Size) -> Bool { 2 * size >= 3 * other_size }

// Removes the cells whose middles are in `taken`, which has cells of another size.
fn remove(edit mask: Mask, size: Size, taken: Mask, taken_size: Size) {
  mask.retain_in(taken.window.scaled(taken_size).in_cells(size), (x, y) => {
    not taken.has(under(x, size, taken_size), under(y, size, taken_size))
  })
}

// Adds its own size, divided by `divisor`, on each side where `needed` sticks out.
fn widened_toward(window: Rect, needed: Rect, divisor: Size) -> Rect {
  (across, down) = (window.width().ceil_div(divisor), window.height().ceil_div(divisor))
  Rect {
    left: window.left - if needed.left < window.left { across } else { 0 },
    top: window.top - if needed.top < window.top { down } else { 0 },
    right: window.right + if needed.right > window.right { across } else { 0 },
    bottom: window.bottom + if needed.bottom > window.bottom { down } else { 0 },
  }
}
