// What's printed around a tile, cell by cell, and which of it belongs with the tile's dots.
import ./hatching { hatched_cells }
import ./mask { Mask, Run, bounds_of, is_among, size_of }
import ./phases { drifting_rows, even_cells, probe_step, steady_cells }
import ./picture { Rect }
import ./scan { Scan }
import ./screen { Screen }

// The last dots at an edge have no neighbors to match, so this many cells of ink beyond the dotted
// ones are a photograph's rim.
pub const rim_width = 2

// Waves fade sooner still in a corner, so detail has a wider rim.
const detail_rim_width = 3

// Ink that sticks out of a photograph by no more than this many cells is a detail at its edge.
pub const max_overhang = 6

// How many cells around a photograph have to be in view: its rim, overhang and fringe, and one
// more.
pub const border = rim_width + max_overhang + 2

// A window's printed and dotted cells, less the cells that are `ceded` to other outlines.
pub data Ground { printed: Mask, dotted: Mask, ceded: Mask }

// What's printed in a window, seen with one screen in mind. The dotted cells are printed ones too.
// `seem_dotted` also has the strays, of which type has a few, though hardly ever four together.
// What other screens have is `ceded`, and doesn't count as printed.
// `detail` has dots that only their `steady` waves show.
pub type Scene {
  printed: Mask,
  seem_dotted: Mask,
  pub readonly dotted: Mask,
  pub readonly ceded: Mask,
  pub readonly steady: Mask,
  pub readonly detail: Mask,
}

pub fn Scene.new(ground: Ground, window: Rect) -> Scene {
  seem_dotted = ground.dotted.seen_through(window)
  dotted = seem_dotted.intersection(seem_dotted.crowded())
  Scene {
    printed: ground.printed.seen_through(window),
    seem_dotted,
    dotted,
    ceded: ground.ceded.seen_through(window),
    steady: Mask.empty(window),
    detail: Mask.empty(window),
  }
}

pub fn Scene.window(self) -> Rect { @printed.window }

// Windows and checks have corners that look a little like lines.
const min_hatching_share = 0.2

// White stripes of up to four dots can cut a detail into pieces. This many cells from each side
// bridge one, or the paper between coarse dots.
const bridge = 2

// Where a picture changes from dot to dot, shifted copies of it don't match.
pub fn Scene.add_detail(edit self, scan: Scan, screen: Screen, body: Mask) {
  // The edge of a broad, dotted area is found more exactly without the waves.
  near = @printed.grown(bridge).parts_where(part => body.count_in(part) > 0).intersection(@printed)
  unclear = near.without(@dotted.shrunk().grown(1 + rim_width))

  // The waves take a while to measure, so plain dots are supposed steady unless a probe says not.
  var doubtful = unclear.intersection(unclear.crowded())
  for y in drifting_rows(scan, screen, near) {
    rows = Rect { ..near.window, top: y - probe_step(screen), bottom: y + probe_step(screen) + 1 }
    doubtful.add_all(rows.within(near.window))
  }

  steady = steady_cells(scan, screen, doubtful.intersection(near))
  @steady = steady.union(@dotted.without(doubtful))
  in_step = steady.intersection(unclear)
  hidden = even_cells(scan, screen, in_step)

  // What lies between plain dots is smoothed in any case, but beyond them there may be a drawing.
  beyond = in_step.intersection(in_step.crowded()).without(body.intersection(@dotted).spanned())
  hatched = hatched_cells(scan, screen, beyond, min_hatching_share)
  @detail = hidden.intersection(hidden.crowded()).without(hatched)
  if @detail.size() == 0 { return }

  // White stripes cut off the ones between them, so they count as printed.
  stripes =
    @printed.parts_where(part => { is_thin(part) and 2 * @detail.count_in(part) > size_of(part) })

  between = @detail.union(@dotted).grown(bridge).shrunk(bridge)
  @printed = @printed.union(between.intersection(stripes.grown(bridge)).without(@ceded))
}

// Whether it's at most about six cells thick.
fn is_thin(part: [Run]) -> Bool {
  bounds = bounds_of(part)
  size_of(part) <= 6 * (bounds.width() + bounds.height())
}

pub fn Scene.seen_through(self, window: Rect) -> Scene {
  Scene {
    printed: @printed.seen_through(window),
    seem_dotted: @seem_dotted.seen_through(window),
    dotted: @dotted.seen_through(window),
    ceded: @ceded.seen_through(window),
    steady: @steady.seen_through(window),
    detail: @detail.seen_through(window),
  }
}

// The dots at the tile, and all that's joined to them by more dots or by broad ink, as in a shadow.
// Blank paper stops it short of a caption, and a thin line doesn't lead it into a drawing.
//
// It comes with a rectangle around all that was considered. If that's well clear of one of the
// window's edges, nothing beyond that edge would change the body.
pub fn Scene.body_at(self, tile: Rect) -> (Mask, Rect)? {
  start = try @dotted.nearest_in(tile)
  broad = @printed.shrunk().grown()
  passable = @dotted.union(@detail).grown().intersection(@printed).union(broad)
  joined = passable.parts_where(part => is_among(start, part))

  // Islands are dots that a bleached highlight cuts off, such as the eyes in a pale face. A caption
  // on a white inset is cut off in the same way, but far fewer of its cells seem dotted.
  gaps = joined.intersection(@dotted).spanned().without(joined)
  cut_off =
    @printed.without(joined.grown()).parts_where(part => 2 * gaps.count_in(part) > size_of(part))
  islands = cut_off.parts_where(part => 5 * @seem_dotted.count_in(part) >= max(size_of(part), 10))
  (joined.union(islands), try joined.union(cut_off).bounds())
}

// Coarse dots that pass for detail have paper between them, which would hide their breadth.
pub fn Scene.with_gaps_in_detail(self, body: Mask) -> Mask {
  body.union(body.intersection(@detail).grown(bridge))
}

// Gives the cells to another screen.
pub fn Scene.cede(edit self, theirs: Mask) {
  lost = theirs.seen_through(@window())
  @ceded = @ceded.union(@printed.intersection(lost))
  @printed = @printed.without(lost)
  @seem_dotted = @seem_dotted.without(lost)
  @dotted = @dotted.without(lost)
  @detail = @detail.without(lost)
}

// The cells to smooth, given a body and those of its cells that have `dots`.
pub fn Scene.cover(self, body: Mask, dots: Mask) -> Mask {
  // Ink that has no dots beyond it may be a heading or a dark border that the photograph touches.
  var inked = body.intersection(dots.spanned()).grown_through(@printed, rim_width)

  // Detail's wider rim fills in the corners, and goes no further than the sides do.
  rim = dots.intersection(@detail).grown_through(@printed, detail_rim_width)
  sides = inked.bounds() else panic("nothing is inked")
  inked = inked.union(rim.seen_through(sides).seen_through(inked.window))
  inked = inked.union(@overhangs(inked))

  // The filter spreads those dots' ink a little way onto the paper. A fringe receives it, so that
  // the tone is kept, except where the fringe would pick up a blur of something else.
  fringe = inked.grown().without(@printed.without(inked).grown())
  inked.union(fringe)
}

fn Scene.overhangs(self, inked: Mask) -> Mask {
  touching = inked.grown()
  near = touching.grown(max_overhang - 1)
  @printed.union(@ceded).without(inked).parts_where(part => {
    touching.count_in(part) > 0 and near.count_in(part) == size_of(part)
  })
}
