// Finds other screens in what an outline has spread over, and settles which cells are theirs.
//
// One cell can't tell screens apart that differ by a tenth, and any screen's dots are ink that an
// outline may pass through.
import cores
import ./cells { under }
import ./dots { has_dot_shape }
import ./drift { without_drift }
import ./mask { Mask, Run, bounds_of, size_of }
import ./phases { cells_with_waves, full_strength, strengths }
import ./picture { Rect }
import ./reading { Reading }
import ./scan { Scan }
import ./screen { Screen }
import ./survey { read_patch }

// It takes about this many pixels on each side of a point to measure a screen there.
const min_room = 20

// Any screen is unsteady for this many cells at its own edge, so rivals are looked for further in.
const min_depth = 2

// Reads the screens in the broad parts of `body` where its `own` dots aren't `steady`. Some of
// those are `dotted` all the same, and are likeliest to have another. Returns the clearest first.
pub fn find_rivals(
  scan: Scan,
  own: Reading,
  body: Mask,
  dotted: Mask,
  steady: Mask,
) -> List<Reading> {
  size = cells.cell_size(own.screen)
  depth = max(min_room.ceil_div(size), min_depth)
  doubtful = body.without(dotted.intersection(steady))
  broad = doubtful.shrunk(depth)

  var spots = List<(Rect, Rect)>()
  for (mask, per_part) in [
    (doubtful.shrunk(min_depth).intersection(dotted), 12),
    (broad.without(dotted), 3),
  ] {
    mask.each_part(part => {
      patch = bounds_of(part).grown(depth + 1).scaled(size).within(scan.bounds)
      for cell in spread_over(part, per_part) { spots.push((cell.scaled(size), patch)) }
    })
  }

  // With so many tries, one small tile of a mesh may pass for dots where the survey's all failed.
  readings = cores.map(spots, ((spot, patch)) => read_patch(scan, patch, spot))
  readings
    .filter_map(reading => reading)
    .filter(reading => not is_same_screen(scan, own, reading))
    .filter(reading => has_dot_shape(scan, reading))
    .sorted_by(reading => reading.rank())
}

// Lettering or an edge can skew a tile's reading by more than two screens need differ. The drift of
// its waves over the dots around it says what the screen really is.
fn is_same_screen(scan: Scan, a: Reading, b: Reading) -> Bool {
  a.screen.is_like(b.screen)
    or remeasured(scan, a).distance_from(remeasured(scan, b)) < max_remeasured_distance
}

// Near a join, each of two screens is drawn toward the other, so this is stricter than `is_like`.
const max_remeasured_distance = 0.03

// A tile is measured again with this many more cells on each side.
const drift_margin = 4

fn remeasured(scan: Scan, reading: Reading) -> Screen {
  size = cells.cell_size(reading.screen)
  around = reading.tile.in_cells(size).grown(drift_margin).within(scan.bounds.in_cells(size))
  without_drift(scan, reading.screen, Mask.full(around))
}

// A few cells from all over the part, and just the middle of a small one.
fn spread_over(part: [Run], most: Int) -> List<Rect> {
  count = min(size_of(part).ceil_div(60), most)
  List.filled_by(count, i => {
    run = part[(2 * i + 1) * part.size / (2 * count)]
    x = run.left + (run.right - run.left) * [2, 1, 3][i % 3] / 4
    Run { ..run, left: x, right: x + 1 }.cells()
  })
}

// `all` has a reading of each screen that an outline has to share cells with. `leads` are the new
// readings of those screens, which may start outlines of their own.
pub data Rivals { all: List<Reading>, leads: List<Reading> }

// Adds to the `known` rivals. A screen that was only now `found` has to win its own tile.
pub fn Rivals.new(scan: Scan, own: Reading, take known: List<Reading>, found: [Reading]) -> Rivals {
  var leads = List<Reading>()
  for rival in found {
    if not known.any(each => each.screen.is_like(rival.screen)) {
      if not is_beaten_at(scan, own, rival) { continue }
      known.push(rival)
    }

    leads.push(rival)
  }

  Rivals { all: known, leads }
}

// Whether the rival's screen would win its own tile from this one.
fn is_beaten_at(scan: Scan, own: Reading, rival: Reading) -> Bool {
  size = cells.cell_size(own.screen)
  tile = rival.tile.within(scan.bounds).in_cells(size)
  around = tile.grown(2 * vote_reach).within(scan.bounds.in_cells(size))
  2 * lost_to(scan, own, rival, around).seen_through(tile).size() > tile.width() * tile.height()
}

// The cells of `window` that are the rival's. They're settled in the cells of the finer screen, so
// that both screens get the same answer.
pub fn lost_to(scan: Scan, own: Reading, rival: Reading, window: Rect) -> Mask {
  is_finer = own.screen.spacing() < rival.screen.spacing()
  (fine, coarse) = if is_finer { (own, rival) } else { (rival, own) }
  (size, fine_size) = (cells.cell_size(own.screen), cells.cell_size(fine.screen))
  grid = window.scaled(size).in_cells(fine_size)
  (for_fine, for_coarse) = shared_out(scan, fine.screen, coarse.screen, grid)
  details = details_in(scan, fine, coarse.screen, for_coarse)
  won = if is_finer { for_coarse.without(details) } else { for_fine.union(details) }

  var lost = Mask.empty(window)
  for y in window.top..window.bottom {
    lost.set_row(y, x => won.has(under(x, size, fine_size), under(y, size, fine_size)))
  }

  lost
}

// A cell goes the way of most of those that are this near, which straightens the join.
const vote_reach = 3

// Type and grain seldom reach this strength, and never over this many cells together.
const min_strength = full_strength * 2 / 5
const min_votes = 6
const min_cells = 64

// The cells where the fine screen's waves are the stronger, and those where the coarse one's are.
fn shared_out(scan: Scan, fine: Screen, coarse: Screen, grid: Rect) -> (Mask, Mask) {
  (size, coarse_size) = (cells.cell_size(fine), cells.cell_size(coarse))
  coarse_grid = grid.scaled(size).in_cells(coarse_size)
  (fines, coarses) = (strengths(scan, fine, grid), strengths(scan, coarse, coarse_grid))

  var for_fine = Mask.empty(grid), for_coarse = Mask.empty(grid)
  for y in grid.top..grid.bottom {
    row = under(y, size, coarse_size)
    pairs = List.filled_by(grid.width(), at => {
      x = grid.left + at
      (fines[grid.index(x, y)], coarses[coarse_grid.index(under(x, size, coarse_size), row)])
    })

    for_fine.set_row(y, x => beats(pairs[x - grid.left].0, pairs[x - grid.left].1))
    for_coarse.set_row(y, x => beats(pairs[x - grid.left].1, pairs[x - grid.left].0))
  }

  (a, b) = (for_fine.counts_near(vote_reach), for_coarse.counts_near(vote_reach))
  (majority(grid, a, b), majority(grid, b, a))
}

fn beats(strength: Int, other: Int) -> Bool { strength > other and strength >= min_strength }

fn majority(grid: Rect, votes: [u8], against: [u8]) -> Mask {
  var won = Mask.empty(grid)
  for y in grid.top..grid.bottom {
    won.set_row(y, x => {
      at = grid.index(x, y)
      votes[at] > against[at] and votes[at] >= min_votes
    })
  }

  won.parts_where(part => size_of(part) >= min_cells)
}

// Whether the coarse pattern could be a part of a picture that's printed in the fine one's dots.
pub fn could_print(fine: Screen, coarse: Screen) -> Bool {
  coarse.spacing() >= 1.45 * fine.spacing()
}

// The parts of a coarse pattern, such as a wall of windows, that have the fine dots all through.
fn details_in(scan: Scan, fine: Reading, coarse: Screen, pattern: Mask) -> Mask {
  if not could_print(fine.screen, coarse) or pattern.size() == 0 {
    return Mask.empty(pattern.window)
  }

  // A wave's mismatch at half a step is eight times the square of its height.
  height = (fine.sighting.evidence.least_halfway() / 8.0).sqrt()
  least = height * (min_share + overtones(fine.screen, coarse))
  dotted = cells_with_waves(scan, fine.screen, pattern.window, least)
  pattern.parts_where(part => 6 * dotted.count_in(part) > 5 * size_of(part))
}

// Even in a detail's highlights and shadows, the waves have this share of their usual height.
const min_share = 0.1

// Coarse dots make finer waves as well, which fit any screen whose dots they all lie on. This is
// about how high those are, as a share of a middle tone's own.
fn overtones(fine: Screen, coarse: Screen) -> F64 {
  fit = max(1.0 - (misstep(fine, coarse) / max_misstep).powi(2), 0.0)
  0.6 * fit * (fine.spacing() / coarse.spacing()).pow(1.5)
}

// Whether each repeat of the coarse pattern is a whole number of the fine one's dots.
pub fn is_in_step(fine: Screen, coarse: Screen) -> Bool {
  coarse.spacing() > 1.3 * fine.spacing() and misstep(fine, coarse) < max_misstep
}

const max_misstep = 0.07

// How far the coarse pattern's steps end from the fine one's dots, as a share of its spacing.
fn misstep(fine: Screen, coarse: Screen) -> F64 {
  max(
    (coarse.u - fine.nearest_dot(coarse.u)).length(),
    (coarse.v - fine.nearest_dot(coarse.v)).length(),
  ) / coarse.spacing()
}
