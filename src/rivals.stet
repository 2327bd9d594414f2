// Finds other screens in what an outline has spread over, and settles which cells are theirs.
//
// One cell can't tell screens apart that differ by a tenth, and any screen's dots are ink that an
// outline may pass through.
import cores
import ./cells { under }
import ./mask { Mask, Run, size_of }
import ./phases { full_strength, strengths }
import ./picture { Rect }
import ./scan { Scan }
import ./screen { Screen }
import ./survey { Reading, read_patch }

// It takes about this many pixels on each side of a point to measure a screen there.
const min_room = 20

// Reads the screens in the broad parts of `body` where this one's dots aren't `steady`. Some of
// those are `dotted` all the same, and are likeliest to have another. Returns the clearest first.
pub fn find_rivals(
  scan: Scan,
  screen: Screen,
  body: Mask,
  dotted: Mask,
  steady: Mask,
) -> List<Reading> {
  size = cells.cell_size(screen)
  depth = max(min_room.ceil_div(size), 2)
  doubtful = body.without(dotted.intersection(steady))
  var broad = copy doubtful
  for _ in 0..depth { broad = broad.shrunk() }

  var spots = List<(Rect, Rect)>()
  for (mask, per_part) in [
    (doubtful.shrunk().shrunk().intersection(dotted), 12),
    (broad.without(dotted), 3),
  ] {
    mask.each_part(part => {
      patch = bounds_of(part).grown(depth + 1).scaled(size).within(scan.bounds)
      for cell in spread_over(part, per_part) { spots.push((cell.scaled(size), patch)) }
    })
  }

  readings = cores.map(spots, ((spot, patch)) => read_patch(scan, patch, spot))
  readings
    .filter_map(reading => reading)
    .filter(reading => not screen.is_like(reading.screen))
    .sorted_by(reading => reading.rank())
}

fn bounds_of(part: [Run]) -> Rect {
  var bounds = part[0].cells()
  for run in part { bounds = bounds.joined(run.cells()) }
  bounds
}

// A few cells from all over the part, and just the middle of a small one.
fn spread_over(part: [Run], most: Int) -> List<Rect> {
  count = min(size_of(part).ceil_div(60), most)
  List.filled_by(count, i => {
    run = part[(2 * i + 1) * part.size / (2 * count)]
    x = run.left + (run.right - run.left) * [2, 1, 3][i % 3] / 4
    Run { ..run, left: x, right: x + 1 }.cells()
  })
}

// Whether the rival's screen would win its own tile from this one.
pub fn is_beaten_at(scan: Scan, screen: Screen, rival: Reading) -> Bool {
  size = cells.cell_size(screen)
  tile = rival.tile.within(scan.bounds).in_cells(size)
  around = tile.grown(2 * vote_reach).within(scan.bounds.in_cells(size))
  2 * lost_to(scan, screen, rival.screen, around).seen_through(tile).size()
    > tile.width() * tile.height()
}

// A cell goes the way of most of those that are this near, which straightens the join.
const vote_reach = 3

// Type and grain seldom reach this strength, and never over this many cells together.
const min_strength = full_strength * 2 / 5
const min_votes = 6
const min_cells = 64

// The cells of `window` where the rival's waves are the stronger. Votes are taken in the cells of
// the finer screen, so that both screens get the same answer.
pub fn lost_to(scan: Scan, screen: Screen, rival: Screen, window: Rect) -> Mask {
  is_finer = screen.spacing() < rival.spacing()
  (fine, coarse) = if is_finer { (screen, rival) } else { (rival, screen) }
  (size, fine_size, coarse_size) =
    (cells.cell_size(screen), cells.cell_size(fine), cells.cell_size(coarse))
  fine_window = window.scaled(size).in_cells(fine_size)
  coarse_window = fine_window.scaled(fine_size).in_cells(coarse_size)
  (fines, coarses) = (strengths(scan, fine, fine_window), strengths(scan, coarse, coarse_window))

  var ours = Mask.empty(fine_window), theirs = Mask.empty(fine_window)
  for y in fine_window.top..fine_window.bottom {
    votes = List.filled_by(fine_window.width(), at => {
      x = fine_window.left + at
      (column, row) = (under(x, fine_size, coarse_size), under(y, fine_size, coarse_size))
      for_fine = vote(fines[fine_window.index(x, y)], coarses[coarse_window.index(column, row)])
      if is_finer { for_fine } else { -for_fine }
    })

    ours.set_row(y, x => votes[x - fine_window.left] > 0)
    theirs.set_row(y, x => votes[x - fine_window.left] < 0)
  }

  (for_us, for_them) = (ours.counts_near(vote_reach), theirs.counts_near(vote_reach))
  for y in fine_window.top..fine_window.bottom {
    theirs.set_row(y, x => {
      at = fine_window.index(x, y)
      for_them[at] > for_us[at] and for_them[at] >= min_votes
    })
  }

  won = theirs.parts_where(part => size_of(part) >= min_cells)
  var lost = Mask.empty(window)
  for y in window.top..window.bottom {
    lost.set_row(y, x => won.has(under(x, size, fine_size), under(y, size, fine_size)))
  }

  lost
}

// It's 1 for the finer screen, -1 for the coarser and 0 for neither.
fn vote(fine: Int, coarse: Int) -> Int {
  if max(fine, coarse) < min_strength { 0 } else { (fine - coarse).sign() }
}
