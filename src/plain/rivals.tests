// Finds other screens in what an outline has spread over, and settles which cells are theirs.
import ./cells { cell_size, under }
import ./mask { Cell, Mask }
import ../picture { Picture, Rect }
import ../screen { Screen }
import ./survey { Reading, read_patch }
import ./typeset { has_dot_shape }
import ./waves { cells_with_waves, strengths, without_drift }

// Reads the screens in the broad parts of `body` where this one's dots aren't `steady`. Returns the
// fine ones first, and then the clearest.
pub fn find_rivals(
  gray: Picture,
  own: Reading,
  body: Mask,
  dotted: Mask,
  steady: Mask,
) -> List<Reading> {
  size = cell_size(own.screen)
  depth = max(Int(20).ceil_div(size), 2)
  doubtful = body.without(dotted.intersection(steady))
  var broad = copy doubtful, found = List<Reading>()
  for _ in 0..depth { broad = broad.crowded(9) }
  for (mask, most) in [
    (doubtful.crowded(9).crowded(9).intersection(dotted), 12),
    (broad.without(dotted), 3),
  ] {
    for part in mask.parts() {
      runs = runs_of(part)
      var bounds = runs[0]
      for run in runs { bounds = bounds.joined(run) }
      patch = bounds.grown(depth + 1).scaled(size).within(gray.bounds())

      count = min(part.size.ceil_div(60), most)
      for i in 0..count {
        run = runs[(2 * i + 1) * runs.size / (2 * count)]
        x = run.left + run.width() * [2, 1, 3][i % 3] / 4
        reading =
          read_patch(gray, patch, Rect { ..run, left: x, right: x + 1 }.scaled(size)) else continue
        if own.screen.is_like(reading.screen) { continue }
        if remeasured(gray, own).distance_from(remeasured(gray, reading)) < 0.03 { continue }
        if not has_dot_shape(gray, reading.screen, reading.tile) { continue }
        found.push(reading)
      }
    }
  }

  found.sorted_by(reading => (reading.is_coarse, reading.blur))
}

// The screen whose waves don't drift over the tile and four cells on each side of it.
fn remeasured(gray: Picture, reading: Reading) -> Screen {
  size = cell_size(reading.screen)
  around = reading.tile.in_cells(size).grown(4).within(gray.bounds().in_cells(size))
  without_drift(gray, reading.screen, Mask(around, (_, _) => true))
}

fn runs_of(part: [Cell]) -> List<Rect> {
  var runs = List<Rect>()
  for (x, y) in part.sorted_by(((column, row)) => (row, column)) {
    var run = Rect { left: x, top: y, right: x + 1, bottom: y + 1 }
    if runs.last() is some(last) and (last.right, last.top) == (x, y) {
      run = run.joined(last)
      _ = runs.pop()
    }

    runs.push(run)
  }

  runs
}

// Whether the rival's screen would win most of its own tile from this one.
pub fn is_beaten_at(gray: Picture, own: Reading, rival: Reading) -> Bool {
  tile = rival.tile.within(gray.bounds()).in_cells(cell_size(own.screen))
  around = tile.grown(6).within(gray.bounds().in_cells(cell_size(own.screen)))
  lost = lost_to(gray, own, rival, around)
  2 * Mask(tile, (x, y) => lost.has(x, y)).size() > tile.width() * tile.height()
}

// The cells of `window` that are the rival's. Each of the finer screen's cells votes for the
// stronger waves.
pub fn lost_to(gray: Picture, own: Reading, rival: Reading, window: Rect) -> Mask {
  is_finer = own.screen.spacing() < rival.screen.spacing()
  finer = if is_finer { own } else { rival }
  (fine, coarse) = (finer.screen, if is_finer { rival.screen } else { own.screen })
  (size, fine_size, coarse_size) = (cell_size(own.screen), cell_size(fine), cell_size(coarse))
  grid = window.scaled(size).in_cells(fine_size)
  coarse_grid = grid.scaled(fine_size).in_cells(coarse_size)
  (fines, coarses) = (strengths(gray, fine, grid), strengths(gray, coarse, coarse_grid))

  // It's 1 for the fine screen, and -1 for the coarse one.
  var votes = List<Int>()
  Mask(grid, (_, _) => true).each_cell((x, y) => {
    (column, row) = (under(x, fine_size, coarse_size), under(y, fine_size, coarse_size))
    (a, b) = (fines[grid.index(x, y)], coarses[coarse_grid.index(column, row)])
    votes.push(if max(a, b) < 51 { 0 } else { (a - b).sign() })
  })

  // A coarse pattern that has the fine dots all through is a part of their picture.
  pattern = won_by(-1, votes, grid)
  var details = Mask(grid, (_, _) => false)
  if could_print(fine, coarse) {
    dotted = cells_with_waves(gray, fine, grid, finer.height * (0.1 + overtones(fine, coarse)))
    details = pattern.parts_where(part => 6 * dotted.count_in(part) > 5 * part.size)
  }

  won = if is_finer { pattern.without(details) } else { won_by(1, votes, grid).union(details) }
  Mask(window, (x, y) => won.has(under(x, size, fine_size), under(y, size, fine_size)))
}

// A cell goes the way of most of the 7 by 7 around it.
fn won_by(side: Int, votes: [Int], grid: Rect) -> Mask {
  majority = Mask(grid, (x, y) => {
    near = Rect { left: x - 3, top: y - 3, right: x + 4, bottom: y + 4 }.within(grid)
    var lead = 0, in_favor = 0
    for row in near.top..near.bottom {
      for vote in votes[grid.index(near.left, row)..][..near.width()] {
        (lead, in_favor) = (lead + side * vote, in_favor + Int(vote == side))
      }
    }

    lead > 0 and in_favor >= 6
  })

  majority.parts_where(part => part.size >= 64)
}

pub fn could_print(fine: Screen, coarse: Screen) -> Bool {
  coarse.spacing() >= 1.45 * fine.spacing()
}

pub fn is_in_step(fine: Screen, coarse: Screen) -> Bool {
  offsets = [coarse.u, coarse.v].map(step => (step - fine.nearest_dot(step)).length())
  coarse.spacing() > 1.3 * fine.spacing() and offsets.all(each => each / coarse.spacing() < 0.07)
}

// The finer waves that coarse dots make, as a share of a middle tone's own.
fn overtones(fine: Screen, coarse: Screen) -> F64 {
  offsets = [coarse.u, coarse.v].map(step => (step - fine.nearest_dot(step)).length())
  drift = max(offsets[0], offsets[1]) / coarse.spacing()
  if drift >= 0.07 { return 0.0 }
  0.6 * (1.0 - (drift / 0.07).powi(2)) * (fine.spacing() / coarse.spacing()).pow(1.5)
}
