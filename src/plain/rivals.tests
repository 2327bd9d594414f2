// Finds other screens in what an outline has spread over, and settles which cells are theirs.
import ./cells { cell_size, under }
import ./mask { Cell, Mask }
import ../picture { Picture, Rect }
import ../screen { Screen }
import ./survey { Reading, read_patch }
import ./waves { strengths }

// Reads the screens in the broad parts of `body` where this one's dots aren't `steady`. Returns the
// fine ones first, and then the clearest.
pub fn find_rivals(
  gray: Picture,
  screen: Screen,
  body: Mask,
  dotted: Mask,
  steady: Mask,
) -> List<Reading> {
  size = cell_size(screen)
  depth = max(Int(20).ceil_div(size), 2)
  doubtful = body.without(dotted.intersection(steady))
  var broad = copy doubtful, found = List<Reading>()
  for _ in 0..depth { broad = broad.crowded(9) }
  for (mask, most) in [
    (doubtful.crowded(9).crowded(9).intersection(dotted), 12),
    (broad.without(dotted), 3),
  ] {
    for part in mask.parts() {
      runs = runs_of(part)
      var bounds = runs[0]
      for run in runs { bounds = bounds.joined(run) }
      patch = bounds.grown(depth + 1).scaled(size).within(gray.bounds())

      count = min(part.size.ceil_div(60), most)
      for i in 0..count {
        run = runs[(2 * i + 1) * runs.size / (2 * count)]
        x = run.left + run.width() * [2, 1, 3][i % 3] / 4
        reading =
          read_patch(gray, patch, Rect { ..run, left: x, right: x + 1 }.scaled(size)) else continue
        if not screen.is_like(reading.screen) { found.push(reading) }
      }
    }
  }

  found.sorted_by(reading => (reading.is_coarse, reading.blur))
}

fn runs_of(part: [Cell]) -> List<Rect> {
  var runs = List<Rect>()
  for (x, y) in part.sorted_by(((column, row)) => (row, column)) {
    var run = Rect { left: x, top: y, right: x + 1, bottom: y + 1 }
    if runs.last() is some(last) and (last.right, last.top) == (x, y) {
      run = run.joined(last)
      _ = runs.pop()
    }

    runs.push(run)
  }

  runs
}

// Whether the rival's screen would win most of its own tile from this one.
pub fn is_beaten_at(gray: Picture, screen: Screen, rival: Reading) -> Bool {
  tile = rival.tile.within(gray.bounds()).in_cells(cell_size(screen))
  around = tile.grown(6).within(gray.bounds().in_cells(cell_size(screen)))
  lost = lost_to(gray, screen, rival.screen, around)
  2 * Mask(tile, (x, y) => lost.has(x, y)).size() > tile.width() * tile.height()
}

// The cells of `window` where the rival's waves are the stronger. Each of the finer screen's cells
// has a vote, and goes the way of most of the 7 by 7 around it.
pub fn lost_to(gray: Picture, screen: Screen, rival: Screen, window: Rect) -> Mask {
  is_finer = screen.spacing() < rival.spacing()
  (fine, coarse) = if is_finer { (screen, rival) } else { (rival, screen) }
  (size, fine_size, coarse_size) = (cell_size(screen), cell_size(fine), cell_size(coarse))
  grid = window.scaled(size).in_cells(fine_size)
  coarse_grid = grid.scaled(fine_size).in_cells(coarse_size)
  (fines, coarses) = (strengths(gray, fine, grid), strengths(gray, coarse, coarse_grid))

  // It's 1 for the rival, and -1 for this screen.
  var votes = List<Int>()
  Mask(grid, (_, _) => true).each_cell((x, y) => {
    a = fines[grid.index(x, y)]
    b = coarses[
      coarse_grid.index(under(x, fine_size, coarse_size), under(y, fine_size, coarse_size))
    ]
    for_fine = if max(a, b) < 51 { 0 } else { (a - b).sign() }
    votes.push(if is_finer { -for_fine } else { for_fine })
  })

  majority = Mask(grid, (x, y) => {
    near = Rect { left: x - 3, top: y - 3, right: x + 4, bottom: y + 4 }.within(grid)
    var lead = 0, for_rival = 0
    for row in near.top..near.bottom {
      for vote in votes[grid.index(near.left, row)..][..near.width()] {
        (lead, for_rival) = (lead + vote, for_rival + max(vote, 0))
      }
    }

    lead > 0 and for_rival >= 6
  })

  won = majority.parts_where(part => part.size >= 64)
  Mask(window, (x, y) => won.has(under(x, size, fine_size), under(y, size, fine_size)))
}
