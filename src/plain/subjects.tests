// Tells a subject that's printed in an even background's own dots from solid lettering on a tint.
import math { tau }
import vectors { vec2 }
import ./cells
import ./hatching { hatched_cells }
import ./mask { Mask }
import ../picture { Picture, Rect }
import ../screen { Screen }
import ./waves { between, crests, measure }

// What's become of a cell's hole, or of its dot if it's lighter than the tint.
data Vote { departure: F64, is_open: Bool }

pub fn subjects_among(gray: Picture, screen: Screen, marks: Mask, tint: F64) -> Mask {
  window = marks.window
  if marks.size() == 0 { return copy marks }

  votes = votes_in(gray, screen, window, tint)
  var subjects = Mask(window, (_, _) => false)
  var all_open = copy subjects, all_covered = copy subjects
  for way in [-1.0, 1.0] {
    voters =
      Mask(window, (x, y) => marks.has(x, y) and way * votes[window.index(x, y)].departure >= 40.0)
    open = Mask(window, (x, y) => voters.has(x, y) and votes[window.index(x, y)].is_open)
    covered = voters.without(open)
    (together, spread) = (open.crowded(4), open.grown().crowded(9).crowded(9))
    subjects = subjects.union(marks.parts_where(part => {
      if open.count_in(part) < 3 * covered.count_in(part) { return false }
      together.count_in(part) > 0 or (open.count_in(part) >= 24 and spread.count_in(part) > 0)
    }))

    (all_open, all_covered) = (all_open.union(open), all_covered.union(covered))
  }

  cores = all_open.crowded(9).without(all_covered.grown().grown().grown())
  subjects = subjects.union(cores.grown().grown().grown().grown())
  subjects.without(hatched_cells(gray, screen, subjects.intersection(marks), 0.1))
}

fn votes_in(gray: Picture, screen: Screen, window: Rect, tint: F64) -> List<Vote> {
  size = cells.cell_size(screen)
  known = window.grown(2).within(gray.bounds().in_cells(size))
  tones = measure(gray, screen, known).map(cell => F64(cell.tone))
  var votes = List<Vote>()
  for at, angles in crests(gray, screen, window) {
    (x, y) = (window.left + at % window.width(), window.top + at / window.width())
    turn = if tones[known.index(x, y)] < tint { 0.0 } else { 0.5 }
    origin = screen.u.scale(angles.0 / tau + turn) + screen.v.scale(angles.1 / tau + turn)
    center = vec2(F64(x * size + size / 2) - 0.5, F64(y * size + size / 2) - 0.5)
    point = origin + screen.nearest_dot(center - origin)
    middle = between(point, gray.bounds(), (i, j) => F64(gray.row(j)[i]))
    in_cells = vec2(F64(x), F64(y)) + (point - center).scale(1.0 / F64(size))
    around = between(in_cells, known, (i, j) => tones[known.index(i, j)])

    is_open = if around < tint { middle - around >= 3.0 } else { around - middle >= 3.0 }
    is_tint = (tones[known.index(x, y)] - tint).abs() < 20.0
    votes.push(Vote { departure: if is_tint { 0.0 } else { around - tint }, is_open })
  }

  votes
}
