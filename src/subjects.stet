// Tells a subject that's printed in an even background's own dots from solid lettering on a tint.
//
// A subject is darker because its dots are larger, so the holes between them stay open. Solid ink
// covers its share of the holes. For a subject or lettering that's lighter, dots and holes swap.
import ./hatching { hatched_cells }
import ./mask { Mask, Run }
import ./scan { Scan }
import ./screen { Screen }
import ./sites { Site, measure_sites }

// A cell that's within this many levels of a tint's tone is a part of it.
const same_tone = 20.0

// Only spots where the tone is this many levels from the tint's have a say.
const min_departure = 40.0

// An open hole is at least this many levels lighter than what's around it.
const min_contrast = 3.0

// A small patch of hatching has much plain tint around it, and a subject seldom looks like lines.
const min_hatching_share = 0.1

// A subject's core has no covered hole within `core_clearance` cells, and the subject is taken to
// reach `core_reach` cells beyond it.
const core_clearance = 3
const core_reach = 4

// The cells of subjects, in and around the `marks`. `tint` is the gray of the background.
pub fn subjects_among(scan: Scan, screen: Screen, marks: Mask, tint: F64) -> Mask {
  var open = Mask.empty(marks.window), covered = Mask.empty(marks.window)
  var darker = Mask.empty(marks.window)
  spots = measure_sites(scan, screen, marks, margin: 1, site => spot_at(site, tint))
  for Spot { cell, middle, around } in spots {
    if (around - tint).abs() < min_departure { continue }
    if around < tint { darker.add(cell) }
    contrast = if around < tint { middle - around } else { around - middle }
    if contrast >= min_contrast { open.add(cell) } else { covered.add(cell) }
  }

  // Either side will do, since a subject's highlights may be bare paper, or its shadows solid ink.
  subjects = parts_voted_for(marks, open.intersection(darker), covered.intersection(darker))
    .union(parts_voted_for(marks, open.without(darker), covered.without(darker)))

  // A subject may be joined to lettering that outvotes it.
  cores = open.shrunk().without(covered.grown(core_clearance))
  all = subjects.union(cores.grown(core_reach))

  // Hatching that's in step with the dots can miss every hole.
  all.without(hatched_cells(scan, screen, all.intersection(marks), min_hatching_share))
}

// The scan's tone at the middle of a hole or a dot in a cell, and its average `around` that point.
data Spot { cell: Run, middle: F64, around: F64 }

// Looks at the hole if the cell is clearly darker than `tint`, and at the dot if it's clearly
// lighter.
fn spot_at(site: Site, tint: F64) -> Spot? {
  if (site.average() - tint).abs() < same_tone { return none }

  ((x, y), point) = (site.cell, if site.average() < tint { site.hole() } else { site.dot() })
  Spot {
    cell: Run { y, left: x, right: x + 1 },
    middle: site.tone_at(point),
    around: site.average_at(point),
  }
}

// A small letter or a thin rule can miss the holes by chance. So it takes four open ones together,
// or many that are spread over an area.
fn parts_voted_for(marks: Mask, open: Mask, covered: Mask) -> Mask {
  (together, spread) = (open.crowded(), open.grown().shrunk(2))
  marks.parts_where(part => {
    count = open.count_in(part)
    count >= 3 * covered.count_in(part)
      and (together.count_in(part) > 0 or (count >= 24 and spread.count_in(part) > 0))
  })
}
