// Guesses at a page's photographs from a skim of it, and revises that once every tile has been
// read.
import cores
import ./photograph { Photograph, Region }
import ./reading { Reading, Tile }
import ./scan { Scan }
import ./search { Search }
import ./sheet { Sheet }
import ./survey { Skim, read_tiles }

pub type Guess {
  pub readonly photographs: List<Photograph>,
  pub readonly unread: List<List<Tile>>,  // the tiles that are left, by bands
  search: Search,
  regions: List<Region>,  // in the search's order
}

// One more reading from inside a photograph would change its filter a little, and so all its rows.
// So the tiles there that skimming left are read now.
pub fn Guess.new(scan: Scan, skims: [Skim]) -> Guess {
  claim Sheet.write never called

  var search = Search()
  _ = search.add(scan, skims.flat_map(found => found.readings))

  var inside = List<List<Tile>>(), outside = List<List<Tile>>()
  for found in skims {
    var curious = List<Tile>(), others = List<Tile>()
    for tile in found.unread {
      if search.is_curious_about(tile, scan.bounds) {
        curious.push(tile)
      } else {
        others.push(tile)
      }
    }

    if not curious.is_empty() { inside.push(curious) }
    if not others.is_empty() { outside.push(others) }
  }

  _ = search.add(scan, cores.map(inside, tiles => read_tiles(scan, tiles)).flatten())
  regions = search.regions(scan)
  Guess { photographs: search.photographs(scan, regions), unread: outside, search, regions }
}

// Returns the photographs with the `late` readings, or none if the guess was right.
pub fn Guess.revised(edit self, scan: Scan, late: [Reading]) -> List<Photograph>? {
  claim Sheet.write never called

  if late.is_empty() { return none }

  is_outlined_again = @search.add(scan, late)
  regions = @search.regions(scan)
  if not is_outlined_again and regions == @regions { return none }
  @search.photographs(scan, regions)
}
