// The whole job for one page: find the photographs, and write the page with them smoothed.
import cores
import io
import ./photograph { Photograph, Region, is_rendered_alike, render }
import ./picture { Rect }
import ./scan { Scan }
import ./search { Search }
import ./survey { Reading, Tile, read_tiles, skim }

// The new page is made a few rows at a time. Their number divides the survey's bands.
fn bands_of(scan: Scan, area: Rect) -> List<Rect> {
  area.bands(if scan.bounds.width() * scan.channels <= 8192 { 64 } else { 32 })
}

// Passes `add` the new page's samples in order, once the whole page has been surveyed. Returns the
// regions that were treated, from the top of the page down.
pub fn descreen_in_order(scan: Scan, add: fn([u8]) fails io.Error) -> List<Region> {
  var search = Search()
  _ = search.add(scan, survey.survey(scan))
  photographs = search.photographs(scan, search.regions(scan.bounds))
  for batch in bands_of(scan, scan.bounds).chunks(8) {
    pieces = cores.map(batch, band => render(scan, photographs, band))
    for at, band in batch { add(pieces[at].rows(band.top, band.bottom)) }
  }

  photographs.map(photograph => photograph.region)
}

// Gives the same page and regions, but starts writing as soon as it can guess what the page will
// be. Most tiles have no dots, so they're surveyed while the disk works. If they do hold a
// surprise, the rows that it affects are written again.
//
// `write` gets the number of a row, and the samples of some rows from there on.
pub fn descreen(scan: Scan, write: concurrent fn(Int, [u8]) fails io.Error) -> List<Region> {
  // A band that has no dots is most likely to stay as it is.
  skims = cores.map(scan.bounds.bands(survey.band_height), band => {
    found = skim(scan, band)
    if found.readings.is_empty() {
      for rows in bands_of(scan, band) { write_band(scan, [], rows, write) }
    }

    found
  })

  var search = Search()
  _ = search.add(scan, skims.flat_map(found => found.readings))

  // One more reading from inside a photograph would change its filter a little, and so all its
  // rows.
  var inside = List<Job>(), outside = List<Job>()
  for found in skims {
    var curious = List<Tile>(), others = List<Tile>()
    for tile in found.unread {
      if search.is_curious_about(tile, scan.bounds) {
        curious.push(tile)
      } else {
        others.push(tile)
      }
    }

    if not curious.is_empty() { inside.push(:read(curious)) }
    if not others.is_empty() { outside.push(:read(others)) }
  }

  _ = search.add(scan, run(scan, [], inside, write))
  guessed_regions = search.regions(scan.bounds)
  guess = search.photographs(scan, guessed_regions)
  unwritten = writes(scan, band => {
    not (skims[band.top / survey.band_height].readings.is_empty()
      and is_rendered_alike([], guess, band))
  })

  late = run(scan, guess, interleaved(unwritten, outside), write)
  if late.is_empty() { return guess.map(photograph => photograph.region) }

  is_outlined_again = search.add(scan, late)
  regions = search.regions(scan.bounds)
  if not is_outlined_again and regions == guessed_regions {
    return guess.map(photograph => photograph.region)
  }

  photographs = search.photographs(scan, regions)
  _ = run(
    scan,
    photographs,
    writes(scan, band => not is_rendered_alike(guess, photographs, band)),
    write,
  )
  photographs.map(photograph => photograph.region)
}

type Job = read(List<Tile>) | write(Rect)

fn writes(scan: Scan, is_due: fn(Rect) -> Bool) -> List<Job> {
  bands_of(scan, scan.bounds).filter(is_due).map(band => Job.write(band))
}

// Only one core can write at a time, so the others are given tiles to read meanwhile. Half of
// those are kept for last, while the disk catches up.
fn interleaved(take writing: List<Job>, take reading: List<Job>) -> List<Job> {
  var jobs = List<(Int, Job)>()
  (write_count, read_count) = (writing.size, reading.size)
  for at, job in take writing { jobs.push((at * read_count, job)) }
  for at, job in take reading { jobs.push((2 * at * write_count, job)) }
  jobs.sort_by(((turn, _)) => turn)
  jobs.map(((_, job)) => job)
}

// Returns whatever the jobs read.
fn run(
  scan: Scan,
  photographs: [Photograph],
  jobs: [Job],
  write: concurrent fn(Int, [u8]) fails io.Error,
) -> List<Reading> {
  cores
    .map(jobs, job => {
      match job {
        :read(tiles) => read_tiles(scan, tiles)
        :write(band) => {
          write_band(scan, photographs, band, write)
          List<Reading>()
        }
      }
    })
    .flatten()
}

fn write_band(
  scan: Scan,
  photographs: [Photograph],
  band: Rect,
  write: fn(Int, [u8]) fails io.Error,
) {
  write(band.top, render(scan, photographs, band).rows(band.top, band.bottom))
}
