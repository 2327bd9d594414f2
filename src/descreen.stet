// Finds a page's photographs, and meanwhile writes its rows in any order, with them smoothed.
import cores
import ./bands { band_around, band_height, bands_of, is_band, is_copied_outside, render_band }
import ./guess { Guess }
import ./photograph { Photograph, Region, are_same_in, is_rendered_alike, regions_of }
import ./picture { Rect }
import ./reading { Reading, Tile }
import ./scan { Scan }
import ./sheet { Origin, Sheet }
import ./survey { Skim, read_tiles, skim }

// Gives the page and the regions that `descreen_in_order` does, but starts writing as soon as it
// can guess what the page will be. Most tiles have no dots, so they're surveyed while the disk
// works. If they do hold a surprise, the rows that it affects are written again.
//
// A write has the number of its round, and each round ends before the next begins. Round 0 writes
// the bands that have no dots, round 1 the rest of the guess, and round 2 any corrections.
pub fn descreen(scan: Scan, sheet: Sheet) -> List<Region> {
  proved require sheet.stride == scan.stride()

  // Every row of the page is written, and nothing else.
  claim if succeeds {
    every y in 0..scan.bounds.bottom {
      any Sheet.write(_, band, _, _) returned _ { band.top <= y < band.bottom }
    }
  }

  claim if succeeds {
    every Sheet.write(_, band, _, _) returned _ { is_band(scan, band, band_height(scan)) }
  }

  // The regions that are listed are those of the photographs that were last written.
  claim if succeeds { last_writes_show(result) }

  // Outside those regions, what was last written is the scan.
  claim every file: List<u8> {
    if succeeds and scan.is_read_from(file) {
      every Sheet.write(_, band, rows, origin) returned _ {
        is_copied_outside(result, scan, file, band, rows) or is_written_again(band, origin.round)
      }
    }
  }

  claim before run(_, _, _, _, round) { skim_and_write returned _ and round == run.calls.size + 1 }

  var (guess, late) = write_guess(scan, sheet)
  better = guess.revised(scan, late) else return guess.photographs.map(each => each.region)
  are_written = List.filled(scan.bounds.bottom.ceil_div(survey.band_height), true)
  _ = write_changes(scan, sheet, guess.photographs, better, are_written, [], round: 2)
  prove last_writes_show(regions_of(better))
  better.map(each => each.region)
}

// Writes the whole page as the guess has it. Returns that, and the readings that it didn't go by.
fn write_guess(scan: Scan, sheet: Sheet) -> (Guess, List<Reading>) {
  proved require sheet.stride == scan.stride()
  claim if succeeds {
    every y in 0..scan.bounds.bottom {
      any Sheet.write(_, band, _, _) returned _ { band.top <= y < band.bottom }
    }
  }

  claim if succeeds {
    every Sheet.write(_, band, _, origin) returned _ {
      is_band(scan, band, band_height(scan)) and origin.round <= 1
    }
  }

  claim if succeeds { last_writes_show(regions_of(result.0.photographs)) }
  claim every file: List<u8> {
    if succeeds and scan.is_read_from(file) { writes_keep_the_scan(scan, file) }
  }

  skims = skim_and_write(scan, sheet)
  guess = Guess(scan, skims)
  are_written = skims.map(found => found.readings.is_empty())
  late = write_changes(scan, sheet, [], guess.photographs, are_written, guess.unread, round: 1)

  // Each row is in a band, which one of the two rounds has written.
  prove every y in 0..scan.bounds.bottom {
    any Sheet.write(_, band, _, _) returned _ { band.top <= y < band.bottom }
  } by {
    wanted = band_around(scan, y, band_height(scan))
    prove is_band(scan, wanted, band_height(scan)) and wanted.top <= y < wanted.bottom
    prove any Sheet.write(_, band, _, _) returned _ { band == wanted }
  }

  (guess, late)
}

// Takes the page from the `earlier` photographs to the `later` ones, and reads the `unread` tiles
// meanwhile. `are_written` says which of the survey's bands it has so far.
fn write_changes(
  scan: Scan,
  sheet: Sheet,
  earlier: [Photograph],
  later: [Photograph],
  are_written: [Bool],
  unread: [List<Tile>],
  round: Int,
) -> List<Reading> {
  proved require sheet.stride == scan.stride()
  proved require are_written.size == scan.bounds.bottom.ceil_div(survey.band_height)
  claim every file: List<u8> {
    if succeeds and scan.is_read_from(file) { writes_keep_the_scan(scan, file) }
  }

  claim if succeeds {
    every Sheet.write(_, band, _, origin) returned _ {
      is_band(scan, band, band_height(scan))
        and origin.round == round
        and identical(origin.regions, regions_of(later))
    }
  }

  // A band is left out only if it's already right.
  claim if succeeds {
    every wanted: Rect {
      not is_band(scan, wanted, band_height(scan))
        or (are_written[wanted.top / survey.band_height]
          and are_same_in(wanted, regions_of(earlier), regions_of(later)))
        or any Sheet.write(_, band, _, origin) returned _ {
          band == wanted and origin.round == round
        }
    }
  }

  jobs =
    interleaved(writes(scan, earlier, later, are_written), unread.map(tiles => Job.read(tiles)))
  run(scan, sheet, later, jobs, round).flatten()
}

// A band that has no dots is most likely to stay as it is.
fn skim_and_write(scan: Scan, sheet: Sheet) -> List<Skim> {
  proved require sheet.stride == scan.stride()
  claim if succeeds {
    result.size == scan.bounds.bottom.ceil_div(survey.band_height)
  }

  claim every file: List<u8> {
    if succeeds and scan.is_read_from(file) {
      every Sheet.write(_, band, rows, _) returned _ {
        is_copied_outside([], scan, file, band, rows)
      }
    }
  }

  claim if succeeds {
    every Sheet.write(_, band, _, origin) returned _ {
      is_band(scan, band, band_height(scan)) and origin.round == 0 and identical(origin.regions, [])
    }
  }

  claim if succeeds {
    every wanted: Rect {
      not is_band(scan, wanted, band_height(scan))
        or not result[wanted.top / survey.band_height].readings.is_empty()
        or any Sheet.write(_, band, _, _) returned _ { band == wanted }
    }
  }

  cores.map(scan.bounds.bands(survey.band_height), band => skim_band(scan, sheet, band))
}

fn skim_band(scan: Scan, sheet: Sheet, wide: Rect) -> Skim {
  proved require sheet.stride == scan.stride(), is_band(scan, wide, survey.band_height)
  claim every file: List<u8> {
    if succeeds and scan.is_read_from(file) {
      every Sheet.write(_, band, rows, _) returned _ {
        is_copied_outside([], scan, file, band, rows)
      }
    }
  }

  claim if succeeds {
    every Sheet.write(_, band, _, origin) returned _ {
      is_band(scan, band, band_height(scan)) and origin.round == 0 and identical(origin.regions, [])
    }
  }

  claim if succeeds and result.readings.is_empty() {
    every wanted: Rect {
      not (is_band(scan, wanted, band_height(scan)) and wide.top <= wanted.top < wide.bottom)
        or any Sheet.write(_, band, _, _) returned _ { band == wanted }
    }
  }

  found = skim(scan, wide)
  if found.readings.is_empty() {
    bands = bands_of(scan, wide)
    for band in bands { _ = run_job(scan, sheet, [], :write(band), round: 0) }
  }

  found
}

type Job = read(List<Tile>) | write(Rect)

// What it takes for the page to show the `later` photographs. `are_written` says which of the
// survey's bands it has so far, with the `earlier` ones.
fn writes(
  scan: Scan,
  earlier: [Photograph],
  later: [Photograph],
  are_written: [Bool],
) -> List<Job> {
  proved require are_written.size == scan.bounds.bottom.ceil_div(survey.band_height)
  claim every job in result {
    job is :write(band) and is_band(scan, band, band_height(scan))
  }

  claim every band: Rect {
    not is_band(scan, band, band_height(scan))
      or result.has(:write(band))
      or (are_written[band.top / survey.band_height]
        and are_same_in(band, regions_of(earlier), regions_of(later)))
  }

  var jobs = List<Job>()
  bands = bands_of(scan, scan.bounds)
  for done, band in bands {
    invariant every each in bands[..done] {
      jobs.has(:write(each))
        or (are_written[each.top / survey.band_height]
          and are_same_in(each, regions_of(earlier), regions_of(later)))
    }

    is_written = are_written[band.top / survey.band_height]
    if not (is_written and is_rendered_alike(earlier, later, band)) { jobs.push(:write(band)) }
  }

  jobs
}

// Only one core can write at a time, so the others are given tiles to read meanwhile. Half of
// those are kept for last, while the disk catches up.
fn interleaved(take writing: List<Job>, take reading: List<Job>) -> List<Job> {
  claim every band: Rect {
    result.has(:write(band)) == (writing.has(:write(band)) or reading.has(:write(band)))
  }

  var jobs = List<(Int, Job)>()
  (write_count, read_count) = (writing.size, reading.size)
  for at, job in take writing { jobs.push((at * read_count, job)) }

  for at, job in take reading {
    invariant jobs.map(each => each.1) == old writing + (old reading)[..at]

    jobs.push((2 * at * write_count, job))
  }

  jobs.sort_by(((turn, _)) => turn)
  jobs.map(((_, job)) => job)
}

// Returns what each job read.
fn run(
  scan: Scan,
  sheet: Sheet,
  photographs: [Photograph],
  jobs: [Job],
  round: Int,
) -> List<List<Reading>> {
  proved require sheet.stride == scan.stride()
  proved require every job in jobs {
    if job is :write(band) { is_band(scan, band, band_height(scan)) }
  }

  claim every file: List<u8> {
    if succeeds and scan.is_read_from(file) { writes_keep_the_scan(scan, file) }
  }

  claim if succeeds {
    every Sheet.write(_, band, _, origin) returned _ {
      jobs.has(:write(band))
        and origin.round == round
        and identical(origin.regions, regions_of(photographs))
    }
  }

  claim if succeeds {
    every wanted: Rect {
      not jobs.has(:write(wanted))
        or any Sheet.write(_, band, _, origin) returned _ {
          band == wanted and origin.round == round
        }
    }
  }

  cores.map(jobs, job => run_job(scan, sheet, photographs, job, round))
}

fn run_job(
  scan: Scan,
  sheet: Sheet,
  photographs: [Photograph],
  job: Job,
  round: Int,
) -> List<Reading> {
  proved require sheet.stride == scan.stride()
  proved require if job is :write(band) { is_band(scan, band, band_height(scan)) }
  claim every file: List<u8> {
    if succeeds and scan.is_read_from(file) { writes_keep_the_scan(scan, file) }
  }

  claim if succeeds {
    every Sheet.write(_, band, _, origin) returned _ {
      job == :write(band)
        and origin.round == round
        and identical(origin.regions, regions_of(photographs))
    }
  }

  claim if succeeds and job is :write(_) { Sheet.write returned _ }

  match job {
    :read(tiles) => read_tiles(scan, tiles)
    :write(band) => {
      piece = render_band(scan, photographs, band)
      origin: ProofOnly<Origin> = proof_only(Origin { round, regions: regions_of(photographs) })
      sheet.write(band, piece.rows(band.top, band.bottom), origin)
      []
    }
  }
}

// Whether each write was the scan, outside the regions that it was made with.
spec fn writes_keep_the_scan(scan: Scan, file: [u8]) -> Bool {
  every Sheet.write(_, band, rows, origin) returned _ {
    is_copied_outside(origin.regions, scan, file, band, rows)
  }
}

// Whether the band has been written in a later round than this one.
spec fn is_written_again(band: Rect, round: Int) -> Bool {
  any Sheet.write(_, again, _, later) returned _ { again == band and later.round > round }
}

spec fn last_writes_show(regions: [Region]) -> Bool {
  every Sheet.write(_, band, _, origin) returned _ {
    are_same_in(band, origin.regions, regions) or is_written_again(band, origin.round)
  }
}
