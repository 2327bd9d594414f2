// The new page's file, while its rows are written from several cores and in any order.
import ./draft { Draft }
import ./netpbm
import ./photograph { Region }
import ./picture { Rect }
import ./scan { Scan }

// `start` is where the samples begin, and `stride` is the size of a row.
pub type Sheet { draft: read Draft, pub readonly start: Size, pub readonly stride: Size }

// Writes the header. Until the rows are written too, they read as black.
pub fn Sheet.new(draft: Draft, scan: Scan) -> Sheet {
  spec expected = netpbm.header(scan.bounds, scan.channels)
  claim before Draft.write_at(_, at, bytes) { at == 0 and bytes == expected }
  claim if succeeds { Draft.write_at returned _ }
  claim if succeeds {
    result.start == expected.size and result.stride == scan.stride()
  }

  header = netpbm.header(scan.bounds, scan.channels)
  draft.reserve(header.size + scan.bounds.height() * scan.stride())
  draft.write_at(0, header)
  Sheet { draft, start: header.size, stride: scan.stride() }
}

// What claims know of a write: which round of writing it's in, and which regions were smoothed.
pub spec data Origin { round: Int, regions: List<Region> }

pub fn Sheet.write(self, band: Rect, rows: [u8], _origin: ProofOnly<Origin>) {
  // The rows go to their own place in the file, and touch no others.
  proved require rows.size == band.height() * @stride and band.top >= 0
  claim before Draft.write_at(_, at, bytes) { at == @start + band.top * @stride and bytes == rows }
  claim if succeeds { Draft.write_at returned _ }

  @draft.write_at(@start + band.top * @stride, rows)
}
