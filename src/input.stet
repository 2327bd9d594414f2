// The pages of the file that's named as SCAN, whatever its format.
import ./contents { Contents, Disturbed }
import ./flaw { Flaw }
import ./format { Foreign, Format }
import ./netpbm
import ./png/reader as png
import ./scan { Scan }
import ./tags { Tags }
import ./tiff/directory { Tiff }
import ./tiff/pages { Refusal, Totals, Walk, totals_of }

pub data Page { scan: Scan, tags: Tags = Tags {} }

// Of several pages, only one is in memory at a time.
pub type Input = one(Page) | several(Tiff, Totals)

pub data Unusable { reason: Text }

// Returns none if the file has to be read whole, as a PNG or a pipe does.
pub fn Input.open(path: Path) -> Input? {
  claim never panics

  if Scan.open(path) is some(scan) { return :one(Page { scan }) }

  contents = try Contents.open(path)
  format = Format.of_contents(contents.read(0, 8)) catch _ { return none }
  if format is not :tiff { return none }
  from_tiff(contents) catch Disturbed(_) { return none }
}

pub fn Input.decode(take file: List<u8>) -> Input {
  claim never panics

  {
    match Format.of_contents(file) {
      :netpbm => :one(Page { scan: Scan.of(netpbm.decode(file)) })
      :tiff => from_tiff(Contents.of(file))
      :png => {
        (picture, tags) = take png.decode(file)
        :one(Page { scan: Scan.of(picture), tags })
      }
    }
  } catch problem {
    reason = match problem {
      Foreign(format) => "it's a {format.name} file, so convert it to TIFF or PNG first"
      netpbm.Problem(found) => found.message
      Flaw(flaw) => flaw.message()
      Unusable(tiff) => tiff.reason
      Disturbed(disturbed) => fail disturbed
    }

    fail Unusable { reason }
  }
}

fn from_tiff(take contents: Contents) -> Input {
  tiff = Tiff(contents) catch Flaw(flaw) { fail Unusable { reason: flaw.message() } }
  totals = steadily(tiff, () => totals_of(tiff))
  if totals.pages > 1 { return :several(tiff, totals) }

  var walk = Walk(tiff)
  :one(next_page(tiff, edit walk))
}

fn next_page(tiff: Tiff, edit walk: Walk) -> Page {
  (picture, tags) = take steadily(tiff, () => walk.read_page(tiff))
  Page { scan: Scan.of(picture), tags }
}

// Neither an answer nor a refusal counts unless the file is still as it was when it was opened.
inline fn steadily<R: Owned>(tiff: Tiff, look: fn() -> R fails Refusal | Disturbed) -> R {
  found = look() catch Refusal(refusal) {
    tiff.contents.confirm_unchanged()
    reason = refusal.flaw.message()
    fail Unusable { reason: if refusal.page is some(n) { "page {n}: {reason}" } else { reason } }
  }

  tiff.contents.confirm_unchanged()
  found
}

pub fn Input.page_count(self) -> Int {
  match self {
    :one(_) => 1
    :several(_, totals) => totals.pages
  }
}

// Passes on each page in order, with its number from 1.
pub fn Input.each_page<E>(self, handle: fn(Int, Page) fails E) fails E | Unusable | Disturbed {
  match self {
    :one(page) => handle(1, page)
    :several(tiff, totals) => {
      var walk = Walk(tiff)
      for number in 1..=totals.pages { handle(number, next_page(tiff, edit walk)) }
    }
  }
}
