// Goes through a TIFF's pages in order, and keeps nothing of those that it has passed.
import ../contents { Disturbed }
import ../flaw { Flaw }
import ../picture { Picture }
import ../tags { Tags }
import ./blocks { Allowance, read_picture }
import ./directory { Directory, Tiff }
import ./layout { Layout, tags_of }

// `page` is counted from 1, and is none if the flaw isn't in one.
pub data Refusal { page: Int?, flaw: Flaw }

// `next` is the place of the next directory. If they run in a circle, it comes back to `landmark`,
// which is moved on after 1, 2, 4, 8 or more `steps` until the circle fits between two moves.
pub type Walk {
  next: u32,
  landmark: u32 = 0,
  steps: u32 = 0,
  pub readonly pages: u32 = 0,
  allowance: Allowance,
}

pub fn Walk.new(tiff: Tiff) -> Walk {
  Walk { next: tiff.first, allowance: Allowance(tiff.contents.size) }
}

// `bytes` is what their samples and their profiles come to.
pub data Totals { pages: Int, bytes: i128 } where pages > 0

// Looks at every directory, so that most refusals come before any page is worked on.
pub fn totals_of(tiff: Tiff) -> Totals {
  claim never panics

  var walk = Walk(tiff), bytes: i128 = 0
  while walk.next_page(tiff) is some((directory, layout)) {
    invariant 0 <= bytes <= i128(walk.pages) << 33

    Layout { page, pixels, .. } = layout
    bytes += page.width * page.height * pixels.channels + directory.count(:profile)
  }

  if walk.pages == 0 { fail Refusal { page: none, flaw: :no_pages } }
  Totals { pages: walk.pages, bytes }
}

// It's for a page that `totals_of` has counted.
pub fn Walk.read_page(edit self, tiff: Tiff) -> (Picture, Tags) {
  claim never panics
  claim if succeeds { @pages == old @pages + 1 }
  claim if succeeds { result.0.left == 0 and result.0.top == 0 }

  (directory, _) = @next_page(tiff) else fail Disturbed {}
  (read_picture(directory, edit @allowance), tags_of(directory)) catch Flaw(flaw) {
    fail Refusal { page: @pages, flaw }
  }
}

fn Walk.next_page(edit self, tiff: Tiff) -> (Directory, Layout)? {
  claim never panics
  claim if succeeds { @pages == old @pages + Int(result is not none) }

  while @next != 0 {
    // Without a circle, no two steps lead to the same 32-bit place.
    if @next == @landmark or max(@steps, @pages) == u32.max_value() {
      fail Refusal { page: none, flaw: :circle }
    }

    @steps += 1
    if @steps.is_power_of_two() { @landmark = @next }

    var page: Int? = Int(@pages) + 1
    {
      directory = tiff.directory(@next)
      @allowance.spend(directory.size)
      @next = directory.next
      if not directory.is_thumbnail() {
        layout = Layout.of(directory)
        directory.check_fields()
        @pages += 1
        return (directory, layout)
      }

      page = none
      check_thumbnail(directory, edit @allowance)
    } catch Flaw(flaw) {
      fail Refusal { page, flaw }
    }
  }

  none
}

// It's dropped whatever its kind, but a file that has lost its end is still cut short.
fn check_thumbnail(directory: Directory, edit allowance: Allowance) {
  directory.check_fields()
  (offsets_tag, sizes_tag) = directory.block_tags()
  count = min(directory.count(offsets_tag), directory.count(sizes_tag))
  if count == 0 { return }

  allowance.spend(count)
  sizes = directory.numbers(sizes_tag, count)
  for at, offset in directory.numbers(offsets_tag, count) {
    directory.tiff.contents.check_has(offset, sizes[at])
  }
}
